#!/usr/bin/env python3
"""Runs the built program while 200 unrelated messages wait for 50 lists of 20 seconds each."""
import os
import subprocess
import sys
import time

sys.dont_write_bytecode = True
sys.path.insert(0, os.path.join(os.path.dirname(os.path.realpath(__file__)), "..", "demo"))
from company import Company, post

SLOW = [f"team{team}@example.com" for team in range(50)]
MESSAGES = 200


def wait_until(what, condition):
    began = time.monotonic()
    while not condition():
        assert worker.poll() is None, open("log").read()[-2000:]
        assert time.monotonic() - began < 240, f"gave up waiting for {what}"
        time.sleep(0.02)
    print(f"{what}: {time.monotonic() - began:.1f} s", flush=True)


def reach(name):
    return len(company.recipients.get(f"<{name}>", []))


company = Company(30_000, lookup_seconds=0)
company.slow = {address: 20 for address in SLOW}
company.start()
for n in range(MESSAGES):
    post(f"news{n}", n, f"To: {SLOW[n % len(SLOW)]}\nSubject: News", "Hello.")

command = [os.environ["PROGRAM"], "--spool", "mail", "run", "config.json"]
worker = subprocess.Popen(command, stderr=open("log", "a"))
try:
    wait_until("the slow questions", lambda: len(company.lookups) >= len(SLOW))
    post("note", 1, "To: p2@example.com\nSubject: Note", "Hello.")
    post("review", 1, "To: team50@example.com\nSubject: Review", "At ten.")
    wait_until("quick mail", lambda: reach("note") == 1 and reach("review") == 550)
    assert len(company.recipients) == 2, "quick mail waited for a slow list"

    folders = ["inbox", "queue", "outbox"]
    wait_until("the rest", lambda: not any(os.listdir(f"mail/{name}") for name in folders))
    for n in range(MESSAGES):
        assert reach(f"news{n}") == len(set(company.recipients[f"<news{n}>"])) == 550
    assert sorted(company.lookups) == sorted(SLOW + ["p2@example.com", "team50@example.com"])
finally:
    worker.kill()
