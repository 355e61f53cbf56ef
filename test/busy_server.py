#!/usr/bin/env python3
"""Sends small mail behind a held storm's letters, to one server that takes a second for each."""
import os
import subprocess
import sys
import time

sys.dont_write_bytecode = True
sys.path.insert(0, os.path.join(os.path.dirname(os.path.realpath(__file__)), "..", "demo"))
import company as demo
from company import Company, post, reply

REPLIES = 600


def wait_until(what, seconds, condition):
    began = time.monotonic()
    while not condition():
        assert worker.poll() is None, open("log").read()[-2000:]
        assert time.monotonic() - began < seconds, f"gave up waiting for {what}"
        time.sleep(0.02)
    print(f"{what}: {time.monotonic() - began:.1f} s", flush=True)


def is_empty(*folders):
    return not any(os.listdir(f"mail/{name}") for name in folders)


del demo.SERVERS[1:]
company = Company(2000, lookup_seconds=0)
company.flat = True
company.delivery_seconds = 1
company.start()
for n in range(1, REPLIES + 1):
    reply(f"reply{n}", n, "p0@example.com, all@example.com", "Please remove me.")

command = [os.environ["PROGRAM"], "--spool", "mail", "run", "config.json"]
worker = subprocess.Popen(command, stderr=open("log", "a"))
try:
    time.sleep(6)
    wait_until("the sorting", 60, lambda: is_empty("inbox", "queue"))
    reply("mine", 7, "p999@example.com", "It's mine, sorry.")
    post("note", 1, "To: p997@example.com\nSubject: Note", "Hello.")
    wait_until("small mail", 5, lambda: {"<mine>", "<note>"} <= set(company.recipients))

    company.delivery_seconds = 0
    wait_until("the storm's letters", 60, lambda: is_empty("outbox"))
    for n in range(1, REPLIES + 1):
        assert company.recipients[f"<reply{n}>"].count("p0@example.com") == 1
    explanations = [name for name, sent in company.messages.items() if sent["Subject"].startswith("Held")]
    told = [to for name in explanations for to in company.recipients[name]]
    assert len(told) == len(set(told)) == REPLIES - 3
finally:
    worker.kill()
