#!/usr/bin/env python3
"""Runs the built program through 300 replies that each name someone, with lookups of 2 seconds."""
import os
import subprocess
import sys
import time

sys.dont_write_bytecode = True
sys.path.insert(0, os.path.join(os.path.dirname(os.path.realpath(__file__)), "..", "demo"))
from company import Company, person, post_storm

PEOPLE = 2000
REPLIES = 300
BRAKE = [os.environ["PROGRAM"], "--spool", "mail"]


def brake(*arguments):
    return subprocess.run(BRAKE + list(arguments), check=True, capture_output=True, text=True).stdout


def wait_until(what, seconds, condition):
    began = time.monotonic()
    while not condition():
        assert worker.poll() is None, open("log").read()[-2000:]
        assert time.monotonic() - began < seconds, f"gave up waiting for {what}"
        time.sleep(0.02)
    print(f"{what}: {time.monotonic() - began:.1f} s", flush=True)


def readers(number):
    return company.recipients.get(f"<reply{number}>", [])


def reaches():
    return sorted(len(readers(number)) for number in range(1, REPLIES + 1))


company = Company(PEOPLE, lookup_seconds=2)
company.flat = True
company.start()
post_storm(REPLIES)
worker = subprocess.Popen(BRAKE + ["run", "config.json"], stderr=open("log", "a"))
try:
    wait_until("the named people", 20, lambda: reaches() == [1] * (REPLIES - 3) + [PEOPLE] * 3)
    heading, *waiting = [line.split() for line in brake("held").splitlines()]
    senders = [int(line[2].removeprefix("p").removesuffix("@example.com")) for line in waiting]
    assert len(senders) == REPLIES - 3
    assert all(readers(number) == [person(number - 1)["address"]] for number in senders)

    brake("release", heading[1].rstrip(":"), waiting[0][0])
    wait_until("the release", 5, lambda: len(set(readers(senders[0]))) == PEOPLE)
    assert len(readers(senders[0])) == PEOPLE
finally:
    worker.kill()
