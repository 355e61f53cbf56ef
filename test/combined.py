#!/usr/bin/env python3
"""Combines 300 replies of 20 KB that each named someone, while every server is down."""
import base64
import collections
import hashlib
import os
import re
import subprocess
import sys
import time

sys.dont_write_bytecode = True
sys.path.insert(0, os.path.join(os.path.dirname(os.path.realpath(__file__)), "..", "demo"))
from company import Company, person, reply

PEOPLE = 2000
REPLIES = 300
BRAKE = [os.environ["PROGRAM"], "--spool", "mail"]


class Counter(Company):
    """Keeps only which replies each person has had, since the messages come to 1.8 GB."""

    is_down = False
    hashes = {}  # by key
    had = collections.defaultdict(list)  # by person
    changed = []  # the keys that came again with another message

    def deliver(self, key, batch):
        digest = hashlib.sha1(batch["message"].encode()).digest()
        if self.hashes.setdefault(key, digest) != digest:
            self.changed.append(key)
        if self.is_down:
            return 503
        replies = re.findall(rb"\nMessage-ID: <reply(\d+)>", base64.b64decode(batch["message"]))
        with self.lock:
            if key not in self.keys:
                self.keys.add(key)
                for to in batch["recipients"]:
                    self.had[to] += map(int, replies)
        return 200


def start_worker():
    return subprocess.Popen(BRAKE + ["run", "config.json"], stderr=open("log", "a"))


def wait_until(what, condition):
    began = time.monotonic()
    while not condition():
        assert worker.poll() is None, open("log").read()[-2000:]
        assert time.monotonic() - began < 240, f"gave up waiting for {what}"
        time.sleep(0.02)
    print(f"{what}: {time.monotonic() - began:.1f} s", flush=True)


def is_idle():
    return not any(os.listdir(f"mail/{name}") for name in ["inbox", "queue", "releases", "outbox"])


def spool_bytes():
    paths = [os.path.join(top, name) for top, folders, files in os.walk("mail") for name in folders + files]
    return sum(os.stat(path).st_blocks * 512 for path in paths)


company = Counter(PEOPLE, lookup_seconds=0)
company.flat = True
company.start(max_deliveries=0)
for n in range(REPLIES):
    reply(f"reply{n}", n + 1, f"p{n}@example.com, all@example.com", f"{'x' * 79}\n" * 250)

worker = start_worker()
try:
    wait_until("the storm", lambda: len(company.keys) > 2 * REPLIES and is_idle())
    before, keys_before = spool_bytes(), len(company.keys)
    company.is_down = True
    [thread] = os.listdir("mail/held")
    subprocess.run(BRAKE + ["release", thread, "--all", "--combine"], check=True)
    wait_until("the release", lambda: not os.listdir("mail/releases"))
    growth = spool_bytes() - before
    print(f"the spool grew by {growth / 1e6:.1f} MB", flush=True)
    assert growth < 50e6

    wait_until("some failures", lambda: len(company.hashes) > keys_before + 20)
    company.is_down = False
    wait_until("half of it", lambda: len(company.keys) > keys_before + REPLIES / 2)
    worker.kill()
    worker.wait()
    worker = start_worker()
    wait_until("the rest", is_idle)
    assert not company.changed
    for n in range(PEOPLE):
        assert sorted(company.had[person(n)["address"]]) == list(range(REPLIES))
finally:
    worker.kill()
