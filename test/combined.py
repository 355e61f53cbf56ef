#!/usr/bin/env -S python3 -B
"""Combines 300 replies of 20 KB that each named someone, while every server is down."""
import base64
import collections
import hashlib
import os
import re

from harness import Worker, brake, is_empty, is_idle
from company import Company, person, reply

PEOPLE = 2000
REPLIES = 300


class Counter(Company):
    """Keeps only which replies each person has had, since the messages come to 1.8 GB."""

    is_down = False
    hashes = {}  # by key
    had = collections.defaultdict(list)  # by person
    changed = []  # the keys that came again with another message

    def deliver(self, key, batch):
        digest = hashlib.sha1(batch["message"].encode()).digest()
        if self.hashes.setdefault(key, digest) != digest:
            self.changed.append(key)
        if self.is_down:
            return 503
        replies = re.findall(rb"\nMessage-ID: <reply(\d+)>", base64.b64decode(batch["message"]))
        with self.lock:
            if key not in self.keys:
                self.keys.add(key)
                for to in batch["recipients"]:
                    self.had[to] += map(int, replies)
        return 200


def spool_bytes():
    paths = [os.path.join(top, name) for top, folders, files in os.walk("mail") for name in folders + files]
    return sum(os.stat(path).st_blocks * 512 for path in paths)


company = Counter(PEOPLE, lookup_seconds=0)
company.flat = True
company.start(max_deliveries=0)
for n in range(REPLIES):
    reply(f"reply{n}", n + 1, f"p{n}@example.com, all@example.com", f"{'x' * 79}\n" * 250)

with Worker() as worker:
    worker.wait_until("the storm", lambda: len(company.keys) > 2 * REPLIES and is_idle())
    before, keys_before = spool_bytes(), len(company.keys)
    company.is_down = True
    [thread] = os.listdir("mail/held")
    brake("release", thread, "--all", "--combine")
    worker.wait_until("the release", lambda: is_empty("releases"))
    growth = spool_bytes() - before
    print(f"the spool grew by {growth / 1e6:.1f} MB", flush=True)
    assert growth < 50e6

    worker.wait_until("some failures", lambda: len(company.hashes) > keys_before + 20)
    company.is_down = False
    worker.wait_until("half of it", lambda: len(company.keys) > keys_before + REPLIES / 2)
    worker.restart()
    worker.wait_until("the rest", is_idle)
    assert not company.changed
    for n in range(PEOPLE):
        assert sorted(company.had[person(n)["address"]]) == list(range(REPLIES))
