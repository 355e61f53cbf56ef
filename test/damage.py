#!/usr/bin/env -S python3 -B
"""Runs the built program through closed mailboxes, a damaged list and a relay's huge header."""
import json
import os

from harness import Worker, brake, is_idle
from company import Company, person, post

PEOPLE = 100_000
HOPS = 50_000


def address(number):
    return person(number)["address"]


class DamagedCompany(Company):
    def look_up(self, name):
        answer = super().look_up(name)
        if "people" in answer:
            answer["people"][:0] = [None, {"address": "starter@example.com"}]
        return answer


company = DamagedCompany(PEOPLE, lookup_seconds=0)
company.closed = {address(n) for n in [*range(0, 2000, 4), *range(1, PEOPLE, 9973)]}
company.start()
for relay in ["a", "b"]:
    post("news", 1, f"Received: from {relay}\nTo: all@example.com", "Hello.")
    os.rename("mail/inbox/news", f"mail/inbox/news-{relay}")

with Worker() as worker:
    worker.wait_until("the news", lambda: "<news>" in company.recipients and is_idle())
    everyone = {address(n) for n in range(PEOPLE)}
    assert sorted(company.recipients["<news>"]) == sorted(everyone - company.closed)
    kept = [json.load(open(f"mail/refused/{name}")) for name in os.listdir("mail/refused")]
    assert sorted(to for batch in kept for to in batch["recipients"]) == sorted(company.closed)
    assert "@" not in open("log").read()

# Half of these Received fields are for a hidden address. Comparing each pair would take minutes.
traces = "".join(f"Received: from a by b for <{address(n)}>\n" for n in range(2 * HOPS))
hidden = ",\n ".join(address(n) for n in range(HOPS))
os.makedirs("mail/held/abc")
with open("mail/held/abc/def", "w") as file:
    file.write(f"{traces}From: cy@co\nBcc: {hidden}\nMessage-ID: <r@co>\n\nHello.\n")
shown = brake("show", "abc", "def", seconds=30)
assert shown.splitlines()[:-4] == traces.splitlines()[HOPS:]
