#!/usr/bin/env -S python3 -B
"""Runs the built program while 200 unrelated messages wait for 50 lists of 20 seconds each."""
from harness import Worker, is_idle
from company import Company, post

SLOW = [f"team{team}@example.com" for team in range(50)]
MESSAGES = 200


def reach(name):
    return len(company.recipients.get(f"<{name}>", []))


company = Company(30_000, lookup_seconds=0)
company.slow = {address: 20 for address in SLOW}
company.start()
for n in range(MESSAGES):
    post(f"news{n}", n, f"To: {SLOW[n % len(SLOW)]}\nSubject: News", "Hello.")

with Worker() as worker:
    worker.wait_until("the slow questions", lambda: len(company.lookups) >= len(SLOW))
    post("note", 1, "To: p2@example.com\nSubject: Note", "Hello.")
    post("review", 1, "To: team50@example.com\nSubject: Review", "At ten.")
    worker.wait_until("quick mail", lambda: reach("note") == 1 and reach("review") == 550)
    assert len(company.recipients) == 2, "quick mail waited for a slow list"

    worker.wait_until("the rest", is_idle)
    for n in range(MESSAGES):
        assert reach(f"news{n}") == len(set(company.recipients[f"<news{n}>"])) == 550
    assert sorted(company.lookups) == sorted(SLOW + ["p2@example.com", "team50@example.com"])
