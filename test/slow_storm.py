#!/usr/bin/env -S python3 -B
"""Runs the built program through 300 replies that each name someone, with lookups of 2 seconds."""
from harness import Worker, brake
from company import Company, person, post_storm

PEOPLE = 2000
REPLIES = 300


def readers(number):
    return company.recipients.get(f"<reply{number}>", [])


def reaches():
    return sorted(len(readers(number)) for number in range(1, REPLIES + 1))


company = Company(PEOPLE, lookup_seconds=2)
company.flat = True
company.start()
post_storm(REPLIES)
with Worker() as worker:
    worker.wait_until("the named people", lambda: reaches() == [1] * (REPLIES - 3) + [PEOPLE] * 3, seconds=20)
    heading, *waiting = [line.split() for line in brake("held").splitlines()]
    senders = [int(line[2].removeprefix("p").removesuffix("@example.com")) for line in waiting]
    assert len(senders) == REPLIES - 3
    assert all(readers(number) == [person(number - 1)["address"]] for number in senders)

    brake("release", heading[1].rstrip(":"), waiting[0][0])
    worker.wait_until("the release", lambda: len(set(readers(senders[0]))) == PEOPLE, seconds=5)
    assert len(readers(senders[0])) == PEOPLE
