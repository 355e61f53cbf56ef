#!/usr/bin/env -S python3 -B
"""Runs the built program through a storm of 300 replies to 100,000 people, with a kill in it."""
import os
import signal

from harness import Worker, brake, is_idle
from company import MODERATOR, Company, person, post, post_storm, reply

PEOPLE = 100_000
REPLIES = 300
EVERYONE = sorted(person(number)["address"] for number in range(PEOPLE))


def with_subject(start):
    return [name for name, sent in company.messages.items() if sent["Subject"].startswith(start)]


company = Company(PEOPLE, lookup_seconds=0.05)
company.start()
post_storm(REPLIES)
with Worker() as worker:
    worker.wait_until("the first batch", lambda: "<mug>" in company.recipients)
    worker.restart()

    reply("mine", 7, "p0@example.com", "It's mine, sorry.")
    post("review", 8, "To: team3@example.com\nBcc: p9@example.com\nSubject: Review", "At ten.")
    worker.wait_until("other mail", lambda: {"<mine>", "<review>"} <= set(company.recipients))
    assert len(os.listdir("mail/queue")) > REPLIES / 2, "other mail waited for the storm"

    worker.wait_until("the storm", is_idle)
    assert len(company.recipients["<review>"]) == 551 and "Bcc" not in company.messages["<review>"]
    assert sorted(company.recipients["<mug>"]) == EVERYONE
    [passed] = [name for name, to in company.recipients.items() if name.startswith("<reply") and len(to) > 1]
    assert sorted(company.recipients[passed]) == EVERYONE
    told = [to for name in with_subject("Held") for to in company.recipients[name]]
    assert len(told) == len(set(told)) == REPLIES - 1
    [alert] = with_subject("Thread held: Re: Whose mug is this?")
    assert company.recipients[alert] == [MODERATOR]

    thread = brake("held").split()[1].rstrip(":")
    for number in range(1, REPLIES + 1):
        if f"<reply{number}>" != passed:
            assert company.recipients[f"<reply{number}>"] == [person(number - 1)["address"]]

    assert brake("release", thread, "--all", "--combine") == f"released {REPLIES - 1} replies\n"
    worker.wait_until("the release", is_idle)
    # Each person gets one combined message, with every held reply that they haven't had by name.
    held = {f"<reply{number}>" for number in range(1, REPLIES + 1)} - {passed}
    had = {company.recipients[name][0]: name for name in held}
    combined = with_subject(f"{REPLIES - 1} replies") + with_subject(f"{REPLIES - 2} replies")
    assert len(combined) == 1 + len(had)
    assert sorted(to for name in combined for to in company.recipients[name]) == EVERYONE
    for name in combined:
        [left_out] = {had.get(to) for to in company.recipients[name]}
        parts = [part.get_payload(0) for part in company.messages[name].get_payload()]
        assert sorted(part["Message-ID"] for part in parts) == sorted(held - {left_out})
    assert all(len(company.recipients[name]) == 1 for name in held)

    assert worker.stop(signal.SIGTERM) == 0
