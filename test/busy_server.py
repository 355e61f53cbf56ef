#!/usr/bin/env -S python3 -B
"""Sends small mail behind a held storm's letters, to one server that takes a second for each."""
import time

from harness import Worker, is_empty, is_idle
import company as demo
from company import Company, post, reply

REPLIES = 600


del demo.SERVERS[1:]
company = Company(2000, lookup_seconds=0)
company.flat = True
company.delivery_seconds = 1
company.start()
for n in range(1, REPLIES + 1):
    reply(f"reply{n}", n, "p0@example.com, all@example.com", "Please remove me.")

with Worker() as worker:
    time.sleep(6)
    worker.wait_until("the sorting", lambda: is_empty("inbox", "queue"), seconds=60)
    reply("mine", 7, "p999@example.com", "It's mine, sorry.")
    post("note", 1, "To: p997@example.com\nSubject: Note", "Hello.")
    worker.wait_until("small mail", lambda: {"<mine>", "<note>"} <= set(company.recipients), seconds=5)

    company.delivery_seconds = 0
    worker.wait_until("the storm's letters", is_idle, seconds=60)
    for n in range(1, REPLIES + 1):
        assert company.recipients[f"<reply{n}>"].count("p0@example.com") == 1
    explanations = [name for name, sent in company.messages.items() if sent["Subject"].startswith("Held")]
    told = [to for name in explanations for to in company.recipients[name]]
    assert len(told) == len(set(told)) == REPLIES - 3
