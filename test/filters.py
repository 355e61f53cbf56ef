#!/usr/bin/env -S python3 -B
"""Runs the moderator's commands on 1,000 waiting replies of 5 KB, and on some hostile ones."""
import os
import time
from email.message import EmailMessage

from harness import Worker, brake, is_idle
from company import MODERATOR, Company, post

REPLIES = 1000
SAYINGS = ["Away until Monday", "Please remove me", "It’s Renée’s", "Stop"]


def timed(*arguments, limit=2):
    began = time.monotonic()
    printed = brake(*arguments)
    took = time.monotonic() - began
    print(f"{' '.join(arguments)}: {took:.2f} s", flush=True)
    assert took < limit
    return printed


def readers(start):
    names = [name for name, sent in company.messages.items() if sent["Subject"].startswith(start)]
    return [to for name in names for to in company.recipients[name]]


def post_reply(number):
    """Python's own library writes it, in each encoding and charset, with and without parts."""
    reply = EmailMessage()
    text = f"{SAYINGS[number % 4]}\n\nBo wrote:\n" + "> Please remove me from this list.\n" * 145
    encoding = ["base64", "quoted-printable"][number // 4 % 2]
    reply.set_content(text, charset=["utf-8", "windows-1252"][number // 8 % 2], cte=encoding)
    if number % 3 == 0:
        reply.add_alternative("<p>Please remove me</p>", subtype="html")
    if number % 5 == 0:
        reply.add_attachment("Please remove me", filename="plea.txt")
    if number % 4 == 0:
        reply["Auto-Submitted"] = "auto-replied"
    fields, body = reply.as_string().split("\n\n", 1)
    start = "To: team0@example.com\nSubject: Re: Lunch\nReferences: <mug>"
    post(f"reply{number}", number, f"{start}\n{fields}", body)


company = Company(2000, lookup_seconds=0)
company.start(max_deliveries=0)
for n in range(REPLIES):
    post_reply(n)

with Worker() as worker:
    worker.wait_until("the storm", lambda: company.messages and is_idle())
    assert readers("Thread held: Re: Lunch") == [MODERATOR]
    assert len(readers("Held")) == REPLIES * 3 // 4

    [thread] = os.listdir("mail/held")
    lines = timed("held", thread).splitlines()
    said = {line.split()[2]: under for line, under in zip(lines[1::2], lines[2::2])}
    marks = ["[auto] ", "", "", ""]
    assert said == {f"p{n}@example.com": f"    {marks[n % 4]}{SAYINGS[n % 4]}" for n in range(REPLIES)}

    assert len(timed("held", thread, "--saying", "remove me").splitlines()) == 1 + 2 * 250
    assert timed("release", thread, "--saying", "renée", "--combine") == "released 250 replies\n"
    assert timed("discard", thread, "--saying", "remove me") == "discarded 250 replies\n"
    assert timed("discard", thread, "--automatic") == "discarded 250 replies\n"
    assert timed("discard", thread, "--from", "P3@example.com") == "discarded 1 reply\n"
    worker.wait_until("the release", is_idle)
    assert len(readers("250 replies")) == 550

# Each of these would take minutes, or the whole stack, if it weren't read in one pass.
level = "Content-Type: multipart/mixed; boundary={0}\n\n--{0}\n"
hostile = {
    "a": "".join(level.format(n) for n in range(200_000)) + "--other\n" * 200_000 + "\nMine",
    "b": level.format("b") + "Content-Type: text/html\n--b\n" * 500_000 + "\nMine",
    "c": level.format("b") + "Content-Type: message/rfc822\n\n" * 500_000 + "--b\n\nMine",
    "d": "\n" + ">\n" * 25_000_000 + "Mine",
}
os.makedirs("mail/held/abc")
for name, rest in hostile.items():
    with open(f"mail/held/abc/{name}", "w") as file:
        file.write(f"From: cy@co\nTo: all@co\nMessage-ID: <r@co>\n{rest}\n")
    assert timed("show", "abc", name, "--words", limit=30).endswith("Mine\n")
