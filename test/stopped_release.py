#!/usr/bin/env -S python3 -B
"""Stops the built program partway through a release of 1,000 replies, while other mail arrives."""
import signal

from harness import Worker, brake, is_idle, names_in
from company import Company, person, post, reply

PEOPLE = 100
REPLIES = 1000
PARTS_AT_STOP = 330


def hold_storm(name):
    """Returns the thread."""
    for n in range(REPLIES):
        reply(f"{name}{n}", 1, "all@example.com", f"{'x' * 79}\n" * 64)
    with Worker() as worker:
        worker.wait_until("the storm", is_idle, seconds=120)
    [thread] = names_in("held")
    return thread


def finish_with_other_mail(name):
    print(f"{name}: {len(names_in('releases'))} files in releases/", flush=True)
    post(f"{name}-news", 2, "To: all@example.com", "Lunch is here.")
    with Worker() as worker:
        worker.wait_until("the rest", is_idle, seconds=120)
    everyone = sorted(person(n)["address"] for n in range(PEOPLE))
    messages = [f"<{name}{n}>" for n in range(REPLIES)] + [f"<{name}-news>"]
    wrong = [each for each in messages if sorted(company.recipients[each]) != everyone]
    assert not wrong, f"{len(wrong)} messages didn't reach everyone once"


def stop_partway(how):
    thread = hold_storm(how.name)
    with Worker() as worker:
        brake("release", thread, "--all")
        is_due = lambda: not 0 < len(names_in("releases")) < PARTS_AT_STOP
        worker.wait_until("the first parts", is_due, seconds=120, pause=0.001)
        worker.stop(how)
    finish_with_other_mail(how.name)


def start_on_earlier_spool():
    """Writes the parts just as the first version that divided a release did."""
    thread = hold_storm("earlier")
    replies = sorted(names_in(f"held/{thread}"))[-REPLIES:]
    brake("release", thread, "--all")
    [job] = names_in("releases")
    for held in replies[:PARTS_AT_STOP]:
        with open(f"mail/releases/{job}{held}", "wb") as file:
            file.write(b"\x83\xf0Q\xdc\xb3s\xc4\x00U%bX\x18%b" % (held.encode(), thread.encode()))
    finish_with_other_mail("earlier")


company = Company(PEOPLE, lookup_seconds=0)
company.flat = True
company.start(max_deliveries=0)
stop_partway(signal.SIGKILL)
stop_partway(signal.SIGTERM)
start_on_earlier_spool()
