#!/usr/bin/env python3
"""Stops the built program partway through a release of 1,000 replies, while other mail arrives."""
import os
import signal
import subprocess
import sys
import time

sys.dont_write_bytecode = True
sys.path.insert(0, os.path.join(os.path.dirname(os.path.realpath(__file__)), "..", "demo"))
from company import Company, person, post, reply

PEOPLE = 100
REPLIES = 1000
PARTS_AT_STOP = 330
BRAKE = [os.environ["PROGRAM"], "--spool", "mail"]


def start_worker():
    global worker
    worker = subprocess.Popen(BRAKE + ["run", "config.json"], stderr=open("log", "a"))


def stop_worker(how):
    worker.send_signal(how)
    worker.wait()


def wait_until(what, condition, pause=0.02):
    began = time.monotonic()
    while not condition():
        assert worker.poll() is None, open("log").read()[-2000:]
        assert time.monotonic() - began < 120, f"gave up waiting for {what}"
        time.sleep(pause)
    print(f"{what}: {time.monotonic() - began:.1f} s", flush=True)


def names_in(folder):
    return [name for name in os.listdir(f"mail/{folder}") if not name.startswith(".")]


def is_idle():
    return not any(names_in(folder) for folder in ["inbox", "queue", "releases", "alerts", "outbox"])


def hold_storm(name):
    """Leaves the worker stopped, and returns the thread."""
    for n in range(REPLIES):
        reply(f"{name}{n}", 1, "all@example.com", f"{'x' * 79}\n" * 64)
    start_worker()
    wait_until("the storm", is_idle)
    stop_worker(signal.SIGKILL)
    [thread] = names_in("held")
    return thread


def release(thread):
    subprocess.run(BRAKE + ["release", thread, "--all"], check=True)


def finish_with_other_mail(name):
    print(f"{name}: {len(names_in('releases'))} files in releases/", flush=True)
    post(f"{name}-news", 2, "To: all@example.com", "Lunch is here.")
    start_worker()
    wait_until("the rest", is_idle)
    stop_worker(signal.SIGKILL)
    everyone = sorted(person(n)["address"] for n in range(PEOPLE))
    messages = [f"<{name}{n}>" for n in range(REPLIES)] + [f"<{name}-news>"]
    wrong = [each for each in messages if sorted(company.recipients[each]) != everyone]
    assert not wrong, f"{len(wrong)} messages didn't reach everyone once"


def stop_partway(how):
    thread = hold_storm(how.name)
    start_worker()
    release(thread)
    is_due = lambda: not 0 < len(names_in("releases")) < PARTS_AT_STOP
    wait_until("the first parts", is_due, pause=0.001)
    stop_worker(how)
    finish_with_other_mail(how.name)


def start_on_earlier_spool():
    """Writes the parts just as the first version that divided a release did."""
    thread = hold_storm("earlier")
    replies = sorted(names_in(f"held/{thread}"))[-REPLIES:]
    release(thread)
    [job] = names_in("releases")
    for held in replies[:PARTS_AT_STOP]:
        with open(f"mail/releases/{job}{held}", "wb") as file:
            file.write(b"\x83\xf0Q\xdc\xb3s\xc4\x00U%bX\x18%b" % (held.encode(), thread.encode()))
    finish_with_other_mail("earlier")


company = Company(PEOPLE, lookup_seconds=0)
company.flat = True
company.start(max_deliveries=0)
try:
    stop_partway(signal.SIGKILL)
    stop_partway(signal.SIGTERM)
    start_on_earlier_spool()
finally:
    worker.kill()
