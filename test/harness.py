"""What the scripts here share. Each runs in an empty folder, and keeps its spool in mail/.

Import this before `company`, which is in demo/.
"""
import os
import signal
import subprocess
import sys
import time

sys.path.insert(0, os.path.join(os.path.dirname(os.path.realpath(__file__)), "..", "demo"))

BRAKE = [os.environ["PROGRAM"], "--spool", "mail"]

# In the order that work passes through them, so that none is missed as it moves on.
WORK_FOLDERS = ["inbox", "queue", "releases", "alerts", "outbox"]


def brake(*arguments, seconds=None):
    """Runs a command that has to succeed, within `seconds` if that's given. Returns what it prints."""
    command = BRAKE + list(arguments)
    return subprocess.run(command, check=True, capture_output=True, encoding="utf-8", timeout=seconds).stdout


def names_in(folder):
    """A save that's killed may leave a hidden temporary file, which doesn't count."""
    return [name for name in os.listdir(f"mail/{folder}") if not name.endswith(".saving~")]


def is_empty(*folders):
    return not any(names_in(folder) for folder in folders)


def is_idle():
    """Whether the worker has nothing left to sort or to send."""
    return is_empty(*WORK_FOLDERS)


class Worker:
    """The built program's `run`, which lasts no longer than its `with` block. It logs to ./log."""

    def __enter__(self):
        self.start()
        return self

    def __exit__(self, *_):
        self.stop()

    def start(self):
        with open("log", "a") as log:
            self.process = subprocess.Popen(BRAKE + ["run", "config.json"], stderr=log)

    def stop(self, how=signal.SIGKILL):
        """Returns its exit code."""
        self.process.send_signal(how)
        return self.process.wait(30)

    def restart(self):
        self.stop()
        self.start()

    def wait_until(self, what, condition, seconds=240, pause=0.02):
        """Prints how long that took. It fails if the worker exits first."""
        began = time.monotonic()
        while not condition():
            assert self.process.poll() is None, open("log").read()[-2000:]
            assert time.monotonic() - began < seconds, f"gave up waiting for {what}"
            time.sleep(pause)
        print(f"{what}: {time.monotonic() - began:.1f} s", flush=True)
