"""A pretend company, with a slow directory, four mailbox servers and a reply-all storm.

Run it in an empty folder. It writes config.json, puts the storm in mail/inbox, and prints how many
people each message has reached. It stops at Ctrl-C, or after half an hour.
"""
import base64
import collections
import email
import json
import os
import sys
import threading
import time
from http.server import BaseHTTPRequestHandler, ThreadingHTTPServer

SERVERS = ["north", "east", "south", "west"]
TEAM_SIZE = 500
MODERATOR = "p1999@example.com"


def person(number):
    return {"address": f"p{number}@example.com", "server": SERVERS[number % len(SERVERS)]}


class Company:
    """all@ has every team, and staff@, which has all@. A team has some of the next team's people."""

    def __init__(self, size, lookup_seconds=0.2):
        self.size = size
        self.lookup_seconds = lookup_seconds
        self.slow = {}  # the seconds that some addresses take instead
        self.delivery_seconds = 0
        self.flat = False  # whether all@ has its people itself
        self.closed = set()  # the mailboxes that get a batch refused
        self.lookups = []
        self.lock = threading.Lock()
        self.keys = set()
        self.messages = {}  # by Message-ID
        self.recipients = collections.defaultdict(list)  # by Message-ID

    def look_up(self, address):
        self.lookups.append(address)
        time.sleep(self.slow.get(address, self.lookup_seconds))
        name = address.removesuffix("@example.com")
        if name == "all" and self.flat:
            return {"type": "list", "people": [person(n) for n in range(self.size)]}
        if name == "all":
            teams = [f"team{team}@example.com" for team in range(self.size // TEAM_SIZE)]
            return {"type": "list", "lists": teams + ["staff@example.com"]}
        if name == "staff":
            return {"type": "list", "lists": ["all@example.com"]}
        if name.startswith("team") and name[4:].isdigit():
            first = int(name[4:]) * TEAM_SIZE
            people = [person(n % self.size) for n in range(first, first + TEAM_SIZE + 50)]
            return {"type": "list", "people": people}
        if name.startswith("p") and name[1:].isdigit():
            return {"type": "person", **person(int(name[1:]))}
        return {"type": "unknown"}

    def deliver(self, key, batch):
        """Returns the answer's status."""
        time.sleep(self.delivery_seconds)
        if not self.closed.isdisjoint(batch["recipients"]):
            return 422
        message = email.message_from_bytes(base64.b64decode(batch["message"]))
        with self.lock:
            if key not in self.keys:
                self.keys.add(key)
                self.messages[message["Message-ID"]] = message
                self.recipients[message["Message-ID"]] += batch["recipients"]
        return 200

    def start(self, **settings):
        """Serves the directory and the mailboxes in the background, and writes config.json."""
        company = self

        class Handler(BaseHTTPRequestHandler):
            def do_POST(self):
                size = int(self.headers["Content-Length"])
                sent = self.rfile.read(size)
                if len(sent) < size:
                    raise ConnectionError("the request was cut short")
                request = json.loads(sent)
                if self.path == "/lookup":
                    status, answer = 200, company.look_up(request["address"])
                else:
                    status, answer = company.deliver(self.headers["Idempotency-Key"], request), {}
                body = json.dumps(answer).encode()
                self.send_response(status)
                self.send_header("Content-Type", "application/json")
                self.send_header("Content-Length", str(len(body)))
                self.end_headers()
                self.wfile.write(body)

            def log_message(self, *_):
                pass

        class Server(ThreadingHTTPServer):
            request_queue_size = 256

            def handle_error(self, request, client_address):
                if not isinstance(sys.exc_info()[1], ConnectionError):  # The worker may be killed.
                    super().handle_error(request, client_address)

        server = Server(("127.0.0.1", 0), Handler)
        threading.Thread(target=server.serve_forever, daemon=True).start()
        url = f"http://127.0.0.1:{server.server_port}"
        servers = {name: f"{url}/{name}" for name in SERVERS}
        with open("config.json", "w") as file:
            json.dump({"directory": url, "servers": servers, "moderator": MODERATOR, **settings}, file)


def post(name, sender, fields, text):
    os.makedirs("mail/inbox", exist_ok=True)
    with open(f"mail/inbox/.{name}", "w") as file:
        file.write(f"From: p{sender}@example.com\nMessage-ID: <{name}>\n{fields}\n\n{text}\n")
    os.rename(f"mail/inbox/.{name}", f"mail/inbox/{name}")


def reply(name, sender, to, text):
    post(name, sender, f"To: {to}\nSubject: Re: Whose mug is this?\nReferences: <mug>", text)


def post_storm(reply_count):
    post("mug", 0, "To: all@example.com\nSubject: Whose mug is this?", "It's blue.")
    for n in range(1, reply_count + 1):
        reply(f"reply{n}", n, f"p{n - 1}@example.com, all@example.com", "Please remove me.")


if __name__ == "__main__":
    company = Company(2000)
    company.start()
    post_storm(6)
    reply("mine", 7, "p0@example.com", "It's mine, sorry.")
    print("Ready for the worker.", flush=True)
    shown = {}
    try:
        for _ in range(1800):
            time.sleep(1)
            with company.lock:
                for name, people in company.recipients.items():
                    if shown.get(name) != len(people):
                        shown[name] = len(people)
                        print(f"{len(people):5} got {company.messages[name]['Subject']}", flush=True)
    except KeyboardInterrupt:
        pass
