#!/usr/bin/env python3
"""Has the built server mail a relay that hangs in ways that the simulated one can't."""
import email
import email.policy
import os
import socketserver
import threading
import time

from support.client import wait_for
from support.server import resident, running_server

NAMES = ["ann", "bo", "cy", "dee"]
MIX = {"seats": 2, "ages": [], "districts": []}
WATER = {
    "title": "Water",
    "description": "",
    "venue": "Public library",
    "district": "maipu",
    "day": "2999-03-10",
    "starts_at": "18:30:00",
    "minutes": 120,
}
CANCELED, ON_AGAIN = "The session is canceled", "The session is on again"


class Relay(socketserver.ThreadingTCPServer):
    daemon_threads = True
    request_queue_size = 64

    def __init__(self):
        super().__init__(("127.0.0.1", 0), Conversation)
        self.greets, self.answers_for_ann = threading.Event(), threading.Event()
        self.greets.set()
        self.answers_for_ann.set()
        self.accepted = []

    def all_text(self):
        return "".join(mail.get_content() for mail in self.accepted)

    def mails(self, name):
        return [mail for mail in self.accepted if mail["to"] == f"{name}@example.com"]

    def subjects(self, name):
        return [mail["subject"].split(" / ")[1] for mail in self.mails(name)]


class Conversation(socketserver.StreamRequestHandler):
    def handle(self):
        self.server.greets.wait()
        self.wfile.write(b"220 hello\r\n")
        for line in self.rfile:
            if line.startswith(b"QUIT"):
                return
            if line.startswith(b"RCPT TO:<ann@"):
                self.server.answers_for_ann.wait()
            if line.startswith(b"DATA"):
                self.wfile.write(b"354 go on\r\n")
                self.read_mail()
            self.wfile.write(b"250 ok\r\n")

    def read_mail(self):
        text = b""
        for line in self.rfile:
            if line == b".\r\n":
                return self.server.accepted.append(email.message_from_bytes(text, policy=email.policy.default))
            text += line


def session_with(admin, guests, details):
    session = admin.call("hosting/post", plan={"details": details, "mix": MIX})
    for guest in guests:
        guest.call("seats/ask", session_id=session, seen=details)
    return session


def reopen_before_greeting(admin, relay, water):
    relay.accepted.clear()
    relay.greets.clear()
    admin.call("hosting/cancel", id=water, seen=WATER)
    time.sleep(10)
    admin.call("hosting/reopen", id=water, seen=WATER)
    time.sleep(5)
    relay.greets.set()
    wait_for("the reopening's mail", lambda: all(ON_AGAIN in relay.subjects(name) for name in NAMES))
    time.sleep(1)
    for name in NAMES:
        assert relay.subjects(name) == [CANCELED, ON_AGAIN], (name, relay.subjects(name))


def hang_at_anns_address(admin, relay, water, ann):
    """Ann has more mails on their way than the server sends at once."""
    relay.accepted.clear()
    relay.answers_for_ann.clear()
    for day in range(11, 23):
        details = WATER | {"day": f"2999-03-{day}"}
        admin.call("hosting/cancel", id=session_with(admin, [ann], details), seen=details)
    admin.call("hosting/cancel", id=water, seen=WATER)
    wait_for("the others' mail", lambda: all(relay.subjects(name) == [CANCELED] for name in NAMES[1:]))
    relay.answers_for_ann.set()
    wait_for("Ann's mail", lambda: relay.subjects("ann") == [CANCELED] * 13)


def main():
    relay = Relay()
    threading.Thread(target=relay.serve_forever, daemon=True).start()
    mail_settings = {
        "SMTP": f"127.0.0.1:{relay.server_address[1]}",
        "MAIL_FROM": "app@example.com",
        "SITE_URL": os.environ["URL"],
    }
    with running_server(mail_settings) as admin:
        guests = [resident(admin, relay.all_text, name) for name in NAMES]
        assert all(len(relay.mails(name)) == 1 for name in NAMES)
        water = session_with(admin, guests, WATER)
        reopen_before_greeting(admin, relay, water)
        hang_at_anns_address(admin, relay, water, guests[0])


main()
