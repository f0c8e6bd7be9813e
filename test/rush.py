#!/usr/bin/env python3
"""Has a crowd rush the largest table on the built server, whose cores really do run side by side."""
import os
import pathlib
import re
import subprocess
import tempfile
from concurrent.futures import ThreadPoolExecutor

from support.client import PASSWORD, Client, Refused, is_serving, signed_in, wait_for

MIX = {
    "seats": 40,
    "ages": [{"group": "from_18", "count": 4}, {"group": "from_60", "count": 8}],
    "districts": [{"group": "maipu", "count": 6}, {"group": "renca", "count": 4}],
}
DETAILS = {
    "title": "ñ" * 100,
    "description": "ñ" * 1500,
    "venue": "ñ" * 150,
    "district": "maipu",
    "day": "2999-03-10",
    "starts_at": "18:30:00",
    "minutes": 480,
}


def resident(admin, log, name, age, district):
    email = f"{name}@example.com"
    start = log.stat().st_size
    admin.call("people/invite", name=name, email=email, role="resident")
    link = wait_for("an invitation", lambda: re.search(rb"/reset#([\w.-]+)", log.read_bytes()[start:]))
    Client().call("reset/set_password", code=link[1].decode(), password=PASSWORD)
    client = signed_in(email)
    client.call("seats/set_background", background={"age": age, "district": district})
    return client


def rush(log):
    admin = signed_in("admin@example.com")
    session = admin.call("hosting/post", plan={"details": DETAILS, "mix": MIX})

    def ask_at_once(people):
        def ask(person):
            return person.call("seats/ask", session_id=session, seen=DETAILS)

        with ThreadPoolExecutor(len(people)) as pool:
            return sum(pool.map(ask, people))

    # These count toward no minimum, so 12 of the 40 seats have to be kept from them.
    crowd = [resident(admin, log, f"crowd{i}", "from_30", "nunoa") for i in range(40)]
    assert ask_at_once(crowd) == 28

    promised = [("from_18", "renca")] * 4 + [("from_60", "maipu")] * 8
    latecomers = [resident(admin, log, f"late{i}", *details) for i, details in enumerate(promised)]
    assert ask_at_once(latecomers) == 12

    table = admin.call("tables/one", id=session)
    availability = table["listing"]["availability"]
    assert (availability["seated"], availability["waiting"]) == (40, 12), availability
    assert table["needs"]["kept_seats"] == 0, table["needs"]
    rush_reopening(admin, log, session)
    rush_overlapping(admin, session, crowd)


def rush_reopening(admin, log, session):
    """Cancels the full table, and reopens it by many requests at once."""
    lists = admin.call("tables/guest_list", id=session)
    admin.call("hosting/cancel", id=session, seen=DETAILS)
    with ThreadPoolExecutor(8) as pool:
        list(pool.map(lambda _: admin.call("hosting/reopen", id=session, seen=DETAILS), range(8)))

    assert admin.call("tables/guest_list", id=session) == lists
    wait_for("the mail", lambda: reopening_mails(log) >= 52)


def reopening_mails(log):
    return log.read_bytes().count(b"This session is on again")


def rush_overlapping(admin, full, crowd):
    """Has each of the crowd try five more tables at that hour at once, by asking or by moving."""
    mix = {"seats": 6, "ages": [], "districts": []}
    others = [admin.call("hosting/post", plan={"details": DETAILS, "mix": mix}) for _ in range(5)]
    held = {person: person.call("sessions/overlaps", id=others[0])["seats"] for person in crowd}

    def attempt(person, session):
        try:
            if held[person]:
                person.call("seats/move_here", session_id=session, seen=DETAILS, seen_seats=held[person])
            else:
                person.call("seats/ask", session_id=session, seen=DETAILS)
        except Refused as refusal:
            assert refusal.status in (400, 409), refusal

    with ThreadPoolExecutor(40) as pool:
        for done in [pool.submit(attempt, person, session) for person in crowd for session in others]:
            done.result()

    lists = [admin.call("tables/guest_list", id=session) for session in [full] + others]
    seated = [guest["name"] for found in lists for guest in found["seated"]]
    assert len(seated) == len(set(seated)) == 52, sorted(seated)
    assert not any(found["waiting"] for found in lists), lists


def main():
    with tempfile.TemporaryDirectory() as folder:
        log = pathlib.Path(folder, "log")
        settings = {
            "DATA": f"{folder}/data",
            "ADMIN_EMAIL": "admin@example.com",
            "ADMIN_PASSWORD": PASSWORD,
            "SMTP": "log",
        }
        with log.open("wb") as output:
            server = subprocess.Popen([os.environ["PROGRAM"]], env=os.environ | settings, stdout=output, stderr=output)
        try:
            wait_for("the server", is_serving)
            rush(log)
            assert reopening_mails(log) == 52, reopening_mails(log)
        finally:
            server.kill()
            server.wait()


main()
