#!/usr/bin/env python3
"""Has a crowd rush the largest table on the built server, whose cores really do run side by side."""
import pathlib
import tempfile
from concurrent.futures import ThreadPoolExecutor

from support.client import Refused, wait_for
from support.server import resident, running_server

MIX = {
    "seats": 40,
    "ages": [{"group": "from_18", "count": 4}, {"group": "from_60", "count": 8}],
    "districts": [{"group": "maipu", "count": 6}, {"group": "renca", "count": 4}],
}
DETAILS = {
    "title": "ñ" * 100,
    "description": "ñ" * 1500,
    "venue": "ñ" * 150,
    "district": "maipu",
    "day": "2999-03-10",
    "starts_at": "18:30:00",
    "minutes": 480,
}


def rush(admin, read_log):
    session = admin.call("hosting/post", plan={"details": DETAILS, "mix": MIX})

    def ask_at_once(people):
        def ask(person):
            return person.call("seats/ask", session_id=session, seen=DETAILS)

        with ThreadPoolExecutor(len(people)) as pool:
            return sum(pool.map(ask, people))

    # These count toward no minimum, so 12 of the 40 seats have to be kept from them.
    crowd = [resident(admin, read_log, f"crowd{i}", "from_30", "nunoa") for i in range(40)]
    assert ask_at_once(crowd) == 28

    promised = [("from_18", "renca")] * 4 + [("from_60", "maipu")] * 8
    latecomers = [resident(admin, read_log, f"late{i}", *details) for i, details in enumerate(promised)]
    assert ask_at_once(latecomers) == 12

    table = admin.call("tables/one", id=session)
    availability = table["listing"]["availability"]
    assert (availability["seated"], availability["waiting"]) == (40, 12), availability
    assert table["needs"]["kept_seats"] == 0, table["needs"]
    rush_reopening(admin, read_log, session)
    rush_overlapping(admin, session, crowd)


def rush_reopening(admin, read_log, session):
    """Cancels the full table, and reopens it by many requests at once."""
    lists = admin.call("tables/guest_list", id=session)
    admin.call("hosting/cancel", id=session, seen=DETAILS)
    with ThreadPoolExecutor(8) as pool:
        list(pool.map(lambda _: admin.call("hosting/reopen", id=session, seen=DETAILS), range(8)))

    assert admin.call("tables/guest_list", id=session) == lists
    wait_for("the mail", lambda: reopening_mails(read_log) >= 52)


def reopening_mails(read_log):
    return read_log().count("This session is on again")


def rush_overlapping(admin, full, crowd):
    """Has each of the crowd try five more tables at that hour at once, by asking or by moving."""
    mix = {"seats": 6, "ages": [], "districts": []}
    others = [admin.call("hosting/post", plan={"details": DETAILS, "mix": mix}) for _ in range(5)]
    held = {person: person.call("sessions/overlaps", id=others[0])["seats"] for person in crowd}

    def attempt(person, session):
        try:
            if held[person]:
                person.call("seats/move_here", session_id=session, seen=DETAILS, seen_seats=held[person])
            else:
                person.call("seats/ask", session_id=session, seen=DETAILS)
        except Refused as refusal:
            assert refusal.status in (400, 409), refusal

    with ThreadPoolExecutor(40) as pool:
        for done in [pool.submit(attempt, person, session) for person in crowd for session in others]:
            done.result()

    lists = [admin.call("tables/guest_list", id=session) for session in [full] + others]
    seated = [guest["name"] for found in lists for guest in found["seated"]]
    assert len(seated) == len(set(seated)) == 52, sorted(seated)
    assert not any(found["waiting"] for found in lists), lists


def main():
    with tempfile.TemporaryDirectory() as folder:
        log = pathlib.Path(folder, "log")

        def read_log():
            return log.read_text("utf-8", errors="replace")

        with log.open("wb") as output, running_server({"SMTP": "log"}, output) as admin:
            rush(admin, read_log)
            assert reopening_mails(read_log) == 52, reopening_mails(read_log)


main()
