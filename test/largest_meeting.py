#!/usr/bin/env python3
"""Takes the built server through the largest meeting that it allows, and checks the timetable.

Then it shifts and repairs that, and announces the changes, with 1,000 members.
"""
import contextlib
import email.policy
import json
import os
import random
import socketserver
import subprocess
import threading
import time
import urllib.error
import urllib.request
from collections import defaultdict
from concurrent.futures import ThreadPoolExecutor

ROOMS, SLOTS, TALKS, SPEAKERS, MEMBERS = 12, 80, 400, 134, 1000
PASSWORD = "a-long-password"
inboxes = defaultdict(list)  # by address


class Relay(socketserver.StreamRequestHandler):
    """Takes any mail, and puts it in `inboxes`."""

    def handle(self):
        with contextlib.suppress(ConnectionResetError):  # The server doesn't wait for a goodbye.
            self.converse()

    def converse(self):
        self.wfile.write(b"220 ready\r\n")
        for line in self.rfile:
            if line.startswith(b"RCPT"):
                address = line.split(b"<")[1].split(b">")[0].decode()
            elif line.startswith(b"DATA"):
                self.wfile.write(b"354 go on\r\n")
                inboxes[address].append(b"".join(iter(self.rfile.__next__, b".\r\n")))
            self.wfile.write(b"221 bye\r\n" if line.startswith(b"QUIT") else b"250 ok\r\n")


class Person:
    def __init__(self):
        self.opener = urllib.request.build_opener(
            urllib.request.ProxyHandler({}), urllib.request.HTTPCookieProcessor()
        )

    def call(self, export, **arguments):
        request = urllib.request.Request(
            f"{os.environ['URL']}/_calls/{export}",
            json.dumps(arguments).encode(),
            {"Content-Type": "application/json"},
        )
        with self.opener.open(request, timeout=60) as reply:
            return json.loads(reply.read() or "null")

    def timed(self, export, **arguments):
        began = time.monotonic()
        result = self.call(export, **arguments)
        seconds = time.monotonic() - began
        print(f"{export} took {seconds:.2f} s")
        assert seconds < 2 or not export.startswith(("repairs/", "changes/", "shifts/"))
        return result

    def move_on(self):
        self.call("organizing/move_on", seen=self.call("organizing/progress"))


def wait_for(attempt):
    for _ in range(6000):
        try:
            return attempt()
        except (OSError, LookupError):
            time.sleep(0.01)
    return attempt()


def mail_text(address, number):
    mail = email.message_from_bytes(inboxes[address][number], policy=email.policy.default)
    return mail.get_content()


def join(number):
    person, address = Person(), f"speaker{number}@example.com"
    details = {"name": f"Speaker {number}", "email": address, "password": PASSWORD}
    person.call("account/join", **details)
    person.call("account/join", code=wait_for(lambda: mail_text(address, 0).split()[0]), **details)
    return person


def invite(admin, number):
    """One IP address is only sent 600 codes to join in an hour."""
    address = f"speaker{number}@example.com"
    admin.call("people/invite", name=f"Listener {number}", email=address, role="member")
    link = wait_for(lambda: mail_text(address, 0).split()[0])
    Person().call("reset/set_password", code=link.split("#")[1], password=PASSWORD)


def set_up(admin):
    for number in range(ROOMS):
        admin.call("rooms/add", name=f"Room {number}")
    for hour in range(1, 21, 5):  # They're all on one day, so that one shift moves them all.
        session = {"day": "2999-03-01", "starts": f"{hour:02}:00", "minutes": 10, "gap": 5}
        admin.call("slots/add", session={**session, "count": SLOTS // 4})
    admin.move_on()


def enter_talks(speakers, slots, chance):
    """Returns the slots that each speaker ruled out, by their name."""
    for number in range(TALKS):
        details = {"title": f"Talk {number}", "subject": "algebra", "abstract": "ℚ" * 2000}
        speakers[number % SPEAKERS].call("talks/enter", details=details)
    spans = {slot["id"]: slot["span"] for slot in slots}
    away = {f"Speaker {number}": chance.sample(list(spans), 5) for number in range(SPEAKERS)}
    for speaker, ruled_out in zip(speakers, away.values()):
        for slot_id in ruled_out:
            speaker.call("availability/set_away", slot_id=slot_id, seen=spans[slot_id], is_away=True)
    return away


def give_points(speaker, number, talk_ids):
    others = [id for i, id in enumerate(talk_ids) if i % SPEAKERS != number]
    wished = random.Random(number).sample(others, 25)
    for talk_id in wished:
        speaker.call("wishes/give", talk_id=talk_id, points=4)
    return wished


def build(admin):
    """Returns each talk's slot, by the talk's id."""
    admin.timed("building/build")
    return {it["talk_id"]: it["slot_id"] for it in admin.call("organizing/progress")["placed"]}


def wishes_lost(slot_of, wish_lists):
    """A build counts each list as that of someone who doesn't speak and is never away."""
    return sum(len(wished) - len({slot_of[id] for id in wished}) for wished in wish_lists)


def check(entries, away):
    assert sorted(it["talk"]["details"]["title"] for it in entries) == sorted(
        f"Talk {number}" for number in range(TALKS)
    )
    bookings = {(it["talk"]["speaker"], it["place"]["slot_id"]) for it in entries}
    places = {(it["place"]["room_id"], it["place"]["slot_id"]) for it in entries}
    assert len(bookings) == len(places) == TALKS
    assert not any(slot_id in away[speaker] for speaker, slot_id in bookings)


def repair_without(admin, room_count):
    """Removes that many rooms, and repairs the timetable. Returns how many talks won't fit."""
    for room in admin.call("rooms/list")[:room_count]:
        admin.call("rooms/remove", seen=room)
    shown = admin.call("drafts/current")["timetable"]
    ticked = [it["talk"]["id"] for it in shown["entries"] if not it.get("place")]
    repair = admin.timed("repairs/preview", ticked=ticked, first_slot_id=shown["all_slots"][0]["id"])
    admin.timed("repairs/accept", seen=repair)
    print(f"{len(ticked)} talks were ticked, and {len(repair['moves'])} moved")
    return len(repair["wont_fit"])


def shift(admin, minutes, direction):
    """Shifts the whole of the first day. Returns how many slots that has."""
    first = admin.call("slots/list")[0]
    request = {"slot_id": first["id"], "minutes": minutes, "direction": direction}
    shown = admin.timed("shifts/preview", request=request)
    admin.timed("shifts/accept", seen=shown)
    return len(shown["moves"])


def shift_there_and_back(admin, speaker):
    """The gaps are 5 minutes, so a longer shift runs into times that have been ruled out."""
    before = admin.call("drafts/current")
    assert shift(admin, 5, "later") == SLOTS
    assert len(admin.call("changes/waiting")) == TALKS
    stretches = speaker.timed("availability/mine")["stretches"]
    assert [it["ends"] - it["starts"] for it in stretches] == [5] * 5
    speaker.timed("availability/free_stretch", seen=stretches[0])
    assert speaker.call("availability/mine")["stretches"] == stretches[1:]
    try:
        shift(admin, 25, "later")
        assert False, "talks went to times that were ruled out"
    except urllib.error.HTTPError as refusal:
        assert "First move or unplace “Talk " in refusal.read().decode()
    shift(admin, 5, "earlier")
    assert admin.call("drafts/current") == before and admin.call("changes/waiting") == []


def announce(admin, speakers):
    waiting = admin.timed("changes/waiting")
    assert len(waiting) == TALKS
    inboxes.clear()
    admin.timed("changes/announce", seen=waiting)
    assert speakers[0].timed("announcements/list")[0]["changes"] == waiting
    for address in ["admin@example.com"] + [f"speaker{n}@example.com" for n in range(MEMBERS - 1)]:
        wait_for(lambda: inboxes[address][0])
    assert sum(map(len, inboxes.values())) == MEMBERS
    text = mail_text("speaker7@example.com", 0)
    assert "This is announcement 1." in text
    assert text.count("From: ") == TALKS and text.index("“Talk 275”") < text.index("“Talk 0”")


def run_meeting(pool):
    admin = Person()
    wait_for(lambda: admin.call("account/sign_in", email="admin@example.com", password=PASSWORD))
    set_up(admin)
    speakers = list(pool.map(join, range(SPEAKERS)))
    away = enter_talks(speakers, admin.call("slots/list"), random.Random(1))
    admin.move_on()
    talk_ids = [talk["id"] for talk in admin.timed("talks/list")]
    admin.move_on()
    unswapped = build(admin)  # With no wishes yet, nothing is swapped.
    admin.call("organizing/go_back", seen=admin.call("organizing/progress"))
    wish_lists = list(pool.map(lambda n: give_points(speakers[n], n, talk_ids), range(SPEAKERS)))
    admin.move_on()

    swapped = build(admin)
    assert sorted(swapped.values()) == sorted(unswapped.values()), "points changed a slot's size"
    before, after = (wishes_lost(it, wish_lists) for it in (unswapped, swapped))
    print(f"{before} wishes are lost before swapping, and {after} after")
    assert after < before / 2
    check(admin.timed("drafts/current")["timetable"]["entries"], away)
    assert len(admin.timed("arranging/choices", talk_id=talk_ids[0])) == ROOMS * SLOTS
    admin.move_on()
    check(speakers[0].timed("timetable/published")["entries"], away)
    assert len(speakers[0].timed("itinerary/mine")["stops"]) == SLOTS

    list(pool.map(lambda n: invite(admin, n), range(SPEAKERS, MEMBERS - 1)))
    shift_there_and_back(admin, speakers[0])
    assert repair_without(admin, 7) == 0  # The five rooms that are left are then just full.
    check(admin.call("timetable/published")["entries"], away)
    announce(admin, speakers)
    assert repair_without(admin, 2) == TALKS - 3 * SLOTS


relay = socketserver.ThreadingTCPServer(("127.0.0.1", 0), Relay)
relay.daemon_threads = True
relay.socket.listen(64)
threading.Thread(target=relay.serve_forever, daemon=True).start()
settings = {
    "ADMIN_EMAIL": "admin@example.com",
    "ADMIN_PASSWORD": PASSWORD,
    "SMTP": f"127.0.0.1:{relay.server_address[1]}",
    "MAIL_FROM": "app@example.com",
    "SITE_URL": os.environ["URL"],
}
with open("server.log", "w") as log, ThreadPoolExecutor(4) as pool:
    server = subprocess.Popen(
        [os.environ["PROGRAM"]], env={**os.environ, **settings}, stdout=log, stderr=log
    )
    try:
        run_meeting(pool)
    finally:
        server.terminate()
        server.wait()
