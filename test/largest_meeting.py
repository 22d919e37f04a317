#!/usr/bin/env python3
"""Takes the built server through the largest meeting that it allows, and checks the timetable."""
import json
import os
import random
import re
import subprocess
import time
import urllib.request
from concurrent.futures import ThreadPoolExecutor

ROOMS, SLOTS, TALKS, SPEAKERS = 12, 80, 400, 134
PASSWORD = "a-long-password"


class Person:
    def __init__(self):
        self.opener = urllib.request.build_opener(
            urllib.request.ProxyHandler({}), urllib.request.HTTPCookieProcessor()
        )

    def call(self, export, **arguments):
        request = urllib.request.Request(
            f"{os.environ['URL']}/_calls/{export}",
            json.dumps(arguments).encode(),
            {"Content-Type": "application/json"},
        )
        with self.opener.open(request, timeout=60) as reply:
            return json.loads(reply.read() or "null")

    def timed(self, export, **arguments):
        began = time.monotonic()
        result = self.call(export, **arguments)
        print(f"{export} took {time.monotonic() - began:.2f} s")
        return result

    def move_on(self):
        self.call("organizing/move_on", seen=self.call("organizing/progress"))


def wait_for(attempt):
    for _ in range(600):
        try:
            return attempt()
        except (OSError, LookupError):
            time.sleep(0.1)
    return attempt()


def mailed_code(email):
    # Other requests may log between a mail's lines.
    with open("server.log") as log:
        mail = "".join(line for line in log if " mail: " in line)
    return re.findall(f'"{re.escape(email)}": .*\\n.*mail: +(\\S+)\\n', mail)[0]


def join(number):
    person, email = Person(), f"speaker{number}@example.com"
    details = {"name": f"Speaker {number}", "email": email, "password": PASSWORD}
    person.call("account/join", **details)
    person.call("account/join", code=wait_for(lambda: mailed_code(email)), **details)
    return person


def set_up(admin):
    for number in range(ROOMS):
        admin.call("rooms/add", name=f"Room {number}")
    for day in range(1, 5):
        session = {"day": f"2999-03-0{day}", "starts": "09:00", "minutes": 25, "gap": 5}
        admin.call("slots/add", session={**session, "count": SLOTS // 4})
    admin.move_on()


def enter_talks(speakers, slot_ids, chance):
    """Returns the slots that each speaker ruled out, by their name."""
    for number in range(TALKS):
        details = {"title": f"Talk {number}", "subject": "algebra", "abstract": "ℚ" * 2000}
        speakers[number % SPEAKERS].call("talks/enter", details=details)
    away = {f"Speaker {number}": chance.sample(slot_ids, 5) for number in range(SPEAKERS)}
    for speaker, ruled_out in zip(speakers, away.values()):
        for slot_id in ruled_out:
            speaker.call("availability/set_away", slot_id=slot_id, is_away=True)
    return away


def give_points(speaker, number, talk_ids):
    others = [id for i, id in enumerate(talk_ids) if i % SPEAKERS != number]
    wished = random.Random(number).sample(others, 25)
    for talk_id in wished:
        speaker.call("wishes/give", talk_id=talk_id, points=4)
    return wished


def build(admin):
    """Returns each talk's slot, by the talk's id."""
    admin.timed("building/build")
    return {it["talk_id"]: it["slot_id"] for it in admin.call("organizing/progress")["placed"]}


def wishes_lost(slot_of, wish_lists):
    """A build counts each list as that of someone who doesn't speak and is never away."""
    return sum(len(wished) - len({slot_of[id] for id in wished}) for wished in wish_lists)


def check(entries, away):
    assert sorted(it["talk"]["details"]["title"] for it in entries) == sorted(
        f"Talk {number}" for number in range(TALKS)
    )
    bookings = {(it["talk"]["speaker"], it["place"]["slot_id"]) for it in entries}
    places = {(it["place"]["room_id"], it["place"]["slot_id"]) for it in entries}
    assert len(bookings) == len(places) == TALKS
    assert not any(slot_id in away[speaker] for speaker, slot_id in bookings)


def run_meeting(pool):
    admin = Person()
    wait_for(lambda: admin.call("account/sign_in", email="admin@example.com", password=PASSWORD))
    set_up(admin)
    speakers = list(pool.map(join, range(SPEAKERS)))
    away = enter_talks(speakers, [slot["id"] for slot in admin.call("slots/list")], random.Random(1))
    admin.move_on()
    talk_ids = [talk["id"] for talk in admin.timed("talks/list")]
    admin.move_on()
    unswapped = build(admin)  # With no wishes yet, this is the first seating.
    admin.call("organizing/go_back", seen=admin.call("organizing/progress"))
    wish_lists = list(pool.map(lambda n: give_points(speakers[n], n, talk_ids), range(SPEAKERS)))
    admin.move_on()

    swapped = build(admin)
    assert sorted(swapped.values()) == sorted(unswapped.values()), "points changed a slot's size"
    before, after = (wishes_lost(it, wish_lists) for it in (unswapped, swapped))
    print(f"{before} wishes are lost before swapping, and {after} after")
    assert after < before / 2
    check(admin.timed("drafts/current")["timetable"]["entries"], away)
    assert len(admin.timed("arranging/choices", talk_id=talk_ids[0])) == ROOMS * SLOTS
    admin.move_on()
    check(speakers[0].timed("timetable/published")["entries"], away)
    assert len(speakers[0].timed("itinerary/mine")["stops"]) == SLOTS


settings = {"ADMIN_EMAIL": "admin@example.com", "ADMIN_PASSWORD": PASSWORD, "SMTP": "log"}
with open("server.log", "w") as log, ThreadPoolExecutor(4) as pool:
    server = subprocess.Popen(
        [os.environ["PROGRAM"]], env={**os.environ, **settings}, stdout=log, stderr=log
    )
    try:
        run_meeting(pool)
    finally:
        server.terminate()
        server.wait()
