#!/usr/bin/env python3
"""Gives the built server a year of sheets for a large house, and restarts it.

Each room's total is then compared with one that's painted here, minute by minute. So is the
light that's held in a room with several hundred bookings, some of which last all year, and
the time that comes off today's hours in a room with several hundred full sheets for today.
The booked room also gets a full pile of sheets, for Review's flags and the room's average.
"""
import datetime
import random
import time
from concurrent.futures import ThreadPoolExecutor

from built_server import Client, clock, start_server

ROOMS = 20
BOOKINGS = 400
SHEETS_TODAY = 200
YEAR = datetime.date.today().year - 1
cora = Client("cora")
call = cora.call


def fill_room(number):
    """Hands in and accepts two sheets a day, and returns the room's id and its lux-minutes."""
    dice = random.Random(number)
    details = {"name": f"Room {number}", "fabrics": "", "usual_lux": 200}
    room_id = call("rooms/add", details=details, allowance=500_000)
    total, versions = 0, []
    for day in range(250):
        date = datetime.date(YEAR, 3, 1) + datetime.timedelta(day)
        painted = [0] * 1440
        for _ in range(2):
            opened, lux = dice.randrange(540, 840), dice.randrange(20, 600)
            closed = opened + dice.randrange(1, 240)
            painted[opened:closed] = [max(lux, earlier) for earlier in painted[opened:closed]]
            reading = {"id": 0, "opened": clock(opened), "closed": clock(closed), "lux": lux}
            report = {"room_id": room_id, "date": str(date), "readings": [reading]}
            versions.append({"id": call("sheets/hand_in", report=report, note=""), "revision": 1})
        total += sum(painted)
    call("review/accept_all", seen=versions)
    return room_id, total


def book_room(room_id, count):
    """Books this year, which has no sheets, and returns the last schedule and each day's booked minutes."""
    dice = random.Random(count)
    new_year = datetime.date(YEAR + 1, 1, 1)
    painted = [[0] * 1440 for _ in range(365)]
    for number in range(count):
        first = dice.randrange(360) if number % 10 else 0
        last = first + dice.randrange(5) if number % 10 else 364
        opened, lux = dice.randrange(1200), dice.randrange(1, 40)
        closed = opened + dice.randrange(1, 240)
        for minutes in painted[first : last + 1]:
            minutes[opened:closed] = [max(lux, earlier) for earlier in minutes[opened:closed]]
        schedule = {
            "first_day": str(new_year + datetime.timedelta(first)),
            "last_day": str(new_year + datetime.timedelta(last)),
            "booking": {"id": 0, "opened": clock(opened), "closed": clock(closed), "lux": lux},
        }
        call("plans/make", room_id=room_id, details={"title": "x" * 60, "schedule": schedule})
    return schedule, painted


def fill_today(room_id, count):
    """Hands in sheets of 48 readings, and returns their date and how many minutes they cover."""
    dice, date, covered = random.Random(count), call("board/today")["today"], set()
    for _ in range(count):
        minutes = [dice.randrange(0, 1438, 2) for _ in range(48)]
        covered.update(minutes)
        readings = [
            {"id": n, "opened": clock(at), "closed": clock(at + 1), "lux": dice.randrange(20, 200)}
            for n, at in enumerate(minutes)
        ]
        call("sheets/hand_in", report={"room_id": room_id, "date": date, "readings": readings}, note="")
    return date, len(covered)


def check_booked_pile(room_id, booked):
    """Hands in and accepts 60 full sheets for January 1, whose booked minutes are given."""
    dice, painted, is_dimmer = random.Random(60), [0] * 1440, {}
    for number in range(60):
        rows = [(at, dice.randrange(1 + number % 2 * 20, 300)) for at in dice.sample(range(1439), 48)]
        readings = [
            {"id": n, "opened": clock(at), "closed": clock(at + 1), "lux": lux}
            for n, (at, lux) in enumerate(rows)
        ]
        report = {"room_id": room_id, "date": f"{YEAR + 1}-01-01", "readings": readings}
        sheet_id = call("sheets/hand_in", report=report, note="")
        is_dimmer[sheet_id] = any(lux * 2 < booked[at] for at, lux in rows)
        for at, lux in rows:
            painted[at] = max(painted[at], lux)
    pile = timed("review/pile")["oldest"]
    assert {it["sheet"]["id"]: bool(it["dimmer_than"]) for it in pile} == is_dimmer
    call("review/accept_all", seen=[{"id": sheet_id, "revision": 1} for sheet_id in is_dimmer])
    unbooked = [lux for lux, booked_lux in zip(painted, booked) if lux and not booked_lux]
    average = timed("room_year/get", id=room_id, asked=YEAR + 1)["measured_lux"]
    assert abs(average - sum(unbooked) / len(unbooked)) <= 0.5, average


def timed(path, **arguments):
    began = time.monotonic()
    result = call(path, **arguments)
    print(f"{path}: {(time.monotonic() - began) * 1000:.0f} ms")
    return result


server = start_server()
try:
    cora.sign_in()
    with ThreadPoolExecutor(ROOMS) as pool:
        totals = dict(pool.map(fill_room, range(ROOMS)))
    booked_id = next(iter(totals))
    schedule, booked_days = book_room(booked_id, BOOKINGS)
    held = sum(map(sum, booked_days))

    server.kill()
    server.wait()
    server = start_server()
    cora.sign_in()
    for room_id, total in totals.items():
        budget = call("room_year/get", id=room_id, asked=YEAR)["ledger"]["budget"]
        assert budget["accepted"] == budget["reported"] == total, (budget, total)

    timed("room_year/get", id=room_id, asked=YEAR)
    booked = timed("room_year/get", id=booked_id, asked=YEAR + 1)
    assert len(booked["plans"]) == BOOKINGS and booked["ledger"]["budget"]["held"] == held
    assert timed("plans/preview", room_id=booked_id, id="", schedule=schedule)["after"]["held"] == held
    assert len(timed("board/today")["rooms"]) == ROOMS
    assert timed("sheet_list/find", query={"search": "room", "sort": "room"})["total"] == ROOMS * 500
    check_booked_pile(booked_id, booked_days[0])

    date, covered = fill_today(room_id, SHEETS_TODAY)
    busy = timed("room_year/get", id=room_id, asked=None)
    spent = busy["ledger"]["budget"]["today"]["minutes_spent"]
    assert spent == (covered if busy["today"] == date else 0), (spent, covered)
    timed("plans/preview", room_id=room_id, id="", schedule=schedule)
    timed("board/today")
finally:
    server.kill()
    server.wait()
