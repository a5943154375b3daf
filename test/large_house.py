#!/usr/bin/env python3
"""Gives the built server a year of sheets for a large house, and restarts it.

Each room's total is then compared with one that's painted here, minute by minute.
"""
import datetime
import random
import time
from concurrent.futures import ThreadPoolExecutor

from built_server import Client, clock, start_server

ROOMS = 20
YEAR = datetime.date.today().year - 1
cora = Client("cora")
call = cora.call


def fill_room(number):
    """Hands in and accepts two sheets a day, and returns the room's id and its lux-minutes."""
    dice = random.Random(number)
    details = {"name": f"Room {number}", "fabrics": "", "usual_lux": 200}
    room_id = call("rooms/add", details=details, allowance=500_000)
    total, versions = 0, []
    for day in range(250):
        date = datetime.date(YEAR, 3, 1) + datetime.timedelta(day)
        painted = [0] * 1440
        for _ in range(2):
            opened, lux = dice.randrange(540, 840), dice.randrange(20, 600)
            closed = opened + dice.randrange(1, 240)
            painted[opened:closed] = [max(lux, earlier) for earlier in painted[opened:closed]]
            reading = {"id": 0, "opened": clock(opened), "closed": clock(closed), "lux": lux}
            report = {"room_id": room_id, "date": str(date), "readings": [reading]}
            versions.append({"id": call("sheets/hand_in", report=report, note=""), "revision": 1})
        total += sum(painted)
    call("review/accept_all", seen=versions)
    return room_id, total


def timed(path, **arguments):
    began = time.monotonic()
    result = call(path, **arguments)
    print(f"{path}: {(time.monotonic() - began) * 1000:.0f} ms")
    return result


server = start_server()
try:
    cora.sign_in()
    with ThreadPoolExecutor(ROOMS) as pool:
        totals = dict(pool.map(fill_room, range(ROOMS)))

    server.kill()
    server.wait()
    server = start_server()
    cora.sign_in()
    for room_id, total in totals.items():
        budget = call("room_year/get", id=room_id, asked=YEAR)["ledger"]["budget"]
        assert budget["accepted"] == budget["reported"] == total, (budget, total)

    timed("room_year/get", id=room_id, asked=YEAR)
    assert len(timed("board/today")["rooms"]) == ROOMS
    assert timed("sheet_list/find", query={"search": "room", "sort": "room"})["total"] == ROOMS * 500
finally:
    server.kill()
    server.wait()
