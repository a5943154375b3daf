#!/usr/bin/env python3
"""Has a guide send all that they can, and checks that the conservator's screens still load."""
import datetime
from concurrent.futures import ThreadPoolExecutor

from built_server import Client, clock, start_server

NEW_YEAR = datetime.date(datetime.date.today().year - 1, 1, 1)


def full_report(room_id, day, number):
    """The 48 readings begin at different minutes on each sheet, which is the most work to merge."""
    starts = [row * 30 + number % 29 for row in range(48)]
    readings = [
        {"id": start, "opened": clock(start), "closed": clock(start + 1), "lux": 1 + number}
        for start in starts
    ]
    return {"room_id": room_id, "date": str(NEW_YEAR + datetime.timedelta(day)), "readings": readings}


server = start_server()
try:
    cora = Client("cora")
    cora.sign_in()
    details = {"name": "Library", "fabrics": "", "usual_lux": 200}
    room_id = cora.call("rooms/add", details=details, allowance=5000)
    ann = cora.invite("ann")

    def hand_in(number):
        ann.post("sheets/hand_in", report=full_report(room_id, 0, number), note="")

    with ThreadPoolExecutor(8) as pool:
        list(pool.map(hand_in, range(1000)))
    cora.call("review/pile")
finally:
    server.kill()
    server.wait()
