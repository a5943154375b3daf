#!/usr/bin/env python3
"""Has guides send all that they can, in each way that they can, with no conservator's help.

Everyone's screens still have to load, and the busiest honest guide mustn't be refused.
"""
import datetime
from concurrent.futures import ThreadPoolExecutor

from built_server import Client, clock, start_server

NEW_YEAR = datetime.date(datetime.date.today().year - 1, 1, 1)
LONGEST_NOTE = "\N{BLACK SUN WITH RAYS}" * 500
MOST_BYTES = 10_000_000


def add_room(name):
    details = {"name": name, "fabrics": "", "usual_lux": 200}
    return cora.call("rooms/add", details=details, allowance=5000)


def full_report(room_id, day, number):
    """The 48 readings begin at different minutes on each sheet, which is the most work to merge."""
    starts = [row * 30 + number % 29 for row in range(48)]
    readings = [
        {"id": start, "opened": clock(start), "closed": clock(start + 1), "lux": 1 + number}
        for start in starts
    ]
    date = NEW_YEAR + datetime.timedelta(day)
    return {"room_id": room_id, "date": str(date), "readings": readings}


def is_saved(reply):
    assert reply[0] in (200, 409), reply
    return reply[0] == 200


def hands_in(guide, report):
    return is_saved(guide.post("sheets/hand_in", report=report, note=""))


def count_saved(attempt, tries=5_000):
    with ThreadPoolExecutor(8) as pool:
        return sum(pool.map(attempt, range(tries)))


def on_one_day(guide, room_id):
    return count_saved(lambda n: hands_in(guide, full_report(room_id, 0, n)))


def on_every_day(guide, room_id):
    return count_saved(lambda n: hands_in(guide, full_report(room_id, n % 365, n)))


def moved_to_one_day(guide, room_id):
    def attempt(number):
        report = full_report(room_id, 1 + number % 364, number)
        sheet_id = guide.call("sheets/hand_in", report=report, note="")
        change = {"was": report, "now": full_report(room_id, 0, number)}
        return is_saved(guide.post("sheets/correct", id=sheet_id, change=change, note=""))

    return count_saved(attempt, tries=1000)


def corrected_again_and_again(guide, room_id):
    report = full_report(room_id, 0, 0)
    sheet_id = guide.call("sheets/hand_in", report=report, note="")
    arguments = {"id": sheet_id, "change": {"was": report, "now": report}, "note": LONGEST_NOTE}
    return count_saved(lambda _: is_saved(guide.post("sheets/correct", **arguments)))


def withdrawn_at_once(guide, room_id):
    def attempt(number):
        reply = guide.post("sheets/hand_in", report=full_report(room_id, 0, number), note="")
        if is_saved(reply):
            guide.call("sheets/withdraw", seen={"id": reply[1].decode().strip('"'), "revision": 1})
        return is_saved(reply)

    return count_saved(attempt)


def check_screens(room_id):
    for path, arguments in [
        ("board/today", {}),
        ("review/pile", {}),
        ("register/on_day", {"room_id": room_id, "date": str(NEW_YEAR)}),
        ("room_year/get", {"id": room_id, "asked": NEW_YEAR.year}),
        ("sheet_list/find", {"query": {}}),
    ]:
        status, body = cora.post(path, **arguments)
        assert status == 200 and len(body) < MOST_BYTES, (path, status, len(body))


server = start_server()
try:
    cora = Client("cora")
    cora.sign_in()
    for flood, expected in [
        (on_one_day, 24),
        (moved_to_one_day, 24),
        (corrected_again_and_again, 49),
        (on_every_day, 2_000),
        (withdrawn_at_once, 2_000),
    ]:
        room_id = add_room(flood.__name__)
        saved = flood(cora.invite(flood.__name__), room_id)
        check_screens(room_id)
        assert saved == expected, (flood.__name__, saved)

    # One guide types in the paper sheets for 20 rooms, while the conservator is away for 3 months.
    typist = cora.invite("typist")
    for room_id in [add_room(f"Room {number}") for number in range(20)]:
        typed = count_saved(lambda day: hands_in(typist, full_report(room_id, day, 0)), tries=92)
        assert typed == 92, typed
finally:
    server.kill()
    server.wait()
