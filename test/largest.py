#!/usr/bin/env python3
"""Runs the built server with the largest count there can be, and checks that the board keeps up."""
import json
import os
import subprocess
import sys
import time
import urllib.request

sys.dont_write_bytecode = True
from support.chromium import Chromium

TABLES, RESERVES, POSTED = 100, 100, 20
URL = os.environ["URL"]
cookies = urllib.request.HTTPCookieProcessor()
browser = urllib.request.build_opener(cookies)


def call(path, **arguments):
    headers = {"content-type": "application/json", "origin": URL}
    request = urllib.request.Request(f"{URL}/_calls/{path}", json.dumps(arguments).encode(), headers)
    return json.loads(browser.open(request, timeout=60).read() or "null")


def wait_for_server():
    for _ in range(300):
        try:
            return browser.open(f"{URL}/healthz", timeout=5)
        except OSError:
            time.sleep(0.1)
    raise SystemExit("The server didn't start.")


def plan_count(parties):
    """Returns the ids of a published count and of everyone on the roster."""
    roster = [
        call("roster/add", details={"name": f"Volunteer {n}", "party_id": parties[n % 3], "phone": ""})
        for n in range(TABLES * 2 + RESERVES)
    ]
    details = {"title": "Big", "venue": "Gym", "day": "2999-01-01", "start": "20:00", "end": "23:00", "note": ""}
    count = call("counts/add", zone_name="UTC", tables=TABLES, details=details)
    call("seats/change_tables", id=count, seen=TABLES, change="remove")
    call("seats/change_tables", id=count, seen=TABLES - 1, change="add")
    assert call("seats/fill", id=count) == TABLES * 2
    call("counts/publish", seen=call("counts/one", id=count)["heading"])
    return count, roster


def check_board(count, roster):
    seated = [person["id"] for person in call("seats/plan", id=count)]
    reserves = [volunteer for volunteer in roster if volunteer not in seated]
    details = call("counts/one", id=count)["heading"]["details"]
    for seat in range(0, POSTED * 2, 2):
        counter = seated[seat]
        call("by_phone/post", count_id=count, seen=counter, seat=seat, reason="x" * 500)
        for reserve in reserves[:6]:
            call("by_phone/offer", count_id=count, seen=details, counter_id=counter, reserve_id=reserve)

    started = time.monotonic()
    places = call("board/posted", count_id=count)
    seconds = time.monotonic() - started
    print(f"The board took {seconds:.2f} s, and has {len(json.dumps(places)):,} bytes.")
    assert len(places) == POSTED and seconds < 10

    counter, reserve = places[0]["counter"]["person"], places[0]["offers"][-1]["reserve"]
    moves = call("board/proposals", count_id=count, counter_id=counter["id"], reserve_id=reserve["id"])
    call("board/accept", count_id=count, seen=moves[-1])
    plan = call("seats/plan", id=count)
    assert len({person["id"] for person in plan}) == TABLES * 2
    assert all(one["affiliation"] != other["affiliation"] for one, other in zip(plan[::2], plan[1::2]))


def check_new_time_and_cancel(count):
    details = call("counts/one", id=count)["heading"]["details"]
    started = time.monotonic()
    call("counts/update", id=count, change={"was": details, "now": details | {"end": "23:01"}})
    summary = call("counts/one", id=count)
    assert summary["posted_places"] == POSTED - 1 and not summary["has_offers"]
    assert len(call("notices/untold", count_id=count)) == TABLES * 2 + 1
    assert len(call("roster/list")) == TABLES * 2 + RESERVES
    call("counts/cancel", seen=summary["heading"])
    assert time.monotonic() - started < 10


def plan_shortage(parties, day, tables, reserves):
    """Returns a count at which 60 places are posted, and each reserve has offered for any place.
    `tables` and `reserves` give everyone's affiliation, by its position in `parties`."""

    def enroll(name, party):
        return call("roster/add", details={"name": f"{name} on {day}", "party_id": parties[party], "phone": "555-0100"})

    details = {"title": "Short", "venue": "Gym", "day": day, "start": "20:00", "end": "23:00", "note": ""}
    count = call("counts/add", zone_name="UTC", tables=TABLES, details=details)
    seats = [None] * (TABLES * 2)
    for seat, party in enumerate(party for table in tables for party in table):
        counter = enroll(f"Counter {seat}", party)
        call("seats/assign", id=count, seen=seats, seat=seat, volunteer_id=counter)
        seats[seat] = counter
    call("counts/publish", seen=call("counts/one", id=count)["heading"])
    for seat in [*range(0, 60, 2), *range(61, 120, 2)]:
        call("by_phone/post", count_id=count, seen=seats[seat], seat=seat, reason="")
    for n, party in enumerate(reserves):
        call("by_phone/offer", count_id=count, seen=details, counter_id="any", reserve_id=enroll(f"Reserve {n}", party))
    return count


def move_to(count, venue):
    """Changes a count's venue, and tells everyone who is still to hear."""
    details = call("counts/one", id=count)["heading"]["details"]
    call("counts/update", id=count, change={"was": details, "now": details | {"venue": venue}})
    for entry in call("notices/untold", count_id=count):
        call("notices/mark_told", count_id=count, volunteer_id=entry["person"]["id"], seen=entry["news"])


def warned_newcomers(count):
    untold = [entry["news"] for entry in call("notices/untold", count_id=count)]
    return sum(news["is_rescheduled"] and "seated" in news["change"] for news in untold)


def check_lineups(count, headings):
    """Opens the board in a new browser, accepts its last lineup, and undoes that. The venue changes before each."""
    move_to(count, "Library")
    before = call("seats/plan", id=count), call("board/posted", count_id=count)
    with Chromium() as page:
        for cookie in cookies.cookiejar:
            page.send("Network.setCookie", name=cookie.name, value=cookie.value, url=URL)
        started = time.monotonic()
        page.send("Page.navigate", url=f"{URL}/counts/{count}")
        page.wait_for("document.querySelectorAll('.posted-place').length == 60")
        seconds = time.monotonic() - started
        print(f"The board with lineups showed in {seconds:.2f} s.")
        assert seconds < 3
        shown = page.evaluate("[...document.querySelectorAll('.lineup h3')].map(it => it.textContent).join('|')")
        assert shown.split("|") == headings, shown

        # Only the offers near the screen are drawn, so this looks at the far end of the last list.
        last_list = "[...document.querySelectorAll('.offers')].at(-1)"
        page.wait_for(f"({last_list}.scrollIntoView(false), {last_list}.querySelector('[aria-posinset=\"100\"]'))")
        page.evaluate("[...document.querySelectorAll('.lineup button')].at(-1).click()")
        page.wait_for("!document.querySelector('.posted-place')")

        plan = call("seats/plan", id=count)
        assert call("counts/one", id=count)["posted_places"] == 0
        assert len({person["id"] for person in plan}) == TABLES * 2
        assert all(one["affiliation"] != other["affiliation"] for one, other in zip(plan[::2], plan[1::2]))
        assert warned_newcomers(count) == 60

        move_to(count, "Town Hall")
        page.wait_for("document.querySelector('.undo button')")
        started = time.monotonic()
        page.evaluate("document.querySelector('.undo button').click()")
        page.wait_for("document.querySelectorAll('.posted-place').length == 60")
        seconds = time.monotonic() - started
        print(f"Undo brought the board back in {seconds:.2f} s.")
        assert seconds < 10

    assert (call("seats/plan", id=count), call("board/posted", count_id=count)) == before
    assert warned_newcomers(count) == 60


settings = {"ADMIN_EMAIL": "clerk@example.com", "ADMIN_PASSWORD": "a-long-password-1"}
server = subprocess.Popen([os.environ["PROGRAM"]], env=os.environ | settings, stderr=subprocess.DEVNULL)
try:
    wait_for_server()
    call("account/sign_in", email=settings["ADMIN_EMAIL"], password=settings["ADMIN_PASSWORD"])
    parties = [call("parties/add", name=name) for name in ["Democratic", "Republican", "Green"]]
    count, roster = plan_count(parties)
    check_board(count, roster)
    check_new_time_and_cancel(count)

    count = plan_shortage(parties, "2999-02-01", [(0, 1)] * TABLES, [0] * 50 + [1] * 50)
    check_lineups(count, ["Lineup: cover 60 of 60 places, and move nobody"])

    # Here half of the offers in the places' lists need a move, and have 80 to choose from.
    count = plan_shortage(parties, "2999-02-02", [(0, 1)] * 60 + [(0, 2)] * 40, [1] * 100)
    check_lineups(
        count,
        ["Lineup: cover 30 of 60 places, and move nobody", "Lineup: cover 60 of 60 places, and move 30 counters"],
    )
finally:
    server.terminate()
    server.wait()
