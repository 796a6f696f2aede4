#!/usr/bin/env python3
"""Runs the built server with the largest count there can be, and checks that the board keeps up."""
import json
import os
import subprocess
import time
import urllib.request

TABLES, RESERVES, POSTED = 100, 100, 20
URL = os.environ["URL"]
browser = urllib.request.build_opener(urllib.request.HTTPCookieProcessor())


def call(path, **arguments):
    headers = {"content-type": "application/json", "origin": URL}
    request = urllib.request.Request(f"{URL}/_calls/{path}", json.dumps(arguments).encode(), headers)
    return json.loads(browser.open(request, timeout=60).read() or "null")


def wait_for_server():
    for _ in range(300):
        try:
            return browser.open(f"{URL}/healthz", timeout=5)
        except OSError:
            time.sleep(0.1)
    raise SystemExit("The server didn't start.")


def plan_count():
    """Returns the ids of a published count and of everyone on the roster."""
    parties = [call("parties/add", name=name) for name in ["Democratic", "Republican", "Green"]]
    roster = [
        call("roster/add", details={"name": f"Volunteer {n}", "party_id": parties[n % 3], "phone": ""})
        for n in range(TABLES * 2 + RESERVES)
    ]
    details = {"title": "Big", "venue": "Gym", "day": "2999-01-01", "start": "20:00", "end": "23:00", "note": ""}
    count = call("counts/add", zone_name="UTC", tables=TABLES, details=details)
    assert call("seats/fill", id=count) == TABLES * 2
    call("counts/publish", seen=call("counts/one", id=count)["heading"])
    return count, roster


def check_board(count, roster):
    seated = [person["id"] for person in call("seats/plan", id=count)]
    reserves = [volunteer for volunteer in roster if volunteer not in seated]
    details = call("counts/one", id=count)["heading"]["details"]
    for counter in seated[: POSTED * 2 : 2]:
        call("by_phone/post", count_id=count, counter_id=counter, reason="x" * 500)
        for reserve in reserves[:6]:
            call("by_phone/offer", count_id=count, seen=details, counter_id=counter, reserve_id=reserve)

    started = time.monotonic()
    places = call("board/posted", count_id=count)
    seconds = time.monotonic() - started
    print(f"The board took {seconds:.2f} s, and has {len(json.dumps(places)):,} bytes.")
    assert len(places) == POSTED and seconds < 10

    counter, reserve = places[0]["counter"]["person"], places[0]["offers"][-1]["reserve"]
    moves = call("board/proposals", count_id=count, counter_id=counter["id"], reserve_id=reserve["id"])
    call("board/accept", count_id=count, seen=moves[-1])
    plan = call("seats/plan", id=count)
    assert len({person["id"] for person in plan}) == TABLES * 2
    assert all(one["affiliation"] != other["affiliation"] for one, other in zip(plan[::2], plan[1::2]))


def check_new_time_and_cancel(count):
    details = call("counts/one", id=count)["heading"]["details"]
    started = time.monotonic()
    call("counts/update", id=count, change={"was": details, "now": details | {"end": "23:01"}})
    summary = call("counts/one", id=count)
    assert summary["posted_places"] == POSTED - 1 and not summary["has_offers"]
    assert len(call("notices/untold", count_id=count)) == TABLES * 2 + 1
    assert len(call("roster/list")) == TABLES * 2 + RESERVES
    call("counts/cancel", seen=summary["heading"])
    assert time.monotonic() - started < 10


settings = {"ADMIN_EMAIL": "clerk@example.com", "ADMIN_PASSWORD": "a-long-password-1"}
server = subprocess.Popen([os.environ["PROGRAM"]], env=os.environ | settings, stderr=subprocess.DEVNULL)
try:
    wait_for_server()
    call("account/sign_in", email=settings["ADMIN_EMAIL"], password=settings["ADMIN_PASSWORD"])
    count, roster = plan_count()
    check_board(count, roster)
    check_new_time_and_cancel(count)
finally:
    server.terminate()
    server.wait()
