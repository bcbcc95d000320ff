#!/usr/bin/env python3
"""Fills, confirms and pins each open weekend on the built server, and rereads it after a crash."""
import json
import os
import subprocess
import time
import urllib.error
import urllib.request
from contextlib import contextmanager

URL = os.environ["URL"]
FARMER = {"email": "farmer@example.com", "password": "a-password"}
THINGS = "dog campfire early_start late_night children music barbecue generator".split()
FEATURES = "hook_up level_ground van_room".split()
browser = urllib.request.build_opener(
    urllib.request.ProxyHandler({}), urllib.request.HTTPCookieProcessor()
)


def call(export, **arguments):
    body, headers = json.dumps(arguments).encode(), {"content-type": "application/json"}
    return json.load(browser.open(urllib.request.Request(f"{URL}/_calls/{export}", body, headers)))


@contextmanager
def running_server():
    settings = dict(os.environ, ADMIN_EMAIL=FARMER["email"], ADMIN_PASSWORD=FARMER["password"])
    with subprocess.Popen([os.environ["PROGRAM"]], env=settings, stdout=subprocess.PIPE) as server:
        try:
            assert server.stdout.readline().startswith(b"ready")
            call("account/sign_in", **FARMER)
            yield
        finally:
            server.kill()


def fill_and_confirm(friday):
    blank = {"brings": [], "minds": [], "needs": [], "note": ""}
    fussiest = {"brings": THINGS, "minds": THINGS, "needs": FEATURES, "note": "ŵ" * 300}
    for _ in range(5):
        booking = call("bookings/add", friday=friday, name="ŵ" * 40, email=None)
        call("questionnaire/save", id=booking["id"], change={"was": blank, "now": fussiest})
        for need in FEATURES:
            call("plans/set_promise", id=booking["id"], need=need, is_promised=True)

    # Each of the 8 things clashes both ways across each of the 10 borders.
    suggestion = call("weekends/one", friday=friday)["suggestion"]
    assert len(suggestion["clashes"]) == 160
    call("plans/confirm", friday=friday, seen=suggestion["plan"])


def keep_everyone(friday):
    assert call("weekends/one", friday=friday)["suggestion"]["fewest_if_kept"] == 160
    call("plans/keep_everyone", friday=friday)


with running_server():
    for high in range(2, 6):
        for low in range(1, high):
            call("field/set_adjoining", border={"low": low, "high": high}, adjoins=True)
    for pitch in range(1, 6):
        for feature in FEATURES:
            call("field/set_feature", item={"pitch": pitch, "feature": feature}, is_there=True)
    for friday in call("stays/open_weekends"):
        fill_and_confirm(friday)

with running_server():
    started = time.monotonic()
    coming = call("weekends/coming")
    print(f"A full year was planned in {time.monotonic() - started:.3f} s.")
    assert [weekend["progress"] for weekend in coming] == ["confirmed"] * 52
    assert len(call("guest_book/entries")) == 260
    try:
        call("field/set_feature", item={"pitch": 5, "feature": "van_room"}, is_there=False)
        raise AssertionError("A promised feature was unticked.")
    except urllib.error.HTTPError as refusal:
        assert refusal.code == 400 and b"all be kept" in refusal.read()
    for weekend in coming:
        keep_everyone(weekend["friday"])

with running_server():
    for weekend in coming:
        spots = call("weekends/one", friday=weekend["friday"])["suggestion"]["spots"]
        assert sum(spot["is_pinned"] and spot["pitch"] == spot["confirmed"] for spot in spots) == 5
