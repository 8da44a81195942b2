#!/usr/bin/env python3
"""Runs the built server with 2,000 households and 100 posts, and times its slowest queries."""
import http.cookiejar
import json
import os
import subprocess
import time
import urllib.request

URL = os.environ["URL"]
ADMIN = {"email": "admin@example.com", "password": "a-long-password"}
browser = urllib.request.build_opener(
    urllib.request.ProxyHandler({}),
    urllib.request.HTTPCookieProcessor(http.cookiejar.CookieJar()),
)


def call(export, **arguments):
    headers = {"content-type": "application/json", "origin": URL}
    body = json.dumps(arguments).encode()
    with browser.open(urllib.request.Request(f"{URL}/_calls/{export}", body, headers), timeout=30) as reply:
        return json.loads(reply.read() or "null")


def timed(export, **arguments):
    start = time.monotonic()
    result = call(export, **arguments)
    seconds = time.monotonic() - start
    print(f"{export}: {seconds * 1000:.0f} ms")
    assert seconds < 5
    return result


def wait_for_server():
    for _ in range(300):
        try:
            return browser.open(f"{URL}/healthz").close()
        except OSError:
            time.sleep(0.1)
    raise SystemExit("The server didn't start.")


def add_households():
    """Adds ten streets end to end, with one resident in each home."""
    homes = []
    for street in range(10):
        row = {"street": f"Street {street}", "numbers": "1-200", "spacing": 20}
        if homes:
            row["approach"] = {"from": homes[-1], "meters": 20, "direction": "south"}
        homes += call("homes/add_row", row=row)
    for number, home in enumerate(homes):
        call("people/invite", name="Pat", email=f"{number}@example.com", role="member", home_id=home)
    return homes


def post_from_each(homes):
    """Moves the admin from home to home, so that each post has walks of its own."""
    admin, previous = call("people/list")[0]["id"], None
    for home in homes:
        call("residents/set_home", id=admin, change={"was": previous, "now": home})
        call("posts/write", message={"topic": "heads_up", "headline": "Ice", "details": "x" * 2000})
        previous = home


settings = {"ADMIN_EMAIL": ADMIN["email"], "ADMIN_PASSWORD": ADMIN["password"], "SMTP": "log"}
with open("server.log", "w") as log:
    server = subprocess.Popen([os.environ["PROGRAM"]], env=os.environ | settings, stdout=log, stderr=log)
try:
    wait_for_server()
    call("account/sign_in", **ADMIN)
    homes = add_households()
    post_from_each(homes[10::20])

    # A home in the middle of a street has three neighbors on each side in its first ring.
    cards = timed("board/list")["cards"]
    assert [card["standing"]["writer"]["rings"] for card in cards] == [[6]] * 15
    assert sum(timed("board/forecast")) == 1999
    assert len(timed("street_map/overview")["homes"]) == 2000
    assert len(timed("people/list")) == 2001
finally:
    server.kill()
    server.wait()
