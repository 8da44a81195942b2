#!/usr/bin/env python3
"""Runs the built server with 2,000 households and over 100 posts, and times its slowest queries."""
import http.cookiejar
import json
import os
import re
import subprocess
import time
import urllib.request
from concurrent.futures import ThreadPoolExecutor

URL = os.environ["URL"]
ADMIN = {"email": "admin@example.com", "password": "a-long-password"}


def new_browser():
    return urllib.request.build_opener(
        urllib.request.ProxyHandler({}),
        urllib.request.HTTPCookieProcessor(http.cookiejar.CookieJar()),
    )


admins_browser, visitors_browser = new_browser(), new_browser()


def call(export, browser=admins_browser, **arguments):
    headers = {"content-type": "application/json", "origin": URL}
    body = json.dumps(arguments).encode()
    with browser.open(urllib.request.Request(f"{URL}/_calls/{export}", body, headers), timeout=30) as reply:
        return json.loads(reply.read() or "null")


def timed(export, **arguments):
    start = time.monotonic()
    result = call(export, **arguments)
    seconds = time.monotonic() - start
    print(f"{export}: {seconds * 1000:.0f} ms")
    assert seconds < 5
    return result


def wait_for_server():
    for _ in range(300):
        try:
            return admins_browser.open(f"{URL}/healthz").close()
        except OSError:
            time.sleep(0.1)
    raise SystemExit("The server didn't start.")


def mailed_codes(pattern, since, count=1):
    """Returns the codes that the server prints in place of mail, past this place in its log."""
    for _ in range(3000):
        with open("server.log") as printed:
            printed.seek(since)
            if len(codes := re.findall(pattern, printed.read())) >= count:
                return codes
        time.sleep(0.01)
    raise SystemExit("No code was mailed.")


class Person:
    """Someone who has joined, in a browser of their own."""

    def __init__(self, name):
        self.browser, self.home = new_browser(), None
        account = {"name": name, "email": f"{name}@example.com", "password": "a-long-password"}
        since = os.path.getsize("server.log")
        try:
            call("account/join", self.browser, code=None, **account)
        except urllib.error.HTTPError:
            pass  # It asks for the code.
        [code] = mailed_codes(r"mail: +(\w+-\w+-\w+)\n", since)
        call("account/join", self.browser, code=code, **account)
        self.id = next(it["id"] for it in call("people/list") if it["email"] == account["email"])

    def move_to(self, home):
        self.home = call("residents/set_home", id=self.id, change={"was": self.home, "now": home})


def add_households():
    """Adds ten streets end to end, with one resident in each home."""
    homes = []
    for street in range(10):
        row = {"street": f"Street {street}", "numbers": "1-200", "spacing": 20}
        if homes:
            row["approach"] = {"from": homes[-1], "meters": 20, "direction": "south"}
        homes += call("homes/add_row", row=row)
    since = os.path.getsize("server.log")
    for number, home in enumerate(homes):
        call("people/invite", name="Pat", email=f"{number}@example.com", role="member", home_id=home)
    with ThreadPoolExecutor(3) as pool:
        list(pool.map(accept, mailed_codes(r"/reset#(\w+)", since, len(homes))))
    return homes


def accept(code):
    call("reset/set_password", visitors_browser, code=code, password="a-long-password")


def post_from_each(writer, homes):
    """Moves the writer from home to home, so that each post has walks of its own."""
    message, posts = {"topic": "heads_up", "headline": "Ice", "details": "x" * 2000}, []
    for home in homes:
        writer.move_to(home)
        posts.append(call("posts/write", writer.browser, message=message))
    return posts


def pressing_homes():
    """The positions of enough homes in each ring, at 1%, to take the first home's post to the last."""
    first, size = 1, 5
    while first + size < 2000:
        yield from range(first, first + (size + 99) // 100)
        first, size = first + size, size + 5


settings = {"ADMIN_EMAIL": ADMIN["email"], "ADMIN_PASSWORD": ADMIN["password"], "SMTP": "log"}
with open("server.log", "w") as log:
    server = subprocess.Popen([os.environ["PROGRAM"]], env=os.environ | settings, stdout=log, stderr=log)
try:
    wait_for_server()
    call("account/sign_in", **ADMIN)
    call("street_map/set_pace", change={"was": {"first_ring": 5, "percent": 30}, "now": {"first_ring": 5, "percent": 1}})
    reader, writer, wanderer = Person("reader"), Person("writer"), Person("wanderer")
    passers = {position: Person(f"passer{position}") for position in pressing_homes()}
    homes = add_households()
    post_from_each(wanderer, homes[10::20])
    posts = post_from_each(writer, homes[:1] + homes[1010:1011] * 15)

    # A home in the middle of a street has three neighbors on each side in its first ring.
    cards = timed("board/list", browser=writer.browser)["cards"]
    assert [card["standing"]["writer"]["rings"] for card in cards] == [[6]] * 15
    assert sum(timed("board/forecast", browser=writer.browser)) == 1999
    assert len(timed("street_map/overview")["homes"]) == 2000
    assert len(timed("people/list")) == 2004 + len(passers)

    # A reader's cards cost more than a writer's, most of all for a post that has come a long way.
    reader.move_to(homes[1011])
    cards = timed("board/list", browser=reader.browser)["cards"]
    assert [card["standing"]["reader"]["distance"] for card in cards] == [{"over": 0, "up_to": 100}] * 15
    for position, passer in passers.items():
        passer.move_to(homes[position])
        call("posts/pass_on", passer.browser, id=posts[0])
    reader.move_to(homes[-1])
    [card] = timed("board/list", browser=reader.browser)["cards"]
    assert card["standing"]["reader"]["distance"]["over"] == 5000
finally:
    server.kill()
    server.wait()
