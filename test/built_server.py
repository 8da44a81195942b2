"""What the scripts use to run the built server, and to fill its neighborhood."""
import contextlib
import http.cookiejar
import json
import os
import re
import subprocess
import time
import urllib.request
from concurrent.futures import ThreadPoolExecutor

URL = os.environ["URL"]
ADMIN = {"email": "admin@example.com", "password": "a-long-password"}


def new_browser():
    return urllib.request.build_opener(
        urllib.request.ProxyHandler({}),
        urllib.request.HTTPCookieProcessor(http.cookiejar.CookieJar()),
    )


admins_browser, visitors_browser = new_browser(), new_browser()


def call(export, browser=admins_browser, **arguments):
    headers = {"content-type": "application/json", "origin": URL}
    body = json.dumps(arguments).encode()
    with browser.open(urllib.request.Request(f"{URL}/_calls/{export}", body, headers), timeout=30) as reply:
        return json.loads(reply.read() or "null")


def wait_for_server():
    for _ in range(300):
        try:
            return admins_browser.open(f"{URL}/healthz").close()
        except OSError:
            time.sleep(0.1)
    raise SystemExit("The server didn't start.")


def mailed_codes(pattern, since, count=1):
    """Returns the codes that the server prints in place of mail, past this place in its log."""
    for _ in range(3000):
        with open("server.log") as printed:
            printed.seek(since)
            if len(codes := re.findall(pattern, printed.read())) >= count:
                return codes
        time.sleep(0.01)
    raise SystemExit("No code was mailed.")


def add_households(homes):
    """Gives each home one resident who has accepted, whose email is its position."""
    since = os.path.getsize("server.log")
    for number, home in enumerate(homes):
        call("people/invite", name="Pat", email=f"{number}@example.com", role="member", home_id=home)
    with ThreadPoolExecutor(3) as pool:
        list(pool.map(accept, mailed_codes(r"/reset#(\w+)", since, len(homes))))


def accept(code):
    call("reset/set_password", visitors_browser, code=code, password="a-long-password")


def add_streets(count):
    """Adds streets of 200 homes end to end, and returns the homes."""
    homes = []
    for street in range(count):
        row = {"street": f"Street {street}", "numbers": "1-200", "spacing": 20}
        if homes:
            row["approach"] = {"from": homes[-1], "meters": 20, "direction": "south"}
        homes += call("homes/add_row", row=row)
    return homes


@contextlib.contextmanager
def running_server():
    """Starts the server and signs the admin in. It takes just 1% of a ring to pass a post on."""
    settings = {"ADMIN_EMAIL": ADMIN["email"], "ADMIN_PASSWORD": ADMIN["password"], "SMTP": "log"}
    with open("server.log", "w") as log:
        server = subprocess.Popen([os.environ["PROGRAM"]], env=os.environ | settings, stdout=log, stderr=log)
    try:
        wait_for_server()
        call("account/sign_in", **ADMIN)
        call("street_map/set_pace", change={"was": {"first_ring": 5, "percent": 30}, "now": {"first_ring": 5, "percent": 1}})
        yield server
    finally:
        server.kill()
        server.wait()
