#!/usr/bin/env python3
"""Checks the size that the board is meant for. With 1,000 households among 3,000 homes, and 5,000
conversations, 300 open boards are served. A post, a press or a message takes under a second, and a
change to a path under two. README.md says how to run it."""
import functools
import os
import sys
import tempfile
import threading
import time
from concurrent.futures import ThreadPoolExecutor

os.environ["PROGRAM"] = os.path.abspath(sys.argv[1])
os.environ |= {"PORT": "8391", "URL": "http://127.0.0.1:8391"}
sys.path.append(os.path.join(os.path.dirname(os.path.abspath(__file__)), "..", "test"))
from built_server import add_households, add_streets, call, new_browser, running_server

MESSAGE = {"topic": "heads_up", "headline": "Ice", "details": "x" * 2000}


def one_long_street():
    return add_streets(5)


def a_grid():
    homes = add_streets(5)
    for number in range(len(homes) - 40):
        call("paths/add", **{"from": homes[number], "to": homes[number + 40], "meters": 30 + number % 41})
    return homes


def a_tower():
    """Every flat is as far as every other, so a post's first ring has them all."""
    return add_flats("Tower", 1000, meters=20)[1:]


def add_flats(street, count, meters):
    """Returns a lobby, and then the flats that lead off it."""
    [lobby] = call("homes/add_row", row={"street": street, "numbers": "Lobby", "spacing": 20})
    approach = {"from": lobby, "meters": meters, "direction": "south"}
    flats = ({"street": street, "numbers": str(number), "spacing": 20, "approach": approach} for number in range(count))
    return [lobby] + [call("homes/add_row", row=flat)[0] for flat in flats]


def add_empty_block():
    """Lists homes up to 3,000, and returns the ends of a path that would bring posts to them all."""
    listed = call("street_map/overview")["homes"]
    return {"from": listed[0]["id"], "to": add_flats("Block", 2999 - len(listed), meters=1)[0]}


def redraw(slowest, ends):
    changes = {"add": {"meters": 1}, "set_length": {"change": {"was": 1, "now": 2}}, "remove": {}}
    for export, arguments in changes.items():
        start = time.monotonic()
        call(f"paths/{export}", **ends, **arguments)
        slowest["paths"] = max(slowest.get("paths", 0), time.monotonic() - start)


@functools.cache
def resident(number):
    browser = new_browser()
    call("account/sign_in", browser, email=f"{number}@example.com", password="a-long-password")
    return browser


def timed(slowest, export, number, **arguments):
    browser, start = resident(number), time.monotonic()
    result = call(export, browser, **arguments)
    slowest[export] = max(slowest.get(export, 0), time.monotonic() - start)
    return result


def tell_everyone(slowest, homes, writer):
    post = timed(slowest, "posts/write", writer, message=MESSAGE)
    rings = call("street_map/rings_around", id=homes[writer])
    for ring in range(1, max(rings.values())):
        members = [number for number, home in enumerate(homes) if rings.get(home) == ring]
        for number in members[: (len(members) + 99) // 100]:
            timed(slowest, "posts/pass_on", number, id=post)
    assert sum(call("board/one", resident(writer), id=post)["standing"]["writer"]["rings"]) == 999
    return post


def answer_each(slowest, posts):
    """Has every third household answer each post, and returns the conversations with their writers."""
    return [
        (writer, timed(slowest, "conversations/answer", reader, post_id=post, text="é" * 1000))
        for writer, post in posts.items()
        for reader in range(0, 1000, 3)
        if reader != writer
    ]


def mute_each(slowest, conversations):
    for writer, conversation in conversations:
        timed(slowest, "conversations/set_muted", writer, id=conversation, is_muted=True)


def answer_back(slowest, conversations):
    for writer, conversation in conversations:
        timed(slowest, "conversations/set_muted", writer, id=conversation, is_muted=False)
        timed(slowest, "conversations/list", writer)
        timed(slowest, "conversations/mark_read", writer, id=conversation, shown=1)
        timed(slowest, "conversations/add", writer, id=conversation, text="é" * 1000)


def keep_board_open(slowest, closing, number):
    closing.wait(number / 500)
    while not closing.is_set():
        start = time.monotonic()
        assert len(timed(slowest, "board/list", number)["cards"]) == 15
        timed(slowest, "board/forecast", number)
        timed(slowest, "conversations/unread_count", number)
        closing.wait(start + 2 - time.monotonic())


def cpu_seconds(process):
    with open(f"/proc/{process.pid}/stat") as stat:
        return sum(map(int, stat.read().split()[13:15])) / os.sysconf("SC_CLK_TCK")


def check(draw_map):
    resident.cache_clear()
    with running_server() as server, ThreadPoolExecutor(300) as pool:
        homes, readers, slowest, closing = draw_map(), range(0, 900, 3), {}, threading.Event()
        add_households(homes)
        shortcut = add_empty_block()
        for number in readers:
            timed(slowest, "posts/write", number, message=MESSAGE)
        posts = {writer: tell_everyone(slowest, homes, writer) for writer in range(5, 1000, 67)}
        conversations = answer_each(slowest, posts)
        assert len(conversations) >= 5000
        mute_each(slowest, conversations[::2])

        start, cpu_at_start = time.monotonic(), cpu_seconds(server)
        boards = [pool.submit(keep_board_open, slowest, closing, number) for number in readers]
        try:
            while time.monotonic() < start + 20:
                time.sleep(4)
                tell_everyone(slowest, homes, 0)
                answer_back(slowest, conversations[::250])
                redraw(slowest, shortcut)
        finally:
            closing.set()
        cores = (cpu_seconds(server) - cpu_at_start) / (time.monotonic() - start)
        print(f"{draw_map.__name__}: {cores:.1f} cores,", {name: f"{it * 1000:.0f} ms" for name, it in slowest.items()})
        for board in boards:
            board.result()
        assert slowest.pop("paths") < 2 and max(slowest.values()) < 1


for draw_map in one_long_street, a_grid, a_tower:
    with tempfile.TemporaryDirectory() as folder:
        os.chdir(folder)
        check(draw_map)
