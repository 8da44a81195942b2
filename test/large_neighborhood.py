#!/usr/bin/env python3
"""Runs the built server with 2,000 households and over 100 posts, and times its slowest queries."""
import os
import time
import urllib.error

from built_server import add_households, add_streets, call, mailed_codes, new_browser, running_server


def timed(export, **arguments):
    start = time.monotonic()
    result = call(export, **arguments)
    seconds = time.monotonic() - start
    print(f"{export}: {seconds * 1000:.0f} ms")
    assert seconds < 5
    return result


class Person:
    """Someone who has joined, in a browser of their own."""

    def __init__(self, name):
        self.browser, self.home = new_browser(), None
        account = {"name": name, "email": f"{name}@example.com", "password": "a-long-password"}
        since = os.path.getsize("server.log")
        try:
            call("account/join", self.browser, code=None, **account)
        except urllib.error.HTTPError:
            pass  # It asks for the code.
        [code] = mailed_codes(r"mail: +(\w+-\w+-\w+)\n", since)
        call("account/join", self.browser, code=code, **account)
        self.id = next(it["id"] for it in call("people/list") if it["email"] == account["email"])

    def move_to(self, home):
        self.home = call("residents/set_home", id=self.id, change={"was": self.home, "now": home})


def post_from_each(writer, homes):
    """Moves the writer from home to home, so that each post has walks of its own."""
    message, posts = {"topic": "heads_up", "headline": "Ice", "details": "x" * 2000}, []
    for home in homes:
        writer.move_to(home)
        posts.append(call("posts/write", writer.browser, message=message))
    return posts


def pressing_homes():
    """The positions of enough homes in each ring, at 1%, to take the first home's post to the last."""
    first, size = 1, 5
    while first + size < 2000:
        yield from range(first, first + (size + 99) // 100)
        first, size = first + size, size + 5


with running_server():
    reader, writer, wanderer = Person("reader"), Person("writer"), Person("wanderer")
    passers = {position: Person(f"passer{position}") for position in pressing_homes()}
    homes = add_streets(10)
    add_households(homes)
    post_from_each(wanderer, homes[10::20])
    posts = post_from_each(writer, homes[:1] + homes[1010:1011] * 15)

    # A home in the middle of a street has three neighbors on each side in its first ring.
    cards = timed("board/list", browser=writer.browser)["cards"]
    assert [card["standing"]["writer"]["rings"] for card in cards] == [[6]] * 15
    assert sum(timed("board/forecast", browser=writer.browser)) == 1999
    assert len(timed("street_map/overview")["homes"]) == 2000
    assert len(timed("people/list")) == 2004 + len(passers)

    # Readers have their distances, even for a post that has come a long way.
    reader.move_to(homes[1011])
    cards = timed("board/list", browser=reader.browser)["cards"]
    assert [card["standing"]["reader"]["distance"] for card in cards] == [{"over": 0, "up_to": 100}] * 15
    for position, passer in passers.items():
        passer.move_to(homes[position])
        call("posts/pass_on", passer.browser, id=posts[0])
    reader.move_to(homes[-1])
    [card] = timed("board/list", browser=reader.browser)["cards"]
    assert card["standing"]["reader"]["distance"]["over"] == 5000

    # A new path brings the fifteen posts at once, and they keep their places when it's corrected.
    ends = {"from": homes[1010], "to": homes[-1]}
    timed("paths/add", **ends, meters=1)
    timed("paths/set_length", **ends, change={"was": 1, "now": 2})
    assert [card["id"] for card in timed("board/list", browser=reader.browser)["cards"]] == posts[:0:-1]

    # The longest conversation that there can be.
    text = "🐈" * 1000
    conversation = timed("conversations/answer", browser=reader.browser, post_id=posts[0], text=text)
    for person in [writer, reader] * 99 + [writer]:
        call("conversations/add", person.browser, id=conversation, text=text)
    thread = timed("conversations/one", browser=reader.browser, id=conversation)
    assert [message["text"] for message in thread["messages"]] == [text] * 200
    assert timed("conversations/unread_count", browser=writer.browser) == 1
    for is_muted, count in (True, 0), (False, 1):
        timed("conversations/set_muted", browser=writer.browser, id=conversation, is_muted=is_muted)
        assert timed("conversations/unread_count", browser=writer.browser) == count
    timed("posts/take_down", browser=writer.browser, id=posts[0])
    assert timed("conversations/list", browser=reader.browser) == []
