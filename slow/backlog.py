#!/usr/bin/env python3
"""Runs the built server with 100,000 unread messages, in one thread and in as many. Writing them
takes a minute or two, so the gate doesn't run this.

    stet build && PROGRAM=tmp/main PORT=9000 slow/backlog.py
"""
import os
import sys
import tempfile
import time

sys.dont_write_bytecode = True
sys.path.append(os.path.join(os.path.dirname(__file__), "..", "test"))
from office import MEMBERS, Client, running, timed, write_at_once

AUTHORS = MEMBERS[:10]
READERS = [name.ljust(32, "x") for name in "abcd"]


def expect_promptly(client, line, reply, first_row=""):
    """The aim is about a second. The limit leaves room for a slow or busy machine."""
    began = time.monotonic()
    client.expect(line, reply)
    seconds = time.monotonic() - began
    print(f"  {line[:20]}: {seconds:.2f} s", flush=True)
    assert seconds < 5, line
    if first_row:
        rows = [client.receive() for _ in range(int(reply.split()[1]))]
        assert rows[0].startswith(first_row), (line, rows[0][:80])


def write_a_backlog(data):
    """Each reader gets 100,000 messages: three of them in one thread, and the last in as many."""
    with running(AUTHORS + READERS, data):
        authors = [Client(member) for member in AUTHORS]
        authors[0].expect("create lobby public", "ok")
        authors[0].expect("post lobby Log", "ok 1")
        for author, member in zip(authors, AUTHORS):
            author.expect("unfollow 1", "ok")
            author.expect(f"create {member} public", "ok")
        write_at_once(authors, [f"reply 1 @{' @'.join(READERS[:3])}" for _ in AUTHORS], 100_000)
        write_at_once(authors, [f"post {member} @{READERS[3]}" for member in AUTHORS], 100_000)


def catch_up_on_the_backlog(data):
    with running(AUTHORS + READERS, data):
        readers = [Client(member) for member in READERS]
        deep, wide = readers[0], readers[3]
        for line in ["unread", "unread mentions"]:
            expect_promptly(deep, line, "ok 1", "thread 100000 100000 100000 lobby 1 1 ")
            expect_promptly(wide, line, "ok 50", "thread 100000 1 1 ")
        expect_promptly(deep, "catchup 1", "ok 50", "unread 1 highlight mention lobby 1 2 ")
        expect_promptly(deep, "catchup 1 99999", "ok 1", "unread 100000 ")
        expect_promptly(wide, "unread 2", "ok 1", "thread 1 1 1 ")
        for reader, line in zip(readers, ["seen 1", "unfollow 1", "seen room lobby", "seen all"]):
            expect_promptly(reader, line, "ok")
            expect_promptly(reader, "unread", "ok 0")


with tempfile.TemporaryDirectory() as folder:
    timed(write_a_backlog, folder)
    timed(catch_up_on_the_backlog, folder)
