#!/usr/bin/env python3
"""Runs the built server with 100,000 unread messages, in one thread and in as many. Writing them
takes a minute or two, so the gate doesn't run this.

    stet build && PROGRAM=tmp/main PORT=9000 slow/backlog.py
"""
import contextlib
import os
import sys
import tempfile
import time

sys.dont_write_bytecode = True
sys.path.append(os.path.join(os.path.dirname(__file__), "..", "test"))
from harness import Client, running, timed, write_at_once

AUTHORS = [f"m{i}" for i in range(10)]
READERS = [name.ljust(32, "x") for name in "abcd"]


@contextlib.contextmanager
def promptly(line):
    """The aim is about a second. The limit leaves room for a slow or busy machine."""
    began = time.monotonic()
    yield
    seconds = time.monotonic() - began
    print(f"  {line[:20]}: {seconds:.2f} s", flush=True)
    assert seconds < 5, line


def write_a_backlog(data):
    """Each reader gets 100,000 messages: three of them in one thread, and the last in as many."""
    with running(AUTHORS + READERS, "--data", data):
        authors = [Client(member) for member in AUTHORS]
        authors[0].expect("create lobby public", "ok")
        authors[0].expect("post lobby Log", "ok 1")
        for author, member in zip(authors, AUTHORS):
            author.expect("unfollow 1", "ok")
            author.expect(f"create {member} public", "ok")
        write_at_once(authors, [f"reply 1 @{' @'.join(READERS[:3])}" for _ in AUTHORS], 100_000)
        write_at_once(authors, [f"post {member} @{READERS[3]}" for member in AUTHORS], 100_000)


def catch_up_on_the_backlog(data):
    with running(AUTHORS + READERS, "--data", data):
        readers = [Client(member) for member in READERS]
        deep, wide = readers[0], readers[3]
        for reader, line, count, start in [
            (deep, "unread", 1, "thread 100000 100000 100000 lobby 1 1 "),
            (deep, "unread mentions", 1, "thread 100000 100000 100000 lobby 1 1 "),
            (deep, "catchup 1", 50, "unread 1 highlight mention lobby 1 2 "),
            (deep, "catchup 1 99999", 1, "unread 100000 "),
            (wide, "unread", 50, "thread 100000 1 1 "),
            (wide, "unread mentions", 50, "thread 100000 1 1 "),
            (wide, "unread 2", 1, "thread 1 1 1 "),
        ]:
            with promptly(line):
                rows = reader.rows(line)
            assert len(rows) == count and rows[0].startswith(start), (line, rows[:1])
        for reader, line in zip(readers, ["seen 1", "unfollow 1", "seen room lobby", "seen all"]):
            with promptly(line):
                reader.expect(line, "ok")
            with promptly("unread"):
                reader.expect_rows("unread")


with tempfile.TemporaryDirectory() as folder:
    timed(write_a_backlog, folder)
    timed(catch_up_on_the_backlog, folder)
