#!/usr/bin/env python3
"""Has the built server clear 1,000,000 unread messages in parts, with little memory. Writing them
takes about five minutes, so the gate doesn't run this.

    stet build && PROGRAM=tmp/main PORT=9000 slow/million.py
"""
import contextlib
import os
import socket
import sys
import tempfile

sys.dont_write_bytecode = True
sys.path.append(os.path.join(os.path.dirname(__file__), "..", "test"))
from harness import Client, running, timed, write_at_once

AUTHORS = [f"w{i}" for i in range(40)]
MEMBERS = AUTHORS + ["bob"]


def unread(client, before=""):
    """Returns each row's NUMBER, COUNT and ROOM."""
    rows = [row.split() for row in client.rows(f"unread {before}")]
    return [(int(row[1]), int(row[2]), row[4]) for row in rows]


def all_unread(client, before):
    found = []
    while page := unread(client, before):
        found += page
        before = page[-1][0]
    return found


def expect_too_large(line):
    """The connection is reset, and nothing is cleared."""
    bob = Client("bob")
    earlier = unread(bob), unread(bob, 2)
    bob.send(line)
    with contextlib.suppress(ConnectionResetError):
        raise AssertionError((line, bob.receive()))
    bob = Client("bob")
    assert (unread(bob), unread(bob, 2)) == earlier


def write_many_threads(data):
    with running(MEMBERS, "--data", data):
        authors = [Client(member) for member in AUTHORS]
        for author, member in zip(authors, AUTHORS):
            author.expect(f"create {member} public", "ok")
            author.expect(f"invite {member} bob", "ok")
        write_at_once(authors, [f"post {member} hi" for member in AUTHORS], 1_000_000)


def clear_many_threads(data):
    with running(MEMBERS, "--data", data, memory="256M"):
        expect_too_large("seen all")
        bob = Client("bob")
        bob.expect("seen all 1", "ok")
        assert [row[0] for row in unread(bob, 3)] == [2]
        bob.expect("seen all 1000", "ok")
        assert unread(bob, 1001) == [] and len(unread(bob, 1002)) == 1

        earlier = all_unread(bob, 2200)
        staying = [row for row in earlier if row[2] != "w3" or row[0] > 2000]
        assert len(staying) < len(earlier)
        bob.expect("seen room w3 2000", "ok")
        assert all_unread(bob, 2200) == staying

        for number in range(10_000, 1_000_001, 10_000):
            bob.expect(f"seen all {number}", "ok")
        bob.expect_rows("unread")


def write_one_thread(data):
    with running(MEMBERS, "--data", data):
        bob = Client("bob")
        bob.expect("create lobby public", "ok")
        bob.expect("post lobby Log", "ok 1")
        bob.socket.shutdown(socket.SHUT_RDWR)
        authors = [Client(member) for member in AUTHORS]
        for author in authors:
            author.expect("unfollow 1", "ok")
        write_at_once(authors, ["reply 1 hi" for _ in AUTHORS], 1_000_000)


def clear_one_thread(data):
    with running(MEMBERS, "--data", data, memory="256M"):
        expect_too_large("unfollow 1")
        bob = Client("bob")
        bob.expect("seen 1 10000", "ok")
        assert unread(bob) == [(1_000_000, 990_000, "lobby")]

        # These are as large as the parts that README.md says will fit.
        for number in range(100_000, 1_000_000, 100_000):
            bob.expect(f"seen 1 {number}", "ok")
            assert unread(bob) == [(1_000_000, 1_000_000 - number, "lobby")]
        bob.expect("seen 1", "ok")
        bob.expect_rows("unread")


for write, clear in [(write_many_threads, clear_many_threads), (write_one_thread, clear_one_thread)]:
    with tempfile.TemporaryDirectory() as folder:
        timed(write, folder)
        timed(clear, folder)
