#!/usr/bin/env python3
"""Runs the built server with the most members, the deepest teams and the longest messages, and on
earlier builds' data."""
import os
import re
import resource
import socket
import sys
import tarfile

sys.dont_write_bytecode = True
from harness import PORT, Client, fail_to_start, running, timed, token

MEMBERS = [f"m{i}" for i in range(1000)]
LONGEST_WORDS = " ".join(f"@t{i}" for i in range(680)).ljust(4000, "!")


def nest_teams(clients):
    """Makes a chain of 1,000 teams, in which t0 has every other, and each has one member."""
    for i in range(1000):
        clients[i].expect(f"team create t{i}", "ok")
        clients[i].expect(f"team add t{i} m{i}", "ok")
    for i in range(999):
        clients[i].expect(f"team add t{i} t{i + 1}", "ok")
    clients[0].expect("team create more", "error too_many")
    clients[999].expect("team add t999 t0", "error cycle")


def mention_everyone(clients):
    """Half of the office is in a private room, whose message mentions 680 overlapping teams."""
    author, insiders, outsiders = clients[0], clients[1:500], clients[500:]
    author.expect("create board private", "ok")
    for member in MEMBERS[1:500]:
        author.expect(f"invite board {member}", "ok")

    unreached = "unreached " + " ".join(f"t{i}" for i in range(680))
    author.expect(f"post board {LONGEST_WORDS}", f"ok 1 {unreached}")
    author.expect("edit 1 nobody", "ok")
    author.expect(f"edit 1 {LONGEST_WORDS}", f"ok {unreached}")
    for client in insiders:
        client.expect_live_line("highlight team:t0 new board 1 1 ", "")
        client.expect_live_line("quiet earlier edit board 1 1 ", "")
        client.expect_live_line("quiet team:t0 edit board 1 1 ", LONGEST_WORDS)
    for client in outsiders:
        client.expect("read 1", "error no_such_message")


def post_at_once(clients, writer_count):
    """Everyone is in one room, and gets each of the others' messages once and in order."""
    clients[0].expect("create lobby public", "ok")
    for client in clients:
        client.expect("join lobby", "ok")
    for client in clients[:writer_count]:
        client.send("post lobby hello")

    all_ids = list(range(2, 2 + writer_count))
    for client in clients:
        lines = [client.receive().split() for _ in all_ids]
        own = [int(line[1]) for line in lines if line[0] == "ok"]
        heard = [int(line[5]) for line in lines if line[:2] == ["quiet", "room"]]
        assert heard == [id for id in all_ids if id not in own]


def mute_all_but_one(clients):
    """A listing comes after any line that's due, so it shows that those who muted got none."""
    author, listener, muters = clients[0], clients[1], clients[2:]
    for client in muters:
        client.expect("mute lobby", "ok")
    author.expect("post lobby chatter", "ok 102")
    listener.expect_live_line("quiet room new lobby 102 102 ", "chatter")
    for client in muters:
        client.expect_rows("catchup 102")
    author.expect("edit 102 @t0", "ok")
    for client in clients[1:]:
        client.expect_live_line("highlight team:t0 edit lobby 102 102 ", "@t0")


def run_a_full_office():
    with running(MEMBERS):
        clients = [Client(member) for member in MEMBERS]
        timed(nest_teams, clients)
        timed(mention_everyone, clients)
        timed(post_at_once, clients, 100)
        timed(mute_all_but_one, clients)


def recover_and_shut_down():
    with running(MEMBERS) as server:
        reader = Client("m499")
        board = f"board 1 1 T m0 {LONGEST_WORDS}"
        reader.expect_rows("rooms", "room board private in", "room lobby public muted")
        reader.expect_rows(
            "mentions", "past 2 team:t0 lobby 102 102 T m0 @t0", f"past 1 team:t0 {board}"
        )
        greeting, mention = reader.rows("unread 4")
        assert re.fullmatch(r"thread 3 1 0 lobby 2 2 T m\d+ hello", greeting), greeting
        assert mention == f"thread 2 1 1 {board}", mention[:80]

        server.terminate()
        assert reader.receive() == "bye shutdown"
        assert server.wait(timeout=20) == 0


def fill_up():
    """On a server that may open 100 files, a newcomer is sent away and those inside carry on."""
    with running(MEMBERS, max_files=100):
        inside = []
        for member in MEMBERS[:100]:
            client = Client()
            client.send(f"login {token(member)}")
            reply = client.receive()
            if reply != f"ok {member}":
                break
            inside.append(client)
        assert reply == "bye full", reply

        inside[0].expect("post lobby @m1", "ok 103")
        inside[1].expect_live_line("highlight mention new lobby 103 103 ", "@m1")


def bring_everyone_back():
    """A whole office with the longest names is dropped, and the refusal has every one of them."""
    former = [member.ljust(32, "x") for member in MEMBERS]
    confirmation = ["--returning", ",".join(former)]
    with running(former):
        pass
    with running(["ann"]):
        pass
    with socket.create_server(("127.0.0.1", PORT)):
        fail_to_start(1, former, *confirmation)
    assert fail_to_start(2, former) >= {"--returning", *former}
    with running(former, *confirmation):
        pass
    with running(former):
        pass


def repeat_a_name():
    """The last pair of a whole office with the longest names repeats the first."""
    members = [member.ljust(32, "x") for member in MEMBERS[:999]]
    words = fail_to_start(2, members + members[:1])
    assert words >= {"pair", "1000", "repeats"} and not any(members[0] in word for word in words)


def start_twice_on_one_folder():
    with running(["ann", "bob", "cy"], "--data", "shared"):
        ann = Client("ann")
        fail_to_start(3, ["ann"], "--data", "shared", port=PORT + 1)
        ann.expect_rows("people", "person ann", "person bob", "person cy")


def unpack(name):
    """Returns the data folder."""
    with tarfile.open(os.path.join(os.path.dirname(__file__), f"{name}.tar.gz")) as archive:
        archive.extractall(name)
    return f"{name}/data"


def open_data_from_before_unread():
    """The last build without `unread` saved this, after Ann invited Bob to lobby and sent `post
    lobby Lunch?`, `post lobby Review this, @bob`, `reply 2 It is urgent` and `reply 1 Pizza`."""
    with running(["ann", "bob", "cy"], "--data", unpack("before-unread")):
        bob = Client("bob")
        bob.expect_rows("unread")
        bob.expect_rows("mentions", "past 1 mention lobby 2 2 T ann Review this, @bob")
        Client("ann").expect("reply 2 Hello", "ok 5")
        bob.expect_live_line("quiet participant new lobby 2 5 ", "Hello")
        bob.expect_rows("unread", "thread 1 1 0 lobby 2 2 T ann Review this, @bob")


def open_data_from_before_mute():
    """The last build without `mute` saved this, after Ann invited Bob and Cy to lobby and sent
    `post lobby Lunch?`."""
    members = ["ann", "bob", "cy"]
    with running(members, "--data", unpack("before-mute")):
        ann, bob, cy = map(Client, members)
        unread = "thread 1 1 0 lobby 1 1 T ann Lunch?"
        bob.expect_rows("rooms", "room lobby public in")
        bob.expect_rows("unread", unread)
        for _ in range(2):
            bob.expect("mute lobby", "ok")
        bob.expect_rows("rooms", "room lobby public muted")
        cy.expect_rows("rooms", "room lobby public in")
        cy.expect_rows("who lobby", "person ann", "person bob", "person cy")
        ann.expect("post lobby Cake", "ok 2")
        cy.expect_live_line("quiet room new lobby 2 2 ", "Cake")
        ann.expect("edit 2 Pie", "ok")
        cy.expect_live_line("quiet room edit lobby 2 2 ", "Pie")
        bob.expect_rows("unread", unread)
        bob.expect_rows(
            "threads lobby", "edited lobby 2 2 T ann Pie", "message lobby 1 1 T ann Lunch?"
        )


_, most_files = resource.getrlimit(resource.RLIMIT_NOFILE)
resource.setrlimit(resource.RLIMIT_NOFILE, (min(most_files, 8192), most_files))

# These go on from one another, in the default data folder.
run_a_full_office()
timed(recover_and_shut_down)
timed(fill_up)
timed(bring_everyone_back)
timed(repeat_a_name)

timed(start_twice_on_one_folder)
timed(open_data_from_before_unread)
timed(open_data_from_before_mute)
