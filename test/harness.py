"""Starts the built server and talks to it, for office.py and the scripts in slow/."""
import contextlib
import os
import re
import resource
import socket
import subprocess
import time

PORT = int(os.environ["PORT"])


def token(member):
    return f"the-secret-token-of-{member}"


@contextlib.contextmanager
def _launched(members, options, port=PORT, memory=None, max_files=None, stderr=None):
    env = {**os.environ, "TOKENS": ",".join(f"{member}:{token(member)}" for member in members)}
    if memory:
        env["STET_MEMORY"] = memory

    def limit_files():
        if max_files:
            resource.setrlimit(resource.RLIMIT_NOFILE, (max_files, max_files))

    server = subprocess.Popen(
        [os.environ["PROGRAM"], "--listen", f"127.0.0.1:{port}", *options],
        env=env,
        stdout=subprocess.PIPE,
        stderr=stderr,
        text=True,
        preexec_fn=limit_files,
    )
    try:
        yield server
    finally:
        server.kill()
        server.wait()


@contextlib.contextmanager
def running(members, *options, **settings):
    """Waits until the server listens, and kills it at the end of the block."""
    with _launched(members, options, **settings) as server:
        assert server.stdout.readline().startswith("listening on")
        yield server


def fail_to_start(code, members, *options, **settings):
    """Expects the server to exit with this code before it listens. Returns the words of its log."""
    with _launched(members, options, stderr=subprocess.PIPE, **settings) as server:
        output, log = server.communicate(timeout=60)
    assert (server.returncode, output) == (code, ""), log[:200]
    return set(re.findall(r"[\w-]+", log))


class Client:
    def __init__(self, member=None):
        self.socket = socket.create_connection(("127.0.0.1", PORT), timeout=60)
        self.lines = self.socket.makefile(encoding="utf-8")
        if member:
            self.expect(f"login {token(member)}", f"ok {member}")

    def send(self, line):
        self.socket.sendall(f"{line}\n".encode())

    def receive(self):
        return self.lines.readline().rstrip("\n")

    def expect(self, line, reply):
        self.send(line)
        received = self.receive()
        assert received == reply, (line[:80], received[:80])

    def expect_live_line(self, start, words):
        received = self.receive()
        assert received.startswith(start) and received.endswith(words), received[:80]

    def rows(self, line):
        """Returns a listing's rows, with T in place of each time."""
        self.send(line)
        reply = self.receive()
        assert re.fullmatch(r"ok \d+", reply), (line, reply[:80])
        return [re.sub(r"[\d-]+T[\d:.]+Z", "T", self.receive()) for _ in range(int(reply[3:]))]

    def expect_rows(self, line, *expected):
        rows = self.rows(line)
        assert rows == list(expected), (line, [row[:80] for row in rows])


def write_at_once(authors, lines, count):
    """The authors write at once, so that their messages share syncs of the disk."""
    for _ in range(count // 100 // len(authors)):
        for author, line in zip(authors, lines):
            author.send("\n".join([line] * 100))
        assert all(author.receive().startswith("ok ") for author in authors for _ in range(100))


def timed(step, *arguments):
    began = time.monotonic()
    step(*arguments)
    print(f"{step.__name__}: {time.monotonic() - began:.1f} s", flush=True)
