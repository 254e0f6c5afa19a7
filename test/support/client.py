"""Starts the built server and talks to it. PROGRAM is its path, and PORT is a free port."""
import contextlib
import json
import os
import socket
import subprocess
from concurrent.futures import ThreadPoolExecutor

PORT = int(os.environ["PORT"])
TOKENS = {role: os.urandom(16).hex() for role in ("board", "mailer")}
COMMAND = [os.environ["PROGRAM"], "--listen", f"127.0.0.1:{PORT}"]
ENVIRONMENT = {**os.environ, "TOKENS": ",".join(f"{role}:{TOKENS[role]}" for role in TOKENS)}


@contextlib.contextmanager
def server(**settings):
    """Runs the server on ./data, and kills it at the end of the block."""
    process = subprocess.Popen(COMMAND, env={**ENVIRONMENT, **settings}, stdout=subprocess.PIPE)
    try:
        assert process.stdout.readline().startswith(b"listening"), "the server didn't start"
        yield process
    finally:
        process.kill()
        process.wait()


class Client:
    def __init__(self, role):
        self.stream = socket.create_connection(("127.0.0.1", PORT), timeout=120).makefile("rwb")
        self.expect("ok", "sign_in", token=TOKENS[role])

    def ask(self, op, **fields):
        self.stream.write(json.dumps({"op": op, **fields}).encode() + b"\n")
        self.stream.flush()
        return json.loads(self.stream.readline())

    def expect(self, kind, op, **fields):
        reply = self.ask(op, **fields)
        assert reply["reply"] == kind, reply
        return reply


def in_parallel(role, items, work, clients=16):
    """Calls work(client, item) for each item, over several connections."""
    def run(share):
        client = Client(role)
        return [work(client, item) for item in share]

    with ThreadPoolExecutor(clients) as pool:
        shares = pool.map(run, [items[i::clients] for i in range(clients)])
        return [result for share in shares for result in share]


def deliver_all(mailers=8):
    """Takes and confirms digests until none is due, and returns them."""
    def drain(mailer, _):
        digests = []
        while (reply := mailer.ask("next"))["reply"] != "nothing_due":
            assert reply["reply"] == "digest", reply
            mailer.expect("ok", "confirm", digest=reply["digest"])
            digests.append(reply)
        return digests

    return sum(in_parallel("mailer", range(mailers), drain, mailers), [])


def posting_ids(digest):
    return [item["posting"]["id"] for item in digest["items"]]
