#!/usr/bin/env python3
"""Times the built server on a large board. Run it in an empty folder, with PROGRAM and PORT set.

usage: load.py [APPLICANTS [POSTINGS]]
"""
import contextlib
import itertools
import pathlib
import random
import sys
import time

sys.path.insert(0, str(pathlib.Path(__file__).parent.parent / "test" / "support"))
from client import Client, deliver_all, in_parallel, server

APPLICANTS = int(sys.argv[1]) if len(sys.argv) > 1 else 50_000
POSTINGS = int(sys.argv[2]) if len(sys.argv) > 2 else 50_000
VOCABULARY = [f"word{n}" for n in range(20_000)]
WEIGHTS = list(itertools.accumulate(1 / (n + 1) for n in range(len(VOCABULARY))))


@contextlib.contextmanager
def timed(what):
    start = time.monotonic()
    yield
    print(f"{what}: {time.monotonic() - start:.2f} s", flush=True)


def save(board, applicant, name, **search):
    board.expect("ok", "save_search", applicant=applicant, name=name, search=search)


def join(board, n):
    board.expect("ok", "subscribe", applicant=f"a{n}")
    save(board, f"a{n}", "trade", words=f"trade{n % 200}", min_pay=40_000)
    save(board, f"a{n}", "local", locations=[f"town{n % 500}"])
    save(board, f"a{n}", "rare", words="astronaut", min_pay=1)


def post(board, n):
    rng = random.Random(n)
    board.expect(
        "posted", "post", id=f"p{n}", employer=f"employer{rng.randrange(2_000)}",
        title=f"trade{rng.randrange(200)}", location=f"town{rng.randrange(500)}, UK",
        pay=rng.randrange(20_000, 80_000),
        description=" ".join(rng.choices(VOCABULARY, cum_weights=WEIGHTS, k=200)),
    )


with server() as process:
    with timed(f"{APPLICANTS} applicants, with three searches each"):
        in_parallel("board", range(APPLICANTS), join)
    with timed("finding that nobody has a match"):
        Client("mailer").expect("nothing_due", "next")
    with timed("one posting that wakes everybody"):
        Client("board").expect("posted", "post", id="x", employer="x", title="Astronaut", location="x", pay=1)
    Client("board").expect("ok", "set_pay", id="x")
    Client("mailer").expect("nothing_due", "next")
    with timed("one change of pay that wakes everybody"):
        Client("board").expect("ok", "set_pay", id="x", pay=2)

    board = Client("board")
    board.expect("ok", "subscribe", applicant="broad")
    for n in range(10):
        save(board, "broad", f"s{n}", words=" ".join(VOCABULARY[:n]))
    board.expect("ok", "unsubscribe", applicant="broad")

    with timed(f"{POSTINGS} postings of 200 words"):
        in_parallel("board", range(POSTINGS), post)
    with timed("everybody's digest"):
        assert len(deliver_all()) == APPLICANTS

    Client("board").expect("ok", "subscribe", applicant="broad")
    with timed("one digest for ten searches that match nearly everything"):
        Client("mailer").expect("digest", "next")
    status = pathlib.Path(f"/proc/{process.pid}/status").read_text()
    print(*[line for line in status.splitlines() if line.startswith("VmHWM")])

with timed("restarting"), server():
    Client("mailer").expect("nothing_due", "next")
