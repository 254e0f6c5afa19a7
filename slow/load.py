#!/usr/bin/env python3
"""Times the built server on a large board. Run it in an empty folder, with PROGRAM and PORT set.

usage: load.py [APPLICANTS [POSTINGS]]
"""
import pathlib
import random
import sys

sys.path.insert(0, str(pathlib.Path(__file__).parent.parent / "test" / "support"))
from board import VOCABULARY, join, post, random_description, save_search
from client import Client, deliver_all, in_parallel, server
from measuring import peak_megabytes, timed

APPLICANTS = int(sys.argv[1]) if len(sys.argv) > 1 else 50_000
POSTINGS = int(sys.argv[2]) if len(sys.argv) > 2 else 50_000


def add_applicant(board, n):
    join(board, f"a{n}", "trade", words=f"trade{n % 200}", min_pay=40_000)
    save_search(board, f"a{n}", "local", locations=[f"town{n % 500}"])
    save_search(board, f"a{n}", "rare", words="astronaut", min_pay=1)


def add_posting(board, n):
    rng = random.Random(n)
    post(
        board, id=f"p{n}", employer=f"employer{rng.randrange(2_000)}",
        title=f"trade{rng.randrange(200)}", location=f"town{rng.randrange(500)}, UK",
        pay=rng.randrange(20_000, 80_000),
        description=random_description(rng, 200),
    )


with server() as process:
    with timed(f"{APPLICANTS} applicants, with three searches each"):
        in_parallel("board", range(APPLICANTS), add_applicant)
    with timed("finding that nobody has a match"):
        Client("mailer").expect("nothing_due", "next")
    with timed("one posting that wakes everybody"):
        post(Client("board"), "x", "x", "Astronaut", "x", pay=1)
    Client("board").expect("ok", "set_pay", id="x")
    Client("mailer").expect("nothing_due", "next")
    with timed("one change of pay that wakes everybody"):
        Client("board").expect("ok", "set_pay", id="x", pay=2)

    board = Client("board")
    board.expect("ok", "subscribe", applicant="broad")
    for n in range(10):
        save_search(board, "broad", f"s{n}", words=" ".join(VOCABULARY[:n]))
    board.expect("ok", "unsubscribe", applicant="broad")

    with timed(f"{POSTINGS} postings of 200 words"):
        in_parallel("board", range(POSTINGS), add_posting)
    with timed("everybody's digest"):
        assert len(deliver_all()) == APPLICANTS

    Client("board").expect("ok", "subscribe", applicant="broad")
    with timed("one digest for ten searches that match nearly everything"):
        Client("mailer").expect("digest", "next")
    print(f"peak memory: {peak_megabytes(process)} MB")

with timed("restarting"), server():
    Client("mailer").expect("nothing_due", "next")
