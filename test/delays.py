#!/usr/bin/env python3
"""Tests on the built server that slow work for some applicants doesn't hold up the others."""
import json
import pathlib
import sys
import time

sys.path.insert(0, str(pathlib.Path(__file__).parent / "support"))
from client import Client, in_parallel, server


def join(board, applicant, name="s", **search):
    board.expect("ok", "subscribe", applicant=applicant)
    board.expect("ok", "save_search", applicant=applicant, name=name, search=search)


def post(board, id, employer, title, **more):
    board.expect("posted", "post", id=id, employer=employer, title=title, location="Leeds", **more)


def digests_that_are_asked_for_together_come_one_by_one():
    with server(DATA="together"):
        board, mailer = Client("board"), Client("mailer")
        join(board, "ann", words="baker")
        for n in range(90):
            join(board, f"broad{n // 10}", f"s{n % 10}")
        in_parallel("board", range(50_000), lambda b, n: post(b, f"p{n}", f"e{n}", f"Job {n}"))
        post(board, "baker", "Acme", "Baker")

        start = time.monotonic()
        mailer.stream.write(b'{"op":"next"}\n' * 10)
        mailer.stream.flush()
        waits = {}
        for _ in range(10):
            applicant = json.loads(mailer.stream.readline())["applicant"]
            waits[applicant] = time.monotonic() - start

        assert list(waits) == ["ann"] + [f"broad{n}" for n in range(9)]
        assert waits["ann"] < waits["broad8"] / 2, waits
        print(*[f"{wait:.2f}" for wait in waits.values()])


digests_that_are_asked_for_together_come_one_by_one()
