#!/usr/bin/env python3
"""Tests on the built server that slow work for some applicants doesn't hold up the others."""
import json
import pathlib
import sys
import time

sys.path.insert(0, str(pathlib.Path(__file__).parent / "support"))
from board import join, post, save_search
from client import Client, deliver_all, in_parallel, posting_ids, server


def digests_that_are_asked_for_together_come_one_by_one():
    with server(DATA="together"):
        board, mailer = Client("board"), Client("mailer")
        join(board, "ann", words="baker")
        for n in range(90):
            join(board, f"broad{n // 10}", f"s{n % 10}")
        in_parallel("board", range(50_000), lambda b, n: post(b, f"p{n}", f"e{n}", f"Job {n}"))
        post(board, "baker", "Acme", "Baker")

        start = time.monotonic()
        mailer.stream.write(b'{"op":"next"}\n' * 10)
        mailer.stream.flush()
        waits = {}
        for _ in range(10):
            applicant = json.loads(mailer.stream.readline())["applicant"]
            waits[applicant] = time.monotonic() - start

        assert list(waits) == ["ann"] + [f"broad{n}" for n in range(9)]
        assert waits["ann"] < waits["broad8"] / 2, waits
        print(*[f"{wait:.2f}" for wait in waits.values()])


def expect_soon(postings_by_applicant):
    start = time.monotonic()
    digests = deliver_all()
    took = time.monotonic() - start
    print(f"{len(digests)} digests: {took:.2f} s")
    sent = {d["applicant"]: posting_ids(d) for d in digests}
    assert sent == postings_by_applicant
    assert took < 5 + len(digests) / 100


def searches_for_too_much_pay_hold_up_nobody():
    picky = [f"picky{n}" for n in range(5_000)]

    def replace_searches(**search):
        in_parallel("board", picky, lambda board, applicant: join(board, applicant, **search))

    with server(DATA="pay"):
        board = Client("board")
        join(board, "ann", words="baker")
        # These set the starting points, without being compared with each posting as it arrives.
        replace_searches(words="astronaut")
        join(board, "zed", words="baker")
        in_parallel("board", range(100_000), lambda b, n: post(b, f"p{n}", "Bolt", f"Job {n}", pay=30_000))
        post(board, "baker", "Acme", "Baker")

        replace_searches(min_pay=100_000)
        expect_soon({"ann": ["baker"], "zed": ["baker"]})
        for more in [{"min_pay": 30_001}, {"words": "job"}, {"locations": ["Leeds"]}]:
            replace_searches(**{"min_pay": 100_000, **more})
            expect_soon({})

        Client("board").expect("ok", "set_pay", id="p7", pay=100_000)
        expect_soon({applicant: ["p7"] for applicant in picky})


def broad_searches_dont_stop_other_applicants_digests():
    with server(DATA="broad", STET_MEMORY="64M"):
        board = Client("board")
        for applicant in ["ann", "bob"]:
            board.expect("ok", "subscribe", applicant=applicant)
        for n in range(10):
            save_search(board, "ann", str(n) * 128)
        save_search(board, "bob", words="t1")
        in_parallel("board", range(30_000), lambda b, n: post(b, f"p{n}", f"e{n}", f"t{n}", "Ely"))

        sizes = {digest["applicant"]: len(digest["items"]) for digest in deliver_all()}
        assert sizes == {"ann": 10, "bob": 1}


digests_that_are_asked_for_together_come_one_by_one()
searches_for_too_much_pay_hold_up_nobody()
broad_searches_dont_stop_other_applicants_digests()
