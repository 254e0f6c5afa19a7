#!/usr/bin/env python3
"""Tries the built server on the largest requests, a kill, races and exit codes."""
import pathlib
import subprocess
import sys

sys.path.insert(0, str(pathlib.Path(__file__).parent / "support"))
from board import ALL_DIFFERENT_WORDS, LONG_WORD, MANY_WORDS, join, post, save_search
from client import COMMAND, ENVIRONMENT, Client, deliver_all, in_parallel, posting_ids, server

# Control characters take the most room in JSON.
ESCAPED = "\x01"


def largest_posting(n):
    descriptions = [ESCAPED * 10_000, LONG_WORD * 3_333, ALL_DIFFERENT_WORDS]
    return {
        "id": str(n).rjust(128, "p"),
        "employer": f"{n:02}" + MANY_WORDS * 66,
        "title": "a " + MANY_WORDS * 66,
        "location": "b," + MANY_WORDS * 66,
        "pay": 2**63 - 1,
        "description": descriptions[n % 3],
        "link": ESCAPED * 2_000,
    }


def largest_digest_outlasts_a_kill():
    applicant = "a" * 128
    search = {"words": "a " * 10, "locations": ["b".ljust(200)] * 10, "min_pay": 2**63 - 1}
    postings = [largest_posting(n) for n in range(11)]
    with server():
        board = Client("board")
        board.expect("ok", "subscribe", applicant=applicant)
        for n in range(10):
            save_search(board, applicant, str(n) * 128, **search)
        for posting in postings:
            post(board, **posting)
        digest = Client("mailer").expect("digest", "next")
        assert [item["posting"] for item in digest["items"]] == postings[:0:-1]

    with server():
        board, mailer = Client("board"), Client("mailer")
        assert mailer.ask("retry", digest=digest["digest"]) == digest
        mailer.expect("ok", "confirm", digest=digest["digest"])
        assert len(board.expect("profile", "profile", applicant=applicant)["searches"]) == 10
        [remembered] = board.expect("history", "history", applicant=applicant)["digests"]
        assert remembered["postings"] == [posting["id"] for posting in postings[:0:-1]]
        board.expect("ok", "unsubscribe", applicant=applicant)


def raising_the_largest_postings_wakes_everyone():
    applicants = [f"applicant-{n:03}" for n in range(300)]
    postings = [largest_posting(n) for n in range(3)]
    with server(DATA="raised"):
        in_parallel("board", applicants, lambda board, who: join(board, who, min_pay=1))
        board = Client("board")
        for posting in postings:
            post(board, **{**posting, "pay": 0})
        Client("mailer").expect("nothing_due", "next")
        for posting in postings:
            board.expect("ok", "set_pay", id=posting["id"], pay=posting["pay"])

    with server(DATA="raised"):
        digests = deliver_all()
        assert sorted(digest["applicant"] for digest in digests) == applicants
        assert all([item["posting"] for item in d["items"]] == postings[::-1] for d in digests)
        for posting in postings:
            post(Client("board"), **posting)


def most_apostrophes_and_pieces():
    pieces = [chr(0x100 + 2 * n) for n in range(66)]
    descriptions = ["a's " * 2_500, "a" + "'s" * 4_999, "a" + "\u00ad" * 4_998 + "'s", "'" * 10_000]
    with server(DATA="pieces"):
        board = Client("board")
        join(board, "ann", words="A’s", locations=[",".join(reversed(pieces))])
        for n, description in enumerate(descriptions):
            post(board, f"p{n}", f"e{n}", "Baker", "/".join(pieces), description=description)
        [digest] = deliver_all()
        assert posting_ids(digest) == ["p2", "p1", "p0"]


def racing_mailers_deliver_each_digest_once():
    applicants = [f"applicant-{n:03}" for n in range(300)]
    with server():
        in_parallel("board", applicants, lambda board, who: join(board, who, words="baker"))
        board = Client("board")
        for n in range(3):
            post(board, f"p{n}", "Acme", "Baker", "Ely")
        digests = deliver_all()
        assert sorted(digest["applicant"] for digest in digests) == applicants
        assert all(posting_ids(d) == ["p2"] for d in digests)


def exit_codes():
    def run(**settings):
        return subprocess.run(COMMAND, env={**ENVIRONMENT, **settings}, timeout=30).returncode

    assert run(TOKENS="admin:0123456789abcdef") == 2
    with server() as process:
        assert run() == 3, "a second server on the same data"
        idle = Client("board")
        process.terminate()
        assert process.wait(30) == 0
        assert idle.stream.read() == b""


largest_digest_outlasts_a_kill()
raising_the_largest_postings_wakes_everyone()
most_apostrophes_and_pieces()
racing_mailers_deliver_each_digest_once()
exit_codes()
