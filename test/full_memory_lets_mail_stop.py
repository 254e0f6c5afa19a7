#!/usr/bin/env python3
"""Tests that confirming, unsubscribing, removing and closing work when memory is full."""
import pathlib
import sys
import uuid

sys.path.insert(0, str(pathlib.Path(__file__).parent / "support"))
from board import ALL_DIFFERENT_WORDS, join, post
from client import Client, in_parallel, server
from filling import add_bakers, fill, post_bakers, search_request


def unwanted_mail_can_be_stopped_when_memory_is_full():
    job = {"employer": "Acme", "title": "Baker", "location": "Ely"}
    with server(DATA="full", STET_MEMORY="64M"):
        board, mailer = Client("board"), Client("mailer")
        join(board, "ann")
        post(board, id="first", **job)
        digest = mailer.expect("digest", "next")["digest"]

        for n in range(10_000):
            reply = board.ask("post", id=f"p{n}", description=ALL_DIFFERENT_WORDS, **job)
            if reply["reply"] != "posted":
                break
        assert reply.get("code") == "unavailable", reply

        mailer.expect("ok", "confirm", digest=digest)
        board.expect("ok", "unsubscribe", applicant="ann")
        board.expect("ok", "remove_search", applicant="ann", name="s")
        board.expect("ok", "close", id="first")


def mail_can_be_confirmed_and_stopped_after_a_restart():
    def newcomers(n):
        applicant = str(uuid.uuid4())
        yield {"op": "subscribe", "applicant": applicant}
        for j in range(3):
            yield search_request(applicant, f"s{j}", locations=[f"town {n} {j} {i}" for i in range(5)])

    def confirm(mailer, digest):
        mailer.expect("ok", "confirm", digest=digest["digest"])

    def leave(board, digest):
        board.expect("ok", "unsubscribe", applicant=digest["applicant"])
        board.expect("ok", "remove_search", applicant=digest["applicant"], name="s")

    settings = {"DATA": "restarts", "STET_MEMORY": "64M"}
    with server(**settings):
        applicants = add_bakers(10_000)
        post_bakers(range(10))
        held = in_parallel("mailer", applicants, lambda mailer, _: mailer.expect("digest", "next"))
        fill(newcomers, refusals=20)

    for n in range(5):
        share = held[n::5]
        with server(**settings):
            in_parallel("mailer", share, confirm)
            for digest in held[n + 1:5]:
                assert Client("mailer").ask("retry", digest=digest["digest"]) == digest
            in_parallel("board", share[:200], leave)
            Client("board").expect("ok", "close", id=f"p{n}")


unwanted_mail_can_be_stopped_when_memory_is_full()
mail_can_be_confirmed_and_stopped_after_a_restart()
