#!/usr/bin/env python3
"""Tests that the built server goes on delivering digests when its memory is full."""
import pathlib
import sys
import uuid

sys.path.insert(0, str(pathlib.Path(__file__).parent / "support"))
from client import Client, deliver_all, in_parallel, server
from filling import add_bakers, everyone_is_served_after, fill, many_searches, post_bakers, save


# A restart empties the caches, and searches mustn't take the room that those will need again.
def searches_leave_room_for_postings_and_gain_none_by_a_restart():
    settings = {"DATA": "room", "STET_MEMORY": "64M"}
    with server(**settings):
        add_bakers(5_000)
        accepted = fill(many_searches)
        post_bakers(range(10))
        assert len(deliver_all()) == 5_000
        post_bakers(range(10, 5_000))
        in_parallel("board", range(5_000), lambda board, n: board.expect("ok", "close", id=f"p{n}"))

    with server(**settings):
        assert fill(many_searches) == accepted


def only_growth_is_refused_until_room_is_made():
    def newcomers(n):
        yield {"op": "subscribe", "applicant": f"new{n}"}

    small = save("ann", "s", words="baker")
    large = save("ann", "s", words="baker", locations=[f"town {i}, uk" for i in range(10)])
    with server(DATA="growth", STET_MEMORY="64M"):
        board = Client("board")
        board.expect("ok", "subscribe", applicant="ann")
        board.expect("ok", **small)
        profile = board.expect("profile", "profile", applicant="ann")
        fill(many_searches)
        refused = fill(newcomers)
        assert board.ask("profile", applicant=f"new{refused}")["code"] == "no_applicant"

        board.expect("ok", "subscribe", applicant="ann")
        board.expect("ok", **small)
        assert board.ask(**large)["code"] == "unavailable"
        assert board.ask("profile", applicant="ann") == profile

        for j in range(10):
            board.expect("ok", "remove_search", applicant="other0", name=f"s{j}")
        board.expect("ok", **large)


def mail_can_be_confirmed_and_stopped_after_a_restart():
    def newcomers(n):
        applicant = str(uuid.uuid4())
        yield {"op": "subscribe", "applicant": applicant}
        for j in range(3):
            yield save(applicant, f"s{j}", locations=[f"town {n} {j} {i}" for i in range(5)])

    def confirm(mailer, digest):
        mailer.expect("ok", "confirm", digest=digest["digest"])

    def leave(board, digest):
        board.expect("ok", "unsubscribe", applicant=digest["applicant"])
        board.expect("ok", "remove_search", applicant=digest["applicant"], name="s")

    settings = {"DATA": "restarts", "STET_MEMORY": "64M"}
    with server(**settings):
        applicants = add_bakers(10_000)
        post_bakers(range(10))
        held = in_parallel("mailer", applicants, lambda mailer, _: mailer.expect("digest", "next"))
        fill(newcomers, refusals=20)

    for n in range(5):
        share = held[n::5]
        with server(**settings):
            in_parallel("mailer", share, confirm)
            for digest in held[n + 1:5]:
                assert Client("mailer").ask("retry", digest=digest["digest"]) == digest
            in_parallel("board", share[:200], leave)
            Client("board").expect("ok", "close", id=f"p{n}")


everyone_is_served_after(many_searches, bakers=20_000)
searches_leave_room_for_postings_and_gain_none_by_a_restart()
only_growth_is_refused_until_room_is_made()
mail_can_be_confirmed_and_stopped_after_a_restart()
