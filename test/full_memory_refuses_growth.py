#!/usr/bin/env python3
"""Tests what the built server refuses when its memory is full, and what makes room again."""
import pathlib
import sys

sys.path.insert(0, str(pathlib.Path(__file__).parent / "support"))
from client import Client, deliver_all, in_parallel, server
from filling import add_bakers, fill, many_searches, post_bakers, search_request


# A restart empties the caches, and searches mustn't take the room that those will need again.
def searches_leave_room_for_postings_and_gain_none_by_a_restart():
    settings = {"DATA": "room", "STET_MEMORY": "64M"}
    with server(**settings):
        add_bakers(5_000)
        accepted = fill(many_searches)
        post_bakers(range(10))
        assert len(deliver_all()) == 5_000
        post_bakers(range(10, 5_000))
        in_parallel("board", range(5_000), lambda board, n: board.expect("ok", "close", id=f"p{n}"))

    with server(**settings):
        assert fill(many_searches) == accepted


def only_growth_is_refused_until_room_is_made():
    def newcomers(n):
        yield {"op": "subscribe", "applicant": f"new{n}"}

    small = search_request("ann", "s", words="baker")
    large = search_request("ann", "s", words="baker", locations=[f"town {i}, uk" for i in range(10)])
    with server(DATA="growth", STET_MEMORY="64M"):
        board = Client("board")
        board.expect("ok", "subscribe", applicant="ann")
        board.expect("ok", **small)
        profile = board.expect("profile", "profile", applicant="ann")
        fill(many_searches)
        refused = fill(newcomers)
        assert board.ask("profile", applicant=f"new{refused}")["code"] == "no_applicant"

        board.expect("ok", "subscribe", applicant="ann")
        board.expect("ok", **small)
        assert board.ask(**large)["code"] == "unavailable"
        assert board.ask("profile", applicant="ann") == profile

        for j in range(10):
            board.expect("ok", "remove_search", applicant="other0", name=f"s{j}")
        board.expect("ok", **large)


searches_leave_room_for_postings_and_gain_none_by_a_restart()
only_growth_is_refused_until_room_is_made()
