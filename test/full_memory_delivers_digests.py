#!/usr/bin/env python3
"""Tests that digests go out, whatever has filled the built server's memory."""
import pathlib
import sys

sys.path.insert(0, str(pathlib.Path(__file__).parent / "support"))
from client import deliver_all, server
from filling import add_bakers, fill, post_bakers
from filling import long_ids, long_postings, many_searches, searches_that_grow, short_postings


def everyone_is_served_after(requests, bakers):
    with server(DATA=requests.__name__, STET_MEMORY="64M"):
        applicants = add_bakers(bakers)
        post_bakers(range(12))
        fill(requests)
        digests = deliver_all()
        assert sorted(digest["applicant"] for digest in digests) == applicants
        assert all(len(digest["items"]) == 10 for digest in digests)


everyone_is_served_after(many_searches, bakers=20_000)
for requests in [long_ids, searches_that_grow, short_postings, long_postings]:
    everyone_is_served_after(requests, bakers=5_000)
