#!/usr/bin/env python3
"""Tests that digests go out whatever has filled the built server's memory."""
import pathlib
import sys

sys.path.insert(0, str(pathlib.Path(__file__).parent / "support"))
from filling import everyone_is_served_after, long_ids, long_postings, searches_that_grow, short_postings

for requests in [long_ids, searches_that_grow, short_postings, long_postings]:
    everyone_is_served_after(requests, bakers=5_000)
