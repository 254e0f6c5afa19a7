#!/usr/bin/env python3
"""Serves 20,000 applicants day after day with full memory. Run it in an empty folder, with PORT set.

usage: days.py [DAYS]

A script can't move the server's clock, so this builds a copy whose days last a second.
"""
import os
import pathlib
import shutil
import subprocess
import sys
import time

PROJECT = pathlib.Path(__file__).resolve().parent.parent
DAYS = int(sys.argv[1]) if len(sys.argv) > 1 else 30
APPLICANTS = 20_000

shutil.copytree(PROJECT / "src", "short_days/src")
shutil.copy(PROJECT / "package.stet", "short_days")
for source in pathlib.Path("short_days/src").glob("*.stet"):
    source.write_text(source.read_text().replace("86_400_000", "1_000"))
subprocess.run(["stet", "build"], cwd="short_days", check=True)

os.environ["PROGRAM"] = "short_days/tmp/main"
sys.path.insert(0, str(PROJECT / "test" / "support"))
from client import deliver_all, server
from filling import add_bakers, fill, long_postings, many_searches, post_bakers

with server(STET_MEMORY="64M"):
    applicants = add_bakers(APPLICANTS)
    post_bakers(range(10 * DAYS + 2))
    fill(many_searches)
    fill(long_postings)

    sizes = {applicant: [] for applicant in applicants}
    while digests := deliver_all(mailers=16):
        for digest in sorted(digests, key=lambda digest: digest["digest"]):
            sizes[digest["applicant"]].append(len(digest["items"]))
        time.sleep(1)
    assert all(got == [10] * DAYS + [2] for got in sizes.values())
