#!/usr/bin/env python3
"""Times an upgrade of a large board, kills it partway, and tries one with memory full.

usage: upgrade.py OLD [APPLICANTS [POSTINGS]]

OLD is the program that bfb6fad builds. Run this in an empty folder, with PROGRAM and PORT set.
"""
import collections
import contextlib
import itertools
import pathlib
import random
import subprocess
import sys
import time

sys.path.insert(0, str(pathlib.Path(__file__).parent.parent / "test" / "support"))
from board import join, post, random_description
from client import COMMAND, ENVIRONMENT, Client, deliver_all, in_parallel, server
from measuring import peak_megabytes

OLD, NEW = sys.argv[1], COMMAND[0]
APPLICANTS = int(sys.argv[2]) if len(sys.argv) > 2 else 10_000
POSTINGS = int(sys.argv[3]) if len(sys.argv) > 3 else 199_000


@contextlib.contextmanager
def started(program, what, **settings):
    COMMAND[0] = program
    start = time.monotonic()
    with server(**settings) as process:
        print(f"{what}: {time.monotonic() - start:.2f} s, {peak_megabytes(process)} MB", flush=True)
        yield


def add_applicant(board, n):
    join(board, f"a{n}", words=f"trade{n % 200}", locations=[f"New Town{n % 7}"])


# The upgrade has to change each of these listings.
def posting(n, word_count=50):
    rng = random.Random(n)
    return {
        "id": f"p{n}", "employer": f"Firm{rng.randrange(2_000)}™", "title": f"trade{n % 200}™",
        "location": f"New Town{n % 7}, UK (Hybrid)",
        "description": random_description(rng, word_count),
    }


def large_board():
    with started(OLD, "the old build, with no data"):
        in_parallel("board", range(APPLICANTS), add_applicant)
        in_parallel("board", range(POSTINGS), lambda b, n: post(b, **posting(n)))
        Client("mailer").expect("nothing_due", "next")
    start = time.monotonic()
    with started(OLD, "the old build, again"):
        usual = time.monotonic() - start

    with subprocess.Popen([NEW, *COMMAND[1:]], env=ENVIRONMENT, stdout=subprocess.PIPE) as process:
        time.sleep(2 * usual)
        process.kill()
        assert process.stdout.read() == b"", "the upgrade was over before the kill"

    with started(NEW, "the first start, after a kill"):
        pass
    with started(NEW, "a later start"):
        digests = deliver_all()
    assert len(digests) == APPLICANTS
    for digest in digests:
        employers = collections.Counter(item["posting"]["employer"] for item in digest["items"])
        assert max(employers.values()) <= 2


def full_memory():
    small = {"DATA": "full", "STET_MEMORY": "64M"}
    with started(OLD, "the old build, with little memory", **small):
        board = Client("board")
        add_applicant(board, 0)
        for n in itertools.count():
            reply = board.ask("post", **posting(n, word_count=1_000))
            if reply["reply"] != "posted":
                break
        assert reply["code"] == "unavailable", reply

    # Every listing grows, so there isn't room.
    refused = subprocess.run([NEW, *COMMAND[1:]], env={**ENVIRONMENT, **small}, capture_output=True, timeout=120)
    assert refused.returncode == 1 and b"raise STET_MEMORY" in refused.stderr and not refused.stdout

    with started(NEW, f"the first start on its {n} postings, with more", DATA="full", STET_MEMORY="96M"):
        pass
    with started(NEW, "a later start, with little memory again", **small):
        Client("board").expect("ok", "close", id="p0")
        Client("board").expect("ok", "unsubscribe", applicant="a0")


full_memory()
large_board()
