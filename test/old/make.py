"""Makes the data folders beside this file, by running earlier builds of the server.

usage: PORT=7400 python3 make.py BUILDS [NAME...]

BUILDS is a folder that has each build as COMMIT/tmp/main. The tests only read what this saved.
"""
import contextlib
import json
import os
import pathlib
import shutil
import sys
import tempfile

HERE = pathlib.Path(__file__).resolve().parent
os.environ["PROGRAM"] = ""
sys.path.insert(0, str(HERE.parent / "support"))
import client
from board import join, post


@contextlib.contextmanager
def build(commit):
    client.COMMAND[0] = f"{sys.argv[1]}/{commit}/tmp/main"
    with client.server(DATA=data) as process:
        yield client.Client("board"), client.Client("mailer")
        process.terminate()
        assert process.wait() == 0


def hand_out(mailer):
    """Takes a digest, and saves the reply as it came, for a test to compare with."""
    mailer.stream.write(b'{"op":"next"}\n')
    mailer.stream.flush()
    reply = mailer.stream.readline()
    pathlib.Path(data, "handout.json").write_bytes(reply)
    return json.loads(reply)["digest"]


def bolt():
    with build("bfb6fad") as (board, _):
        join(board, "ann")
        post(board, "p1", "Bolt™", "Baker")
        post(board, "p2", "Bolt™", "Cook")


# The second build's digest has all four of the employer's postings. It's held, and p5 waits.
def held_four():
    with build("bfb6fad") as (board, _):
        join(board, "ann")
        post(board, "p1", "McDonald´s", "Baker")
        post(board, "p2", "McDonald´s", "Cook")
    with build("bc2c433") as (board, mailer):
        post(board, "p3", "McDonald´s", "Driver")
        post(board, "p4", "McDonald´s", "Porter")
        hand_out(mailer)
        post(board, "p5", "McDonald´s", "Waiter")


# Ann has been given p1. Bob's search missed it, and he's been set aside.
def java():
    with build("bfb6fad") as (board, mailer):
        post(board, "p0", "Acme", "Java™ Tester")
        join(board, "ann", words="developer")
        join(board, "bob", words="java")
        post(board, "p1", "Bolt™", "Java™ Developer")
        post(board, "p2", "Cogs", "Java™ Architect")
        board.expect("ok", "close", id="p2")
        mailer.expect("ok", "confirm", digest=hand_out(mailer))
        mailer.expect("nothing_due", "next")


# That build read ™ as "tm", so p1 and p4 are one vacancy. Today they're from two employers.
def split_vacancy():
    with build("bfb6fad") as (board, _):
        join(board, "ann")
        post(board, "p1", "Bolt (TM)", "Baker")
        post(board, "p2", "Bolt ™", "Cook")
        post(board, "p3", "Bolt ™", "Driver")
        post(board, "p4", "Bolt ™", "Baker")


def remote():
    with build("bc2c433") as (board, mailer):
        post(board, "p0", "Acme", "Baker", "Remote (US)")
        join(board, "ann", locations=["Remote"])
        post(board, "p1", "Bolt", "Baker", "Remote (UK)")
        post(board, "p2", "Cogs", "Baker", "Remote (EU)")
        board.expect("ok", "close", id="p2")
        mailer.expect("nothing_due", "next")


# Zoe, her search and her postings each come after more rows than one batch takes.
def crowd():
    with build("bc2c433") as (board, mailer):
        for n in range(101):
            join(board, f"a{n}", locations=["Las Vegas"])
            post(board, f"p{n}", "Acme", "Baker", "San Diego")
        join(board, "zoe", locations=["New York"])
        mailer.expect("nothing_due", "next")
        post(board, "fitted", "Acme", "Baker", "New York, NY")
        post(board, "gained", "Bolt", "Baker", "New York (Hybrid)")


def childrens():
    with build("bc2c433") as (board, mailer):
        join(board, "bob", words="children's nurse")
        post(board, "p1", "Acme", "Children's Nurse")
        hand_out(mailer)
        post(board, "p2", "Bolt", "Children's Nurse")
        post(board, "p3", "Cogs", "Childrens Nurse")


# That build gave p3 a vacancy of its own.
def sainsburys():
    with build("bfb6fad") as (board, mailer):
        join(board, "ann")
        post(board, "p1", "Sainsbury's", "Baker")
        post(board, "p2", "Sainsbury's", "Cook")
        mailer.expect("ok", "confirm", digest=hand_out(mailer))
        for id in ["p1", "p2"]:
            board.expect("ok", "close", id=id)
        post(board, "p3", "Sainsburys", "Baker")


# The same, after the last build's own upgrade, which left them apart.
def sainsburys_upgraded():
    sainsburys()
    with build("77b31a7"):
        pass


# Ann's digest is held, and that build's digests kept no pay. Bob has been set aside.
def underpaid():
    with build("bd8c95d") as (board, mailer):
        join(board, "ann")
        join(board, "bob", min_pay=30_000)
        post(board, "p1", "Acme", "Baker", pay=3_200)
        hand_out(mailer)
        mailer.expect("nothing_due", "next")


# That build read "V.I" as two numbers. Ann's digest is held, and the merged names haven't posted.
def vip():
    with build("ce7f37c") as (board, mailer):
        join(board, "ann")
        post(board, "p1", "Acme", "V.I.P. Host")
        hand_out(mailer)
        post(board, "p2", "Acme", "VIP Host")
        board.expect("ok", "merge_employers", employer="V.I.P. Cars", other="Bolt")


# That build saved a merged name only by its spelling, which may not show whether it had initials.
def merged_initials():
    names = [
        "V.I.P. Services", "Taxi V.I.P.", "C.I.I. Insurance", "Phase I/II Trials", "X.I.T. II/III Ltd",
    ]
    pairs = [("H.I.V. Care", "Cogs"), ("HIV Care", "Dyne"), ("B.V.I. Ventures", "Echo")]
    with build("ce7f37c") as (board, _):
        join(board, "ann")
        for name, other in pairs + [(name, f"Partner {n}") for n, name in enumerate(names)]:
            board.expect("ok", "merge_employers", employer=name, other=other)
        post(board, "p1", "Cogs", "Baker")
        post(board, "p2", "Dyne", "Baker")
        post(board, "p3", "B.V.I. Ventures", "Cook")
        post(board, "p4", "Echo", "Driver")
        post(board, "p5", "Echo", "Porter")


MAKERS = [
    bolt, held_four, java, split_vacancy, remote, crowd, childrens, sainsburys, sainsburys_upgraded,
    underpaid, vip, merged_initials,
]
for make in MAKERS:
    if sys.argv[2:] and make.__name__ not in sys.argv[2:]:
        continue
    with tempfile.TemporaryDirectory() as data:
        make()
        folder = HERE / make.__name__
        shutil.rmtree(folder, ignore_errors=True)
        # A start makes these again: the room that's held in reserve, and a key that we don't use.
        shutil.copytree(data, folder, ignore=shutil.ignore_patterns("*room", "state.repeats"))
