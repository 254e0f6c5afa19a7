#!/usr/bin/env python3
"""Tries the built server on large merges, and on long chains of them.

usage: merges.py [JOBS]

Each employer posts JOBS jobs, so 100000 fills the board.
"""
import pathlib
import sys

sys.path.insert(0, str(pathlib.Path(__file__).parent / "support"))
from board import LONG_WORD, MANY_WORDS, join, post
from client import Client, deliver_all, in_parallel, server
from measuring import timed

JOBS = int(sys.argv[1]) if len(sys.argv) > 1 else 20_000
CHAIN = JOBS // 4


def board_with_ann():
    board = Client("board")
    join(board, "ann")
    return board


def titles_for_ann():
    [digest] = deliver_all()
    return [item["posting"]["title"] for item in digest["items"]]


def two_large_employers_stay_merged_after_a_kill():
    with server(DATA="large"):
        board = board_with_ann()
        for employer, word in [("Acme Ltd", "Job"), ("Acme Limited", "Role")]:
            for n in range(1, JOBS + 1):
                post(board, f"{word}-{n}", employer, f"{word} {n}", reference=f"R{n}")
        with timed(f"merging two employers with {JOBS} jobs each"):
            board.expect("ok", "merge_employers", employer="Acme Ltd", other="Acme Limited")

    with server(DATA="large"):
        for n in [1, JOBS]:
            assert post(Client("board"), f"Role-{n}", "Acme Limited", f"Role {n}", reference=f"R{n}") == n
        with timed("a digest of them"):
            assert titles_for_ann() == [f"Role {JOBS}", f"Role {JOBS - 1}"]


# Each of Bolt's postings has the wording of one of Acme's, and the reference of the next.
def one_merge_of_employers_chains_all_of_their_vacancies():
    def post_both(board, n):
        post(board, f"Job-{n}", "Acme", f"Job {n}", reference=f"R{n}")
        return post(board, f"b{n}", "Bolt", f"Job {n}", reference=f"R{n + 1}")

    with server(DATA="zigzag"):
        board = board_with_ann()
        in_parallel("board", range(CHAIN), post_both)
        with timed(f"one merge that chains {2 * CHAIN} vacancies"):
            board.expect("ok", "merge_employers", employer="Acme", other="Bolt")
        assert post_both(board, 0) == post_both(board, CHAIN - 1) == 1
        assert len(titles_for_ann()) == 1


# Each merge lowers the whole group's number or first name, which mustn't mean rewriting all of it.
def merges_chain_from_the_last_to_the_first():
    with server(DATA="chain"):
        board = board_with_ann()
        for n in range(1, CHAIN + 1):
            post(board, f"Job-{n}", f"Firm {n:06}", f"Job {n}")
        with timed(f"{CHAIN - 1} merges of each kind"):
            for n in range(CHAIN - 1, 0, -1):
                a, b = (n, n + 1) if n % 2 else (n + 1, n)
                assert board.ask("merge_vacancies", id=f"Job-{a}", other=f"Job-{b}")["vacancy"] == n
                board.expect("ok", "merge_employers", employer=f"Firm {a:06}", other=f"Firm {b:06}")
        assert post(board, "again", "Firm 000001", f"Job {CHAIN}") == 1
        assert titles_for_ann() == [f"Job {CHAIN}"]


def longest_names_merge():
    first, second, long = "a" + MANY_WORDS * 66, "b" + LONG_WORD * 66, "c" + MANY_WORDS * 66
    job = {"location": long, "reference": "r" * 128}
    with server(DATA="long"):
        board = board_with_ann()
        for n, employer in enumerate([first, second, long], 1):
            assert post(board, str(n) * 128, employer, long, **job) == n
        board.expect("ok", "merge_employers", employer=first, other=second)
        assert board.ask("merge_vacancies", id="3" * 128, other="2" * 128)["vacancy"] == 1
        assert titles_for_ann() == [long]


two_large_employers_stay_merged_after_a_kill()
one_merge_of_employers_chains_all_of_their_vacancies()
merges_chain_from_the_last_to_the_first()
longest_names_merge()
