"""Sets up applicants who are owed digests, and fills the server's memory."""
import itertools

from board import MANY_WORDS, join, post
from client import Client, in_parallel


def search_request(applicant, name, **search):
    return {"op": "save_search", "applicant": applicant, "name": name, "search": search}


def add_bakers(count):
    applicants = [f"baker{n:05}" for n in range(count)]
    in_parallel("board", applicants, lambda board, who: join(board, who, words="baker"))
    return applicants


def post_bakers(numbers):
    board = Client("board")
    for n in numbers:
        post(board, f"p{n}", f"e{n}", "Baker")


def fill(requests, refusals=1):
    """Sends requests(0), requests(1) and so on, until that many of them have met `unavailable`."""
    board = Client("board")
    for n in itertools.count():
        for request in requests(n):
            reply = board.ask(**request)
            if reply["reply"] == "error":
                assert reply["code"] == "unavailable", reply
                refusals -= 1
                break
        if refusals == 0:
            return n


def many_searches(n):
    yield {"op": "subscribe", "applicant": f"other{n}"}
    towns = [f"town {n} {i}, uk" for i in range(10)]
    for j in range(10):
        yield search_request(f"other{n}", f"s{j}", words=f"astronaut{n} w{j}", locations=towns)


def long_ids(n):
    yield {"op": "subscribe", "applicant": str(n).ljust(128, "a")}


def searches_that_grow(n):
    locations = [f"{n} {i} " + MANY_WORDS * 60 for i in range(10)]
    yield search_request(f"baker{n:05}", "t" * 128, words="astronaut")
    yield search_request(f"baker{n:05}", "t" * 128, locations=locations)


def short_postings(n):
    yield {"op": "post", "id": f"j{n}", "employer": f"e{n}", "title": f"Job {n}", "location": "Ely, UK", "pay": n}


def long_postings(n):
    [posting] = short_postings(n)
    yield {**posting, "description": " ".join(f"{n:x}z{i:x}" for i in range(1_200))}
