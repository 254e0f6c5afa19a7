"""The board's usual requests, and text to put in them."""
import itertools

VOCABULARY = [f"word{n}" for n in range(20_000)]
WEIGHTS = list(itertools.accumulate(1 / (n + 1) for n in range(len(VOCABULARY))))

# These two grow the most when they're normalized: the first into four words, and the second into
# part of one long word.
MANY_WORDS, LONG_WORD = "\ufdfa", "\u3316"

# A description of the largest size, with no word twice.
ALL_DIFFERENT_WORDS = " ".join(f"{i:03x}" for i in range(2_500))


def random_description(rng, word_count):
    """The vocabulary's first words are the commonest, as in real text."""
    return " ".join(rng.choices(VOCABULARY, cum_weights=WEIGHTS, k=word_count))


def save_search(board, applicant, name="s", **search):
    board.expect("ok", "save_search", applicant=applicant, name=name, search=search)


def join(board, applicant, name="s", **search):
    """Subscribes an applicant, and saves one search for them."""
    board.expect("ok", "subscribe", applicant=applicant)
    save_search(board, applicant, name, **search)


def post(board, id, employer, title, location="Leeds", **more):
    """Returns the number of the posting's vacancy."""
    posting = {"id": id, "employer": employer, "title": title, "location": location, **more}
    return board.expect("posted", "post", **posting)["vacancy"]
