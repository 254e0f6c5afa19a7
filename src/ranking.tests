// Returns a match for a vacancy and an employer of its own.
fn plain(number: Int) -> Match {
  Match {
    number,
    id: "p{number}",
    vacancy: Vacancy(number),
    employer: "e{number}",
    pay: none,
    searches: ["a"],
    is_in_title: false,
  }
}

fn chosen(matches: List<Match>) -> List<Int> {
  var shortlist = Shortlist()
  for candidate in matches { shortlist.offer(candidate) }

  shortlist.picks.map(pick => pick.number)
}

test "the title counts most, then the number of searches, the pay and the newer posting" {
  expect chosen([
    plain(6),
    Match { ..plain(3), pay: 90_000 },
    Match { ..plain(1), is_in_title: true },
    plain(5),
    Match { ..plain(4), pay: 0 },
    Match { ..plain(2), searches: ["a", "b"] },
  ]) == [1, 2, 3, 4, 6, 5]
}

test "an employer's third match gives way to a worse one" {
  from_acme = List.filled_by(3, i => Match { ..plain(i + 2), employer: "acme" })
  expect chosen(from_acme + [plain(1)]) == [4, 3, 1]
}

test "a repost takes none of its employer's room" {
  from_acme = [(1, 1), (2, 2), (3, 2)].map(((number, vacancy)) => Match {
    ..plain(number),
    employer: "acme",
    vacancy: Vacancy(vacancy),
  })

  expect chosen(from_acme) == [3, 1]
}

test "a vacancy with two employers comes once, and counts for the employer of the one that's sent" {
  bolts = [3, 5].map(number => Match { ..plain(number), employer: "bolt" })
  cases: List<(Int, Int, List<Int>)> = [
    (1, 6, [6, 5]),
    (1, 4, [5, 4]),
    (1, 2, [5, 3, 1]),
    (7, 6, [7, 5, 3]),
  ]
  for (from_acme, from_bolt, expected) in cases {
    shared = [(from_acme, "acme"), (from_bolt, "bolt")].map(((number, employer)) => {
      Match { ..plain(number), employer, vacancy: Vacancy(9) }
    })

    expect chosen(bolts + shared) == expected
  }
}

test "a digest has the ten best" {
  expect chosen(List.filled_by(12, i => plain(i + 1))) == [12, 11, 10, 9, 8, 7, 6, 5, 4, 3]
  expect chosen([]) == []
}
