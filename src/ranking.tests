import random

// Returns a match for a vacancy and an employer of its own.
fn plain(number: Int) -> Match {
  Match {
    number,
    id: "p{number}",
    vacancy: Vacancy(number),
    vacancy_leader: Vacancy(number),
    employer_leader: "e{number}",
    pay: none,
    searches: ["a"],
    is_in_title: false,
  }
}

fn chosen(matches: List<Match>) -> List<Int> {
  var shortlist = Shortlist()
  for candidate in matches { shortlist.offer(candidate) }

  shortlist.picks().map(pick => pick.number)
}

test "the title counts most, then the number of searches, the pay and the newer posting" {
  expect chosen([
    plain(6),
    Match { ..plain(3), pay: 90_000 },
    Match { ..plain(1), is_in_title: true },
    plain(5),
    Match { ..plain(4), pay: 0 },
    Match { ..plain(2), searches: ["a", "b"] },
  ]) == [1, 2, 3, 4, 6, 5]
}

test "an employer's third match gives way to a worse one" {
  from_acme = List.filled_by(3, i => Match { ..plain(i + 2), employer_leader: "acme" })
  expect chosen(from_acme + [plain(1)]) == [4, 3, 1]
}

test "a repost takes none of its employer's room" {
  from_acme = [(1, 1), (2, 2), (3, 2)].map(((number, vacancy)) => Match {
    ..plain(number),
    employer_leader: "acme",
    vacancy_leader: Vacancy(vacancy),
  })

  expect chosen(from_acme) == [3, 1]
}

test "a vacancy with two employers comes once, and counts for the employer of the one that's sent" {
  bolts = [3, 5].map(number => Match { ..plain(number), employer_leader: "bolt" })
  cases: List<(Int, Int, List<Int>)> = [
    (1, 6, [6, 5]),
    (1, 4, [5, 4]),
    (1, 2, [5, 3, 1]),
    (7, 6, [7, 5, 3]),
  ]
  for (from_acme, from_bolt, expected) in cases {
    shared = [(from_acme, "acme"), (from_bolt, "bolt")].map(((number, employer)) => {
      Match { ..plain(number), employer_leader: employer, vacancy_leader: Vacancy(9) }
    })

    expect chosen(bolts + shared) == expected
  }
}

test "a digest has the ten best" {
  expect chosen(List.filled_by(12, i => plain(i + 1))) == [12, 11, 10, 9, 8, 7, 6, 5, 4, 3]
  expect chosen([]) == []
}

fn advert(number: Int, vacancy: Int, employer: Int) -> Match {
  Match { ..plain(number), vacancy_leader: Vacancy(vacancy), employer_leader: "e{employer}" }
}

test "an employer gets its place back if another's posting is sent for the vacancy" {
  expect chosen([advert(3, 1, 1), advert(2, 2, 1), advert(1, 3, 1), advert(4, 2, 2)]) == [4, 3, 1]
}

test "the worst match gets in if nine that come last shut out all of the others" {
  var crowd = List<Match>()
  for n in 0..30 {
    for vacancy in 0..9 {
      crowd.push(advert(100 + crowd.size, vacancy, 100 + crowd.size))
    }

    for employer in 0..4 {
      crowd.push(advert(100 + crowd.size, if n == 29 { 50 } else { 100 + crowd.size }, employer))
    }
  }

  for vacancy in 0..9 { crowd.push(advert(100 + crowd.size, vacancy, 50)) }

  best = List.filled_by(9, n => advert(1_000 - n, n, n / 2))
  expect chosen([advert(1, 50, 50)] + crowd.reversed() + best + crowd)
    == best.map(pick => pick.number) + [1]
}

test "the picks are what going down the whole ranking gives, in any order of offers" (seed: Int) {
  var rng = random.new(seed)
  spreads = [2, 5, 9, 12, 30, 500]
  (vacancies, employers) = (spreads[rng.below(6)], spreads[rng.below(6)])
  matches = List.filled_by(rng.below(500), n => Match {
    ..advert(n, rng.below(1 + rng.below(vacancies)), rng.below(1 + rng.below(employers))),
    pay: rng.below(100),
  })

  var expected = List<Match>()
  for next in matches.sorted_by(found => (found.pay else 0, found.number)).reversed() {
    if expected.size < 10
        and not expected.any(pick => pick.vacancy_leader == next.vacancy_leader)
        and expected.count(pick => pick.employer_leader == next.employer_leader) < 2 {
      expected.push(next)
    }
  }

  expect chosen(matches) == expected.map(pick => pick.number)
}
