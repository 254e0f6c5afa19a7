// Why a match that doesn't fit in the shortlist can't get into the digest.
part of ranking

// Picks that shut out all of the contenders shut out this match too.
spec fn stand_in_for(contenders: [Match], candidate: Match) -> Bool {
  every picks: List<Match> {
    if in_digest.covers_all(picks, contenders) { in_digest.covers(picks, candidate) }
  }
}

proof fn shortlist_stands_in(kept: [Match], candidate: Match) {
  require in_shortlist.holds(kept), in_shortlist.covers(kept, candidate)

  claim stand_in_for(kept, candidate)

  prove every picks: List<Match> {
    if in_digest.covers_all(picks, kept) { in_digest.covers(picks, candidate) }
  } by {
    is_covered_through(kept, picks, candidate)
  }
}

proof fn is_covered_through(kept: [Match], picks: [Match], candidate: Match) {
  require in_shortlist.holds(kept), in_shortlist.covers(kept, candidate)
  require in_digest.covers_all(picks, kept)

  claim in_digest.covers(picks, candidate)

  rivals = ahead_of(candidate, kept)
  taken = ahead_of(candidate, picks)
  prove every rival in rivals { in_digest.shuts_out(taken, rival) } by {
    stays_shut_out(picks, rival, candidate)
  }

  prove in_shortlist.holds(rivals)
  if not in_digest.shuts_out(taken, candidate) {
    few_for_one_vacancy(rivals, taken, candidate)
    few_from_one_employer(rivals, taken, candidate)
    few_in_all(rivals, taken)
  }
}

proof fn stays_shut_out(picks: [Match], better: Match, worse: Match) {
  require better.rank() >= worse.rank(), in_digest.covers(picks, better)

  claim in_digest.shuts_out(ahead_of(worse, picks), better)

  more_are_ahead(picks, better, worse)
}

proof fn more_are_ahead(picks: [Match], better: Match, worse: Match) {
  require better.rank() >= worse.rank()

  claim ahead_of(better, picks).size <= ahead_of(worse, picks).size
  claim for_vacancy(ahead_of(better, picks), better.vacancy_leader)
    <= for_vacancy(ahead_of(worse, picks), better.vacancy_leader)
  claim from_employer(ahead_of(better, picks), better.employer_leader)
    <= from_employer(ahead_of(worse, picks), better.employer_leader)
}

// Each was shut out by two picks from an employer of its own.
proof fn few_for_one_vacancy(rivals: [Match], taken: [Match], candidate: Match) {
  require in_shortlist.holds(rivals), not in_digest.shuts_out(taken, candidate)
  require every rival in rivals { in_digest.shuts_out(taken, rival) }

  claim 2 * for_vacancy(rivals, candidate.vacancy_leader) <= taken.size

  alike = rivals.filter(rival => rival.vacancy_leader == candidate.vacancy_leader)
  prove every employer: Text {
    from_employer(alike, employer) == twins(rivals, candidate.vacancy_leader, employer)
  }

  count_shared_employers(alike, taken, 1)
  prove every rival in alike { from_employer(taken, rival.employer_leader) >= 2 }
}

// Each was shut out by a pick for a vacancy of its own.
proof fn few_from_one_employer(rivals: [Match], taken: [Match], candidate: Match) {
  require in_shortlist.holds(rivals), not in_digest.shuts_out(taken, candidate)
  require every rival in rivals { in_digest.shuts_out(taken, rival) }

  claim from_employer(rivals, candidate.employer_leader) <= taken.size

  alike = rivals.filter(rival => rival.employer_leader == candidate.employer_leader)
  prove every vacancy: Vacancy {
    for_vacancy(alike, vacancy) == twins(rivals, vacancy, candidate.employer_leader)
  }

  count_shared_vacancies(alike, taken, 1)
  prove every rival in alike { for_vacancy(taken, rival.vacancy_leader) >= 1 }
}

proof fn few_in_all(rivals: [Match], taken: [Match]) {
  require in_shortlist.holds(rivals), taken.size < 10
  require every rival in rivals { in_digest.shuts_out(taken, rival) }

  claim rivals.size <= 90

  count_shared_vacancies(rivals, taken, 5)
  count_shared_employers(rivals, taken, 10)

  prove 2 * rivals.size <= rivals.sum(
    rival => 2 * for_vacancy(taken, rival.vacancy_leader)
      + from_employer(taken, rival.employer_leader)
  )
}

// This and the next count the pairs of a rival and a pick that have something in common.
proof fn count_shared_vacancies(rivals: [Match], taken: [Match], most: Int) {
  require every vacancy: Vacancy { for_vacancy(rivals, vacancy) <= most }

  claim rivals.sum(rival => for_vacancy(taken, rival.vacancy_leader)) <= most * taken.size

  if taken.last() is some(last) {
    rest = taken[..taken.size - 1]
    count_shared_vacancies(rivals, rest, most)

    prove rivals.sum(rival => for_vacancy(taken, rival.vacancy_leader))
      == rivals.sum(rival => for_vacancy(rest, rival.vacancy_leader))
        + for_vacancy(rivals, last.vacancy_leader)
  }
}

proof fn count_shared_employers(rivals: [Match], taken: [Match], most: Int) {
  require every employer: Text { from_employer(rivals, employer) <= most }

  claim rivals.sum(rival => from_employer(taken, rival.employer_leader)) <= most * taken.size

  if taken.last() is some(last) {
    rest = taken[..taken.size - 1]
    count_shared_employers(rivals, rest, most)

    prove rivals.sum(rival => from_employer(taken, rival.employer_leader))
      == rivals.sum(rival => from_employer(rest, rival.employer_leader))
        + from_employer(rivals, last.employer_leader)
  }
}

proof fn stays_covered(quota: Quota, chosen: [Match], added: Match, other: Match) {
  claim if quota.covers(chosen, other) or other == added { quota.covers(chosen + [added], other) }

  prove ahead_of(other, chosen + [added])
    == if added.rank() >= other.rank() {
      ahead_of(other, chosen) + [added]
    } else {
      ahead_of(other, chosen)
    }
}

proof fn digest_covers_plainly(picks: [Match], candidate: Match) {
  require picks.size <= 10, are_different_vacancies(picks), in_digest.covers(picks, candidate)

  claim is_covered(candidate, picks)

  ahead = ahead_of(candidate, picks)
  prove if from_employer(ahead, candidate.employer_leader) >= 2 {
    has_two_from(ahead, candidate.employer_leader)
  }
}
