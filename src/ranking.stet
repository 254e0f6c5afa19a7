// Chooses which of an applicant's matches go in a digest.
part proofs/ranking

import ./fields { Id, Pay }
import ./jobs { Jobs }
import ./listing { Listing }
import ./posting { PostingNumber, Vacancy }

// How many matches may be chosen.
data Quota { total: Int, per_vacancy: Int, per_employer: Int }

const in_digest = Quota { total: 10, per_vacancy: 1, per_employer: 2 }

// A match that doesn't fit in this can't get into the digest, whatever else is offered. Nine picks
// take nine vacancies and fill at most four and a half employers, so they shut out at most 4 of a
// vacancy's matches, 9 of an employer's, and 9 * 5 + 4.5 * 10 in all.
const in_shortlist = Quota { total: 91, per_vacancy: 5, per_employer: 10 }

// A shortlist is cut back when it gets this long.
const max_contenders = 150

// An open posting that one or more of an applicant's searches match.
pub data Match {
  number: PostingNumber,
  id: Id,
  vacancy: Vacancy,         // as its listing has it
  vacancy_leader: Vacancy,  // the same for all of the vacancies that have been merged with it
  employer_leader: Text,    // the same for all of its employer's names
  pay: Pay?,
  searches: List<Id>,
  is_in_title: Bool,  // whether the title alone has the words of one of those searches
}

// Returns a Match that has no searches yet.
pub fn Match.new(number: PostingNumber, listing: Listing, known: Jobs) -> Match {
  Match {
    number,
    id: listing.id,
    vacancy: listing.vacancy,
    vacancy_leader: known.vacancies.leader(listing.vacancy),
    employer_leader: known.employers.leader(listing.employer),
    pay: listing.pay,
    searches: [],
    is_in_title: false,
  }
}

type Rank = (Bool, Int, Int, Int)

// A higher rank is better. Pay that isn't given comes last, and the newer posting wins a tie.
fn Match.rank(self) -> Rank { (@is_in_title, @searches.size, @pay else -1, @number) }

// The matches so far that could still get into the digest, so it takes the same memory however many
// there are. The best ten wouldn't do: if one gives way to another employer's posting for the same
// vacancy, its own employer can have a match that had been left out.
pub type Shortlist {
  contenders: List<Match> = [],
  to_beat: Rank? = none,  // the worst rank that was kept, when the shortlist was last full
  pub readonly offered: ProofOnly<List<Match>> = proof_only([]),
}
  claim every contender in @contenders { @offered.has(contender) }
  claim every candidate in @offered { stand_in_for(@contenders, candidate) }
  claim every candidate: Match {
    if @to_beat is some(rank) and candidate.rank() <= rank { stand_in_for(@contenders, candidate) }
  }

pub fn Shortlist.new() -> Shortlist { Shortlist {} }

pub fn Shortlist.offer(edit self, take candidate: Match) {
  claim @offered == old @offered + [candidate]

  @offered = proof_only(@offered + [candidate])
  if @to_beat is some(rank) and candidate.rank() <= rank { return }

  @contenders.push(candidate)
  if @contenders.size >= max_contenders { @cut_back() }
}

fn Shortlist.cut_back(edit self) {
  @contenders = choose(replace(edit @contenders, []), in_shortlist)
  prove every candidate: Match {
    if in_shortlist.covers(@contenders, candidate) { stand_in_for(@contenders, candidate) }
  } by {
    shortlist_stands_in(@contenders, candidate)
  }

  if @contenders.get(in_shortlist.total - 1) is some(worst) {
    prove every candidate: Match {
      if candidate.rank() <= worst.rank() { in_shortlist.covers(@contenders, candidate) }
    }

    @to_beat = worst.rank()
  }
}

// Returns the matches that go in the digest.
pub fn Shortlist.picks(self) -> List<Match> {
  claim result.size <= 10
  claim every pick in result { @offered.has(pick) }
  claim are_different_vacancies(result)
  claim is_best_first(result)
  claim has_at_most_two_per_employer(result)
  claim every candidate in @offered { is_covered(candidate, result) }

  picks = choose(@contenders, in_digest)
  prove every candidate in @offered { is_covered(candidate, picks) } by {
    digest_covers_plainly(picks, candidate)
  }

  picks
}

// Goes down the ranking, and takes each match that the quota still allows.
fn choose(take matches: List<Match>, quota: Quota) -> List<Match> {
  proved require quota.total >= 0 and quota.per_vacancy >= 0 and quota.per_employer >= 0

  claim quota.holds(result) and is_best_first(result)
  claim every pick in result { (old matches).has(pick) }
  claim quota.covers_all(result, old matches)

  matches.sort_with((a, b) => a.rank() > b.rank())

  var chosen = List<Match>(), by_employer = Map<Text, Int>()
  spec ranked = matches
  for done, candidate in take matches {
    invariant quota.holds(chosen) and is_best_first(chosen)
    invariant every pick in chosen {
      any i in 0..done { ranked[i] == pick }
    }

    invariant every i in 0..done { quota.covers(chosen, ranked[i]) }
    invariant every employer: Text {
      (by_employer.get(employer) else 0) == from_employer(chosen, employer)
    }

    prove ahead_of(candidate, chosen) == chosen
    if chosen.size >= quota.total { continue }
    if (by_employer.get(candidate.employer_leader) else 0) >= quota.per_employer { continue }
    if not quota.admits_to_vacancy(candidate, chosen) { continue }

    prove every i in 0..=done { quota.covers(chosen + [candidate], ranked[i]) } by {
      stays_covered(quota, chosen, candidate, ranked[i])
    }

    by_employer.increment(candidate.employer_leader)
    chosen.push(candidate)
  }

  chosen
}

// Of an employer's postings for one vacancy, only the best is ever worth having.
fn Quota.admits_to_vacancy(self, candidate: Match, chosen: [Match]) -> Bool {
  claim result
    == (for_vacancy(chosen, candidate.vacancy_leader) < @per_vacancy
      and twins(chosen, candidate.vacancy_leader, candidate.employer_leader) == 0)

  rivals = chosen.count(other => other.vacancy_leader == candidate.vacancy_leader)
  rivals < @per_vacancy and (rivals == 0 or not chosen.any(other => other.is_twin_of(candidate)))
}

fn Match.is_twin_of(self, other: Match) -> Bool {
  @vacancy_leader == other.vacancy_leader and @employer_leader == other.employer_leader
}

spec fn Quota.holds(self, chosen: [Match]) -> Bool {
  chosen.size <= @total
    and every vacancy: Vacancy { for_vacancy(chosen, vacancy) <= @per_vacancy }
    and every employer: Text { from_employer(chosen, employer) <= @per_employer }
    and every vacancy: Vacancy {
      every employer: Text { twins(chosen, vacancy, employer) <= 1 }
    }
}

spec fn Quota.shuts_out(self, chosen: [Match], candidate: Match) -> Bool {
  chosen.size >= @total
    or for_vacancy(chosen, candidate.vacancy_leader) >= @per_vacancy
    or from_employer(chosen, candidate.employer_leader) >= @per_employer
    or any other in chosen { other.is_twin_of(candidate) }
}

// The match was chosen, or ones that rank at least as high shut it out.
spec fn Quota.covers(self, chosen: [Match], candidate: Match) -> Bool {
  @shuts_out(ahead_of(candidate, chosen), candidate)
}

spec fn Quota.covers_all(self, chosen: [Match], matches: [Match]) -> Bool {
  every candidate in matches { @covers(chosen, candidate) }
}

spec fn ahead_of(candidate: Match, matches: [Match]) -> [Match] {
  matches.filter(other => other.rank() >= candidate.rank())
}

spec fn for_vacancy(matches: [Match], vacancy: Vacancy) -> Int {
  matches.count(other => other.vacancy_leader == vacancy)
}

spec fn from_employer(matches: [Match], employer: Text) -> Int {
  matches.count(other => other.employer_leader == employer)
}

spec fn twins(matches: [Match], vacancy: Vacancy, employer: Text) -> Int {
  matches.count(other => other.vacancy_leader == vacancy and other.employer_leader == employer)
}

pub spec fn are_different_vacancies(picks: [Match]) -> Bool {
  every j in 0..picks.size {
    every i in 0..j { picks[i].vacancy_leader != picks[j].vacancy_leader }
  }
}

spec fn is_best_first(picks: [Match]) -> Bool {
  every j in 0..picks.size {
    every i in 0..j { picks[i].rank() >= picks[j].rank() }
  }
}

pub spec fn has_at_most_two_per_employer(picks: [Match]) -> Bool {
  every pick in picks {
    picks.count(other => other.employer_leader == pick.employer_leader) <= 2
  }
}

pub proof fn at_most_two_means_no_three(picks: [Match]) {
  claim every k in 0..picks.size {
    every j in 0..k {
      every i in 0..j {
        not has_at_most_two_per_employer(picks)
          or picks[i].employer_leader != picks[k].employer_leader
          or picks[j].employer_leader != picks[k].employer_leader
      }
    }
  } by {
    three_are_counted(picks, i, j, k, picks[k].employer_leader)
  }
}

proof fn three_are_counted(picks: [Match], i: Int, j: Int, k: Int, employer: Text) {
  require 0 <= i < j < k < picks.size

  claim if picks[i].employer_leader == employer
      and picks[j].employer_leader == employer
      and picks[k].employer_leader == employer {
    picks.count(other => other.employer_leader == employer) >= 3
  }
}

// A match is left out only for picks that are at least as good: one for the same vacancy, two from
// its employer, or ten in all.
spec fn is_covered(candidate: Match, picks: [Match]) -> Bool {
  any pick in picks {
    pick.vacancy_leader == candidate.vacancy_leader and pick.rank() >= candidate.rank()
  }
    or any a in picks {
      any b in picks {
        a.vacancy_leader != b.vacancy_leader
          and outranks_at_employer(a, candidate)
          and outranks_at_employer(b, candidate)
      }
    }
    or (picks.size == 10 and every pick in picks { pick.rank() >= candidate.rank() })
}

spec fn outranks_at_employer(pick: Match, candidate: Match) -> Bool {
  pick.employer_leader == candidate.employer_leader and pick.rank() >= candidate.rank()
}

// A digest with these picks can take no further posting for this vacancy from this employer.
pub spec fn crowd_out(picks: [Match], vacancy: Vacancy, employer: Text) -> Bool {
  picks.size == 10
    or has_two_from(picks, employer)
    or any pick in picks { pick.vacancy_leader == vacancy }
}

pub spec fn has_two_from(picks: [Match], employer: Text) -> Bool {
  any j in 0..picks.size {
    any i in 0..j {
      picks[i].employer_leader == employer and picks[j].employer_leader == employer
    }
  }
}
