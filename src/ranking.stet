// Chooses which of an applicant's matches go in a digest.
import ./fields { Id, Pay }
import ./postings { Listing, PostingNumber, Vacancy }

pub const max_postings = 10
pub const max_per_employer = 2

// An open posting that one or more of an applicant's searches match.
pub data Match {
  number: PostingNumber,
  id: Id,
  vacancy: Vacancy,
  employer: Text,
  pay: Pay?,
  searches: List<Id>,
  is_in_title: Bool,  // whether the title alone has the words of one of those searches
}

// Returns a Match that has no searches yet.
pub fn Match.new(number: PostingNumber, listing: Listing) -> Match {
  Match {
    number,
    id: listing.id,
    vacancy: listing.vacancy,
    employer: listing.employer,
    pay: listing.pay,
    searches: [],
    is_in_title: false,
  }
}

// A higher rank is better. Pay that isn't given comes last, and the newer posting wins a tie.
fn Match.rank(self) -> (Bool, Int, Int, Int) {
  (@is_in_title, @searches.size, @pay else -1, @number)
}

// The best varied digest that can be made from the matches so far. It keeps only the picks, so it
// takes the same memory however many matches there are.
pub type Shortlist {
  pub readonly picks: List<Match> = [],  // best first
  pub readonly offered: ProofOnly<List<Match>> = proof_only([]),
}
  claim @picks.size <= 10
  claim every pick in @picks { @offered.has(pick) }
  claim are_different_vacancies(@picks)
  claim is_best_first(@picks)
  claim has_at_most_two_per_employer(@picks)
  claim if have_one_employer_each(@offered) {
    every candidate in @offered { is_covered(candidate, @picks) }
  }

pub fn Shortlist.new() -> Shortlist { Shortlist {} }

pub fn Shortlist.offer(edit self, candidate: Match) {
  claim @offered == old @offered + [candidate]

  @offered = proof_only(@offered + [candidate])

  // A vacancy that an earlier build numbered may have postings from two employers. Taking the
  // other's place then makes no room at the candidate's own.
  if @picks.find_where(pick => pick.vacancy == candidate.vacancy) is some(at)
      and @picks[at].employer != candidate.employer {
    ahead =
      @picks.count(pick => pick.employer == candidate.employer and pick.rank() >= candidate.rank())
    if @picks[at].rank() >= candidate.rank() or ahead >= max_per_employer { return }
    _ = @picks.remove(at)
  }

  spec before = @picks
  if not compete(edit @picks, candidate) { return }
  prove every other in old @offered {
    if have_one_employer_each(@offered) { is_covered(other, @picks) }
  } by {
    stays_covered(other, candidate, before, @picks)
  }
}

// Adds the candidate if there's room, or if it beats its rival. Returns whether it did.
fn compete(edit picks: List<Match>, candidate: Match) -> Bool {
  proved require picks.size <= 10 and is_best_first(picks) and are_different_vacancies(picks)
  proved require has_at_most_two_per_employer(picks)
  proved require every pick in picks { is_consistent(pick, candidate) }

  claim is_best_first(picks) and are_different_vacancies(picks)
  claim has_at_most_two_per_employer(picks)
  claim if result { takes_place_fairly(candidate, old picks, picks) }
  claim if not result { picks == old picks and is_covered(candidate, picks) }

  if find_rival(picks, candidate) is some(at) {
    if picks[at].rank() >= candidate.rank() { return false }
    _ = picks.remove(at)
  }

  place = picks.find_where(pick => pick.rank() < candidate.rank()) else picks.size
  picks.insert(place, candidate)
  true
}

// Returns the position of the pick that would have to make way, or none if there's room.
fn find_rival(picks: [Match], candidate: Match) -> Size? {
  claim if result is some(at)
      and picks.size <= 10
      and is_best_first(picks)
      and are_different_vacancies(picks) {
    at < picks.size and is_rival(picks[at], candidate, picks)
  }

  if picks.find_where(pick => pick.vacancy == candidate.vacancy) is some(at) { return at }
  if picks.count(pick => pick.employer == candidate.employer) >= max_per_employer {
    return picks.find_last_where(pick => pick.employer == candidate.employer)
  }

  if picks.size >= max_postings { picks.size - 1 } else { none }
}

// It's for the same vacancy, or is the worse of two from the same employer, or the worst of ten.
spec fn is_rival(rival: Match, candidate: Match, picks: [Match]) -> Bool {
  rival.vacancy == candidate.vacancy
    or (rival.employer == candidate.employer and any other in picks {
      other.vacancy != rival.vacancy and outranks_at_employer(other, rival)
    })
    or (picks.size == 10 and every pick in picks { pick.rank() >= rival.rank() })
}

// Matches for one vacancy are from one employer.
pub spec fn have_one_employer_each(matches: [Match]) -> Bool {
  every a in matches {
    every b in matches { is_consistent(a, b) }
  }
}

spec fn is_consistent(a: Match, b: Match) -> Bool {
  a.vacancy != b.vacancy or a.employer == b.employer
}

pub spec fn are_different_vacancies(picks: [Match]) -> Bool {
  every j in 0..picks.size {
    every i in 0..j { picks[i].vacancy != picks[j].vacancy }
  }
}

spec fn is_best_first(picks: [Match]) -> Bool {
  every j in 0..picks.size {
    every i in 0..j { picks[i].rank() >= picks[j].rank() }
  }
}

pub spec fn has_at_most_two_per_employer(picks: [Match]) -> Bool {
  every pick in picks { picks.count(other => other.employer == pick.employer) <= 2 }
}

pub proof fn no_three_share_an_employer(picks: [Match]) {
  claim every k in 0..picks.size {
    every j in 0..k {
      every i in 0..j {
        not has_at_most_two_per_employer(picks)
          or picks[i].employer != picks[k].employer
          or picks[j].employer != picks[k].employer
      }
    }
  } by {
    three_are_counted(picks, i, j, k, picks[k].employer)
  }
}

proof fn three_are_counted(picks: [Match], i: Int, j: Int, k: Int, employer: Text) {
  require 0 <= i < j < k < picks.size

  claim if picks[i].employer == employer
      and picks[j].employer == employer
      and picks[k].employer == employer {
    picks.count(other => other.employer == employer) >= 3
  }
}

// A match is left out only for picks that are at least as good: one for the same vacancy, two from
// its employer, or ten in all.
spec fn is_covered(candidate: Match, picks: [Match]) -> Bool {
  any pick in picks {
    pick.vacancy == candidate.vacancy and pick.rank() >= candidate.rank()
  }
    or any a in picks {
      any b in picks {
        a.vacancy != b.vacancy
          and outranks_at_employer(a, candidate)
          and outranks_at_employer(b, candidate)
      }
    }
    or (picks.size == 10 and every pick in picks { pick.rank() >= candidate.rank() })
}

spec fn outranks_at_employer(pick: Match, candidate: Match) -> Bool {
  pick.employer == candidate.employer and pick.rank() >= candidate.rank()
}

// The candidate joins the picks, and pushes out at most one, which is a worse rival.
spec fn takes_place_fairly(candidate: Match, before: [Match], after: [Match]) -> Bool {
  after.has(candidate)
    and after.size <= 10
    and every pick in after { pick == candidate or before.has(pick) }
    and (after.size == before.size + 1 and every pick in before { after.has(pick) }
      or after.size == before.size and any rival in before {
        is_rival(rival, candidate, before)
          and rival.rank() < candidate.rank()
          and every pick in before { pick == rival or after.has(pick) }
          and every pick in before { pick == rival or pick.vacancy != candidate.vacancy }
      })
}

// So a match that has been left out never has to be looked at again.
proof fn stays_covered(other: Match, candidate: Match, before: [Match], after: [Match]) {
  claim if takes_place_fairly(candidate, before, after)
      and is_covered(other, before)
      and every pick in before {
        is_consistent(pick, other) and is_consistent(pick, candidate)
      }
      and is_consistent(other, candidate) {
    is_covered(other, after)
  }
}

pub spec fn has_no_room(picks: [Match], vacancy: Vacancy, employer: Text) -> Bool {
  picks.size == 10 or has_two_from(picks, employer) or any pick in picks { pick.vacancy == vacancy }
}

pub spec fn has_two_from(picks: [Match], employer: Text) -> Bool {
  any j in 0..picks.size {
    any i in 0..j {
      picks[i].employer == employer and picks[j].employer == employer
    }
  }
}
