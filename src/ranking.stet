// Chooses which of an applicant's matches go in a digest.
import ./fields { Id, Pay }
import ./postings { Listing, PostingNumber, Vacancy }

pub const max_postings = 10
pub const max_per_employer = 2

// An open posting that one or more of an applicant's searches match.
pub data Match {
  number: PostingNumber,
  id: Id,
  vacancy: Vacancy,
  employer: Text,
  pay: Pay?,
  searches: List<Id>,
  is_in_title: Bool,  // whether the title alone has the words of one of those searches
}

// Returns a Match that has no searches yet.
pub fn Match.new(number: PostingNumber, listing: Listing) -> Match {
  Match {
    number,
    id: listing.id,
    vacancy: listing.vacancy,
    employer: listing.employer,
    pay: listing.pay,
    searches: [],
    is_in_title: false,
  }
}

// A higher rank is better. Pay that isn't given comes last, and the newer posting wins a tie.
fn Match.rank(self) -> (Bool, Int, Int, Int) {
  (@is_in_title, @searches.size, @pay else -1, @number)
}

// Returns the best matches that make a varied digest, with the best first.
pub fn choose(take matches: List<Match>) -> List<Match> {
  claim is_varied(result)
  claim every pick in result { (old matches).has(pick) }
  claim every i in 1..result.size { result[i - 1].rank() >= result[i].rank() }
  claim every candidate in old matches { is_covered(candidate, result) }
  claim every candidate in old matches {
    has_no_room(result, candidate.vacancy, candidate.employer)
  } by {
    covering_takes_room(candidate, result)
  }

  matches.sort_by(candidate => candidate.rank())

  var picks = List<Match>()
  for at, candidate in reverse matches {
    invariant is_varied(picks)
    invariant every pick in picks {
      every i in 0..at { pick.rank() >= matches[i].rank() }
    }

    invariant every i in at..matches.size { is_covered(matches[i], picks) }

    if has_room_for(picks, candidate) { picks.push(candidate) }
  }

  picks
}

fn has_room_for(picks: [Match], candidate: Match) -> Bool {
  picks.size < max_postings
    and picks.count(pick => pick.employer == candidate.employer) < max_per_employer
    and not picks.any(pick => pick.vacancy == candidate.vacancy)
}

// There are at most ten postings and two from an employer, and no vacancy comes twice.
pub spec fn is_varied(picks: [Match]) -> Bool {
  picks.size <= 10
    and every pick in picks { picks.count(other => other.employer == pick.employer) <= 2 }
    and every j in 0..picks.size {
      every i in 0..j { picks[i].vacancy != picks[j].vacancy }
    }
}

pub proof fn no_three_share_an_employer(picks: [Match]) {
  require is_varied(picks)

  claim every k in 0..picks.size {
    every j in 0..k {
      every i in 0..j {
        picks[i].employer != picks[k].employer or picks[j].employer != picks[k].employer
      }
    }
  }
}

// A match is left out only for picks that are at least as good: one for the same vacancy, two from
// its employer, or ten in all.
spec fn is_covered(candidate: Match, picks: [Match]) -> Bool {
  picks.any(pick => pick.vacancy == candidate.vacancy and pick.rank() >= candidate.rank())
    or picks.count(pick => pick.employer == candidate.employer and pick.rank() >= candidate.rank())
      >= 2
    or (picks.size == 10 and every pick in picks { pick.rank() >= candidate.rank() })
}

pub spec fn has_no_room(picks: [Match], vacancy: Vacancy, employer: Text) -> Bool {
  picks.size == 10 or has_two_from(picks, employer) or any pick in picks { pick.vacancy == vacancy }
}

pub spec fn has_two_from(picks: [Match], employer: Text) -> Bool {
  any j in 0..picks.size {
    any i in 0..j {
      picks[i].employer == employer and picks[j].employer == employer
    }
  }
}

proof fn covering_takes_room(candidate: Match, picks: [Match]) {
  require is_covered(candidate, picks)

  claim has_no_room(picks, candidate.vacancy, candidate.employer)
}
