// Only proofs use this, to say that no merge goes further than what the board has said.
import ./fields { Id }
import ./jobs { Clue, Fingerprint, Jobs }
import ./posting { are_alike, Posting, PostingNumber, Vacancy }
import ./postings { Postings }
import ./words

// One way that things could really be: which job each posting's number is for, and which job each
// fingerprint describes. The claims are about every Truth that fits the board's requests.
pub data Truth { by_number: Map<Vacancy, Int>, by_fingerprint: Map<Fingerprint, Int> }

pub spec fn Truth.are_one_job(self, a: Vacancy, b: Vacancy) -> Bool {
  @by_number.get(a) == @by_number.get(b)
}

pub spec fn Truth.describes(self, fingerprint: Fingerprint, vacancy: Vacancy) -> Bool {
  @by_fingerprint.get(fingerprint) == @by_number.get(vacancy)
}

pub spec fn Truth.are_one_employer(self, a: Text, b: Text) -> Bool {
  every clue: Clue {
    @by_fingerprint.get((a, clue)) == @by_fingerprint.get((b, clue))
  }
}

// Whatever is taken for one job really is one.
pub spec fn Truth.fits_jobs(self, known: Jobs) -> Bool {
  every vacancy: Vacancy { @are_one_job(vacancy, known.vacancies.leader_of(vacancy)) }
    and every name: Text { @are_one_employer(name, known.employers.leader_of(name)) }
    and every key: Fingerprint {
      if known.fingerprints.row(key) is some(vacancy) { @describes(key, vacancy) }
    }
}

// The posting's wording and its reference both describe the job that it's really for.
pub spec fn Truth.fits_posting(self, posting: Posting, number: PostingNumber) -> Bool {
  if posting.fingerprints() returns fingerprints {
    every fingerprint in fingerprints { @describes(fingerprint, Vacancy(number)) }
  }
}

// Each posting really is for the job of its vacancy, and whatever is taken for one job is one.
pub spec fn Truth.fits_board(self, board: Postings) -> Bool {
  @fits_jobs(board.jobs) and every id: Id {
    if board.archive.row(id) is some(stored) {
      @are_one_job(stored.vacancy, Vacancy(stored.number))
        and @fits_posting(stored.posting, stored.number)
    }
  }
}

pub proof fn any_truth_fits_a_new_board(truth: Truth) { claim truth.fits_board(Postings()) }

// So fitting a Truth asks no more of two postings than the rules for reposts do.
pub proof fn fingerprints_tell_jobs_apart(a: Posting, b: Posting) {
  claim if a.fingerprints() returns first and b.fingerprints() returns second {
    every (employer, clue) in first {
      employer == words.spelling(a.employer)
        and every other in second { other.1 != clue or are_alike(a, b) }
    }
  }
}

// Postings have one vacancy only if they really are for one job.
pub proof fn no_job_hides_another(postings: Postings, truth: Truth, a: Id, b: Id) {
  require truth.fits_board(postings)

  claim if postings.archive.row(a) is some(first)
      and postings.archive.row(b) is some(second)
      and postings.are_one(first.vacancy, second.vacancy) {
    truth.are_one_job(Vacancy(first.number), Vacancy(second.number))
  }
}
