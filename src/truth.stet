// Only proofs use this, to say that no merge goes further than what the board has said.
import ./jobs { Clue, Fingerprint }
import ./postings { Vacancy }

// One way that things could really be: which job each posting's number is for, and which job each
// fingerprint describes. The claims are about every Truth that fits the board's requests.
pub data Truth { by_number: Map<Vacancy, Int>, by_fingerprint: Map<Fingerprint, Int> }

pub spec fn Truth.are_one_job(self, a: Vacancy, b: Vacancy) -> Bool {
  @by_number.get(a) == @by_number.get(b)
}

pub spec fn Truth.describes(self, fingerprint: Fingerprint, vacancy: Vacancy) -> Bool {
  @by_fingerprint.get(fingerprint) == @by_number.get(vacancy)
}

pub spec fn Truth.are_one_employer(self, a: Text, b: Text) -> Bool {
  every clue: Clue {
    @by_fingerprint.get((a, clue)) == @by_fingerprint.get((b, clue))
  }
}
