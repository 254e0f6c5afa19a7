// What's known about which postings are for the same job.
import server/store
import ./groups { Groups }
import ./postings { Vacancy }

// What a repost is recognized by: an employer, with either a title and a location or a reference.
pub data Fingerprint { employer: Text, title: Text = "", location: Text = "", reference: Text = "" }

pub Fingerprint is Ordered

pub type Jobs {
  pub readonly fingerprints: store.Table<Fingerprint, Vacancy, store.OnDisk> = store.Table(),
  pub readonly vacancies: Groups<Vacancy> = Groups(),
}

pub Jobs is store.Tables

pub fn Jobs.new() -> Jobs { Jobs {} }

// Returns a vacancy that has one of these fingerprints.
pub fn Jobs.find(self, fingerprints: [Fingerprint]) -> Vacancy? {
  for fingerprint in fingerprints {
    if @fingerprints.get(fingerprint) is some(vacancy) { return vacancy }
  }

  none
}

// Records that the vacancy has these fingerprints, and merges it with any that has one already.
pub fn Jobs.record(edit self, fingerprints: [Fingerprint], vacancy: Vacancy) {
  for fingerprint in fingerprints {
    match @fingerprints.get(fingerprint) {
      some(other) => @merge_vacancies(vacancy, other)
      none => @fingerprints.put(fingerprint, vacancy)
    }
  }
}

pub fn Jobs.merge_vacancies(edit self, a: Vacancy, b: Vacancy) {
  if @vacancies.size_of(a) < @vacancies.size_of(b) {
    @vacancies.move(a, b)
  } else {
    @vacancies.move(b, a)
  }
}
