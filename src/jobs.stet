// What's known about which postings are for the same job.
import server/store
import ./groups { Groups }
import ./postings { Vacancy }

// What a repost is recognized by. Each part is a spelling.
pub data Fingerprint { employer: Text, title: Text, location: Text }

pub Fingerprint is Ordered

pub type Jobs {
  pub readonly fingerprints: store.Table<Fingerprint, Vacancy, store.OnDisk> = store.Table(),
  pub readonly vacancies: Groups<Vacancy> = Groups(),
}

pub Jobs is store.Tables

pub fn Jobs.new() -> Jobs { Jobs {} }

pub fn Jobs.find(self, fingerprint: Fingerprint) -> Vacancy? { @fingerprints.get(fingerprint) }

// Records that the vacancy has this fingerprint. If another has it already, they're merged.
pub fn Jobs.record(edit self, fingerprint: Fingerprint, vacancy: Vacancy) {
  match @fingerprints.get(fingerprint) {
    some(other) => @merge_vacancies(vacancy, other)
    none => @fingerprints.put(fingerprint, vacancy)
  }
}

pub fn Jobs.merge_vacancies(edit self, a: Vacancy, b: Vacancy) {
  if @vacancies.size_of(a) < @vacancies.size_of(b) {
    @vacancies.move(a, b)
  } else {
    @vacancies.move(b, a)
  }
}
