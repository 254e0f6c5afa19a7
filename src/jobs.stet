// What's known about which postings are for the same job.
import server/store
import ./groups { Groups }
import ./posting { Vacancy }
import ./truth { Truth }

// What tells one of an employer's jobs from the others: a title and a location, or else a
// reference.
pub data Clue { title: Text = "", location: Text = "", reference: Text = "" }

pub Clue is Ordered

// What a repost is recognized by. The text is the spelling of an employer's name.
pub type Fingerprint = (Text, Clue)

pub type Jobs {
  // All of an employer's fingerprints are under its leader. Those under its other names aren't
  // read.
  pub readonly fingerprints: store.Table<Fingerprint, Vacancy, store.OnDisk> = store.Table(),
  pub readonly vacancies: Groups<Vacancy> = Groups(),
  pub readonly employers: Groups<Text> = Groups(),  // by the spellings of their names
}

pub Jobs is store.Tables

pub fn Jobs.new() -> Jobs { Jobs {} }

// A posting with this fingerprint would belong to this vacancy.
pub spec fn Jobs.knows(self, fingerprint: Fingerprint, vacancy: Vacancy) -> Bool {
  @fingerprints.row((@employers.leader_of(fingerprint.0), fingerprint.1)) is some(known)
    and @vacancies.are_one(known, vacancy)
}

// Nothing has been split or forgotten.
pub spec fn Jobs.keeps(self, before: Jobs) -> Bool {
  @vacancies.keeps(before.vacancies)
    and @employers.keeps(before.employers)
    and @keeps_rows(before)
    and every fingerprint: Fingerprint {
      every vacancy: Vacancy {
        if before.knows(fingerprint, vacancy) { @knows(fingerprint, vacancy) }
      }
    }
}

spec fn Jobs.keeps_rows(self, before: Jobs) -> Bool {
  every key: Fingerprint {
    before.fingerprints.row(key) is none or @fingerprints.row(key) == before.fingerprints.row(key)
  }
}

fn Jobs.key(self, fingerprint: Fingerprint) -> Fingerprint {
  (@employers.leader(fingerprint.0), fingerprint.1)
}

// Returns a vacancy that has one of these fingerprints.
pub fn Jobs.find(self, fingerprints: [Fingerprint]) -> Vacancy? {
  claim if result is some(found) {
    any fingerprint in fingerprints { @knows(fingerprint, found) }
  }

  for fingerprint in fingerprints {
    if @fingerprints.get(@key(fingerprint)) is some(vacancy) { return vacancy }
  }

  none
}

// Records that the vacancy has these fingerprints, and merges it with any that has one already.
pub fn Jobs.record(edit self, fingerprints: [Fingerprint], vacancy: Vacancy) {
  claim @keeps(old self) and identical(@employers, old @employers)
  claim every fingerprint in fingerprints { @knows(fingerprint, vacancy) }
  claim if every fingerprint in fingerprints { (old self).knows(fingerprint, vacancy) } {
    identical(self, old self)
  }

  claim every truth: Truth {
    if truth.fits_jobs(old self)
        and every fingerprint in fingerprints { truth.describes(fingerprint, vacancy) } {
      truth.fits_jobs(self)
    }
  }

  for done, fingerprint in fingerprints {
    invariant @keeps(old self)
    invariant every i in 0..done { @knows(fingerprints[i], vacancy) }

    @record_one(fingerprint, vacancy)
  }
}

fn Jobs.record_one(edit self, fingerprint: Fingerprint, vacancy: Vacancy) {
  claim @keeps(old self) and identical(@employers, old @employers) and @knows(fingerprint, vacancy)
  claim if (old self).knows(fingerprint, vacancy) { identical(self, old self) }
  claim every truth: Truth {
    if truth.fits_jobs(old self) and truth.describes(fingerprint, vacancy) { truth.fits_jobs(self) }
  }

  key = @key(fingerprint)
  match @fingerprints.get(key) {
    some(other) => @merge_vacancies(vacancy, other)
    none => @fingerprints.put(key, vacancy)
  }
}

pub fn Jobs.merge_vacancies(edit self, a: Vacancy, b: Vacancy) {
  claim @keeps(old self) and @vacancies.joins(old @vacancies, a, b)
  claim if (old @vacancies).are_one(a, b) { identical(self, old self) }
  claim every truth: Truth {
    if truth.fits_jobs(old self) and truth.are_one_job(a, b) { truth.fits_jobs(self) }
  }

  if @vacancies.size_of(a) < @vacancies.size_of(b) {
    @vacancies.move(a, b)
  } else {
    @vacancies.move(b, a)
  }
}

// Also merges the vacancies that then have a fingerprint in common.
pub fn Jobs.merge_employers(edit self, a: Text, b: Text) {
  claim @keeps(old self) and @employers.joins(old @employers, a, b)
  claim if (old @employers).are_one(a, b) { identical(self, old self) }
  claim every truth: Truth {
    if truth.fits_jobs(old self) and truth.are_one_employer(a, b) { truth.fits_jobs(self) }
  }

  if @employers.leader(a) == @employers.leader(b) { return }
  if @cost_of_moving(a) < @cost_of_moving(b) { @move_employer(a, b) } else { @move_employer(b, a) }
}

fn Jobs.cost_of_moving(self, employer: Text) -> Int {
  @employers.size_of(employer) + @fingerprints.count_under(@employers.leader(employer))
}

fn Jobs.move_employer(edit self, moving: Text, staying: Text) {
  claim @keeps(old self) and @employers.joins(old @employers, moving, staying)
  claim every truth: Truth {
    if truth.fits_jobs(old self) and truth.are_one_employer(moving, staying) {
      truth.fits_jobs(self)
    }
  }

  was = @employers.leader(moving)
  rows = @fingerprints.all().under(was).to_list()
  prove every row in rows { row.0.0 == was and @fingerprints.row(row.0) == some(row.1) }
  prove every clue: Clue {
    if @fingerprints.row((was, clue)) is some(vacancy) { rows.has(((was, clue), vacancy)) }
  }

  @employers.move(moving, staying)
  spec joined = @employers
  for done, ((_, clue), vacancy) in rows {
    invariant identical(@employers, joined)
      and @vacancies.keeps(old @vacancies)
      and @keeps_rows(old self)
    invariant every i in 0..done { @knows((staying, rows[i].0.1), rows[i].1) }
    invariant every truth: Truth {
      if truth.fits_jobs(old self) and truth.are_one_employer(moving, staying) {
        truth.fits_jobs(self)
      }
    }

    @record_one((staying, clue), vacancy)
  }
}
