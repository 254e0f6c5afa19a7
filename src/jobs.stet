// What's known about which postings are for the same job.
import server/store
import ./groups { Groups }
import ./postings { Vacancy }

// What tells one of an employer's jobs from the others: a title and a location, or else a
// reference.
pub data Clue { title: Text = "", location: Text = "", reference: Text = "" }

pub Clue is Ordered

// What a repost is recognized by. The text is the spelling of an employer's name.
pub type Fingerprint = (Text, Clue)

pub type Jobs {
  // All of an employer's fingerprints are under its leader. Those under its other names aren't
  // read.
  pub readonly fingerprints: store.Table<Fingerprint, Vacancy, store.OnDisk> = store.Table(),
  pub readonly vacancies: Groups<Vacancy> = Groups(),
  pub readonly employers: Groups<Text> = Groups(),  // by the spellings of their names
}

pub Jobs is store.Tables

pub fn Jobs.new() -> Jobs { Jobs {} }

fn Jobs.key(self, fingerprint: Fingerprint) -> Fingerprint {
  (@employers.leader(fingerprint.0), fingerprint.1)
}

// Returns a vacancy that has one of these fingerprints.
pub fn Jobs.find(self, fingerprints: [Fingerprint]) -> Vacancy? {
  for fingerprint in fingerprints {
    if @fingerprints.get(@key(fingerprint)) is some(vacancy) { return vacancy }
  }

  none
}

// Records that the vacancy has these fingerprints, and merges it with any that has one already.
pub fn Jobs.record(edit self, fingerprints: [Fingerprint], vacancy: Vacancy) {
  for fingerprint in fingerprints {
    key = @key(fingerprint)
    match @fingerprints.get(key) {
      some(other) => @merge_vacancies(vacancy, other)
      none => @fingerprints.put(key, vacancy)
    }
  }
}

pub fn Jobs.merge_vacancies(edit self, a: Vacancy, b: Vacancy) {
  if @vacancies.size_of(a) < @vacancies.size_of(b) {
    @vacancies.move(a, b)
  } else {
    @vacancies.move(b, a)
  }
}

// Also merges the vacancies that then have a fingerprint in common.
pub fn Jobs.merge_employers(edit self, a: Text, b: Text) {
  if @employers.leader(a) == @employers.leader(b) { return }
  if @cost_of_moving(a) < @cost_of_moving(b) { @move_employer(a, b) } else { @move_employer(b, a) }
}

fn Jobs.cost_of_moving(self, employer: Text) -> Int {
  @employers.size_of(employer) + @fingerprints.count_under(@employers.leader(employer))
}

fn Jobs.move_employer(edit self, moving: Text, staying: Text) {
  rows = @fingerprints.all().under(@employers.leader(moving)).to_list()
  @employers.move(moving, staying)
  for (fingerprint, vacancy) in rows { @record([fingerprint], vacancy) }
}
