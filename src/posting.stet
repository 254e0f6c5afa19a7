// One posting: what the board sends, how it's stored, and what makes another a repost of it.
import json { Json }
import ./fields { Description, Id, Link, Pay }
import ./jobs { Clue, Fingerprint }
import ./listing { Listing }
import ./words { Name, WordSet }

// A posting as the board sends it.
pub data Posting is Json {
  id: Id,
  employer: Name,
  title: Name,
  location: Name,
  pay: Pay? = none,
  description: Description = "",
  link: Link = "",
  reference: Id? = none,  // the employer's own code for the job
}

// Postings are numbered from 1, in the order that they arrive.
pub type PostingNumber = Int

// A posting and its reposts advertise one vacancy, which has the number of the first. A merge
// doesn't rewrite the numbers that are stored, so compare them through `Jobs.vacancies`.
pub type Vacancy = distinct Int

// The pay to show a posting with. All that earlier builds saved is read as `as_posted`.
pub type StatedPay = as_posted | set_to(Pay?)

pub data Archived {
  number: PostingNumber,
  vacancy: Vacancy,
  posting: Posting,  // as it was first sent
  pay: StatedPay = :as_posted,
}

pub fn Posting.listing(self, vacancy: Vacancy) -> Listing {
  Listing {
    id: @id,
    vacancy,
    employer: words.spelling(@employer),
    pay: @pay,
    places: words.places(@location),
    title_words: WordSet(@title),
    words: WordSet("{@title} {@employer} {@description}"),
  }
}

// ## Pay

pub fn Posting.stating(self, pay: StatedPay) -> Posting {
  match pay {
    :as_posted => self
    :set_to(amount) => Posting { ..self, pay: amount }
  }
}

// Returns the posting with the pay that it has now.
pub fn Archived.corrected(self) -> Posting { @posting.stating(@pay) }

// They differ in nothing but pay, and that's the first pay or the current one.
pub spec fn Archived.is_repeated_by(self, posting: Posting) -> Bool {
  Posting { ..posting, pay: @posting.pay } == @posting
    and (posting.pay == @posting.pay or posting.pay == @corrected().pay)
}

// ## Reposts

// To a proof, this is none if working out the spelling runs out of memory.
pub fn Posting.employer_spelling(self) -> Text? { words.spelling(@employer) }

pub fn Posting.fingerprints(self) -> List<Fingerprint> {
  employer = words.spelling(@employer)
  wording = Clue { title: words.spelling(@title), location: words.spelling(@location) }
  reference = @reference else return [(employer, wording)]
  [(employer, wording), (employer, Clue { reference })]
}

// They're for one job, whatever has been merged.
pub spec fn is_same_job(a: Posting, b: Posting) -> Bool {
  words.spelling(a.employer) == words.spelling(b.employer) and are_alike(a, b)
}

// They have the same title and location, or the same reference.
pub spec fn are_alike(a: Posting, b: Posting) -> Bool {
  (words.spelling(a.title) == words.spelling(b.title)
      and words.spelling(a.location) == words.spelling(b.location))
    or (a.reference is not none and a.reference == b.reference)
}
