// The stored postings. A posting is never removed, and only its pay can change, so a digest just
// has to keep its id and its pay.
import server/store
import ./fields { Id, Pay }
import ./jobs { Jobs }
import ./listing { Listing, ListingIndexes, Lookup }
import ./posting { Archived, are_alike, is_same_job, Posting, PostingNumber, Vacancy }
import ./rejection { Rejection }
import ./truth { Truth }
import ./words

// A broad search is compared with every open posting, so this bounds the work of one digest.
const max_open_postings = 200_000

pub type Postings {
  pub readonly latest: PostingNumber = 0,
  pub readonly archive: store.Table<Id, Archived, store.OnDisk> = store.Table(),
  pub readonly open: store.Table<PostingNumber, Listing, store.InMemory, ListingIndexes> =
    store.Table(),
  pub readonly jobs: Jobs = Jobs(),
}

// Earlier builds kept fingerprints in these. An upgrade makes them all again from the archive.
pub Postings is store.Tables { removed = ["fingerprints", "vacancies"] }

pub fn Postings.new() -> Postings { Postings {} }

// ## What always holds

pub spec fn Postings.is_valid(self) -> Bool {
  @latest >= 0
    and @has_valid_archive()
    and @has_valid_listings()
    and every id: Id { @is_recognized(id) }
}

// Each posting has a number of its own.
spec fn Postings.has_valid_archive(self) -> Bool {
  every id: Id {
    if @archive.row(id) is some(stored) {
      stored.posting.id == id and 1 <= stored.number <= @latest and every other: Id {
        if @archive.row(other) is some(second) and second.number == stored.number { other == id }
      }
    }
  }
}

// Each listing is fresh, and has the vacancy that its posting was stored with.
spec fn Postings.has_valid_listings(self) -> Bool {
  every number: PostingNumber {
    @has_fresh_listing(number)
      and if @open.row(number) is some(listing) {
        @archive.row(listing.id)?.vacancy == some(listing.vacancy)
      }
  }
}

// The posting isn't open, or its listing is what the current rules make of it.
pub spec fn Postings.has_fresh_listing(self, number: PostingNumber) -> Bool {
  if @open.row(number) is some(listing) {
    @archive.row(listing.id) is some(stored)
      and stored.number == number
      and stored.corrected().listing(listing.vacancy) returns _
      and listing == stored.corrected().listing(listing.vacancy)
  }
}

// There's no such posting, or its reposts belong to its vacancy.
pub spec fn Postings.is_recognized(self, id: Id) -> Bool {
  if @archive.row(id) is some(stored) {
    stored.posting.fingerprints() returns _ and every fingerprint in stored.posting.fingerprints() {
      @jobs.knows(fingerprint, stored.vacancy)
    }
  }
}

// The same postings are stored and open, and no vacancy or employer is split.
pub spec fn Postings.keeps(self, before: Postings) -> Bool {
  @latest == before.latest
    and identical(@archive, before.archive)
    and @jobs.keeps(before.jobs)
    and every number: PostingNumber {
      @open.row(number)?.id == before.open.row(number)?.id
        and @open.row(number)?.vacancy == before.open.row(number)?.vacancy
    }
}

pub spec fn Postings.is_open(self, id: Id) -> Bool {
  any number: PostingNumber { @open.row(number) is some(listing) and listing.id == id }
}

pub spec fn Postings.are_one(self, a: Vacancy, b: Vacancy) -> Bool { @jobs.vacancies.are_one(a, b) }

// The spelling of the employer's name that the posting came under.
pub spec fn Postings.name_on(self, id: Id) -> Text? {
  stored = @archive.row(id) else return none
  stored.posting.employer_spelling()
}

// This is the same for all of an employer's names.
pub spec fn Postings.employer_of(self, id: Id) -> Text? {
  name = @name_on(id) else return none
  @jobs.employers.leader_of(name)
}

pub spec fn Postings.are_same_job(self, a: Id, b: Id) -> Bool {
  @archive.row(a) is some(first)
    and @archive.row(b) is some(second)
    and is_same_job(first.posting, second.posting)
}

// An employer's postings that are alike have one vacancy, under any of its names, and however long
// ago either closed. Every posting is recognized in a valid store, and in one that's been upgraded.
pub proof fn reposts_share_a_vacancy(postings: Postings, a: Id, b: Id) {
  require postings.is_recognized(a), postings.is_recognized(b)

  claim if postings.archive.row(a) is some(first)
      and postings.archive.row(b) is some(second)
      and postings.jobs.employers.are_one(
        words.spelling(first.posting.employer),
        words.spelling(second.posting.employer),
      )
      and are_alike(first.posting, second.posting) {
    postings.are_one(first.vacancy, second.vacancy)
  }
}

// ## Changes

// Sending the same posting again changes nothing, so the board can retry. That doesn't reopen it,
// or undo a change of pay.
pub fn Postings.add(edit self, posting: Posting, max_open: Int = max_open_postings) -> Archived {
  claim succeeds
    == if (old @archive).row(posting.id) is some(earlier) {
      earlier.is_repeated_by(posting)
    } else {
      (old @open).count_in(:all) < max_open
    }

  claim if succeeds and (old self).is_valid() { @is_valid() }
  claim every number: PostingNumber {
    if succeeds and (old self).has_fresh_listing(number) { @has_fresh_listing(number) }
  }

  claim @jobs.keeps(old @jobs) and identical(@jobs.employers, old @jobs.employers)
  claim every id: Id {
    if succeeds and (old self).is_recognized(id) { @is_recognized(id) }
  }

  claim every truth: Truth {
    if succeeds and truth.fits_board(old self) and truth.fits_posting(posting, result.number) {
      truth.fits_board(self)
    }
  }

  if @archive.get(posting.id) is some(earlier) {
    if posting != earlier.posting and posting != earlier.corrected() { fail Rejection.conflict }
    return earlier
  }

  if @open.size() >= max_open { fail Rejection.too_many_postings }

  number = @latest + 1
  @latest = number
  fingerprints = posting.fingerprints()
  vacancy = @jobs.find(fingerprints) else Vacancy(number)
  @jobs.record(fingerprints, vacancy)

  archived = Archived { number, vacancy, posting }
  @archive.insert(posting.id, archived)
  @open.insert(number, posting.listing(vacancy))
  archived
}

pub fn Postings.close(edit self, id: Id) {
  claim succeeds == ((old @archive).row(id) is not none)
  claim if succeeds and (old self).is_valid() { @is_valid() and not @is_open(id) }

  archived = @archive.get(id) else fail Rejection.no_posting
  @open.remove(archived.number)
}

// Returns the posting's new listing, or none if it's closed or already has that pay.
pub fn Postings.set_pay(edit self, id: Id, pay: Pay?) -> Listing? {
  claim succeeds == ((old @archive).row(id) is not none)
  claim if (old self).is_valid() { @is_valid() }
  claim every number: PostingNumber {
    if (old self).has_fresh_listing(number) { @has_fresh_listing(number) }
  }

  claim every number: PostingNumber {
    if succeeds {
      @open.row(number) == (old @open).row(number) or @open.row(number) == result
    }
  }

  claim every number: PostingNumber { @open.row(number)?.id == (old @open).row(number)?.id }
  claim @archive.differs_only_at(old @archive, id)
  claim if (old @archive).row(id) is some(was) and was.corrected().pay != pay {
    @archive.row(id) == some(Archived { ..was, pay: :set_to(pay) })
  } else {
    identical(self, old self) and if succeeds { result is none }
  }

  stored = @archive.get(id) else fail Rejection.no_posting
  if stored.corrected().pay == pay { return none }

  @archive.put(id, Archived { ..stored, pay: :set_to(pay) })
  @relist(stored.number)
  @open.get(stored.number)
}

// Returns the number of the vacancy that the two postings then share.
pub fn Postings.merge_vacancies(edit self, id: Id, other: Id) -> Vacancy {
  claim @jobs.keeps(old @jobs)
  claim if (old self).is_valid() { @is_valid() }

  first = @archive.get(id) else fail Rejection.no_posting
  second = @archive.get(other) else fail Rejection.no_posting
  @jobs.merge_vacancies(first.vacancy, second.vacancy)
  @jobs.vacancies.lowest(first.vacancy)
}

// Takes the spellings of the two names.
pub fn Postings.merge_employers(edit self, a: Text, b: Text) {
  claim @jobs.keeps(old @jobs)
  claim if (old self).is_valid() { @is_valid() }
  claim every truth: Truth {
    if truth.fits_board(old self) and truth.are_one_employer(a, b) { truth.fits_board(self) }
  }

  @jobs.merge_employers(a, b)
}

// Records a stored posting's fingerprints by the current rules, which may merge its vacancy. The
// caller passes its row, so that it's read from the disk only once.
pub fn Postings.recognize(edit self, stored: Archived) {
  claim @jobs.keeps(old @jobs)
  claim every id: Id {
    if @archive.row(id) == some(stored) {
      @is_recognized(id) and every truth: Truth {
        if truth.fits_board(old self) { truth.fits_board(self) }
      }
    }
  }

  @jobs.record(stored.posting.fingerprints(), stored.vacancy)
}

// Makes an open posting's listing again, by the current rules and with its current pay.
pub fn Postings.relist(edit self, number: PostingNumber) {
  claim @has_fresh_listing(number)
  claim @open.differs_only_at(old @open, number)
  claim @open.row(number)?.id == (old @open).row(number)?.id
  claim @open.row(number)?.vacancy == (old @open).row(number)?.vacancy
  claim if (old self).is_valid() { identical(self, old self) }

  was = @open.get(number) else return
  stored = @archive.get(was.id) else panic("a posting is never removed")
  if stored.posting.id != was.id { panic("a posting is stored under its own id") }
  if stored.number != number { panic("a posting is listed under its own number") }

  listing = stored.corrected().listing(was.vacancy)
  if listing != was { @open.put(number, listing) }
}

// ## Lookups

// Returns the open listings that a lookup finds, from after this posting. A lookup by pay has the
// earlier ones too.
pub fn Postings.look_up(
  self,
  lookup: Lookup,
  after: PostingNumber,
) -> store.Iter<PostingNumber, Listing, store.InMemory, store.ByIndex<Int>> {
  claim if lookup is :with_term(term) {
    every number: PostingNumber {
      if number > after and @open.row(number) is some(listing) and listing.has_term(term) {
        result.rows_left().get(number) is not none
      }
    }
  }

  claim if lookup is :paying_at_least(least) {
    every number: PostingNumber {
      if @open.row(number) is some(listing) and listing.pay is some(pay) and pay >= least {
        result.rows_left().get(number) is not none
      }
    }
  }

  match lookup {
    :with_term(term) => @open.all_with_key(it => it.term, term).after(after)
    :paying_at_least(least) => @open.all_by(it => it.pay).from(least)
  }
}
