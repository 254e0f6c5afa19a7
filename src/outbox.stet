// The applicants and their digests. Only this module can edit them.
import server/store
import ./applicants { Applicant, day, DigestId }
import ./fields { Id }
import ./groups { Groups }
import ./posting { PostingNumber, StatedPay, Vacancy }
import ./rejection { Rejection }

// One posting in a digest, with the names of the searches that matched it.
pub data Entry {
  posting: Id,
  number: PostingNumber,
  vacancy: Vacancy,
  searches: List<Id>,
  pay: StatedPay = :as_posted,  // as it was when the digest was built
}

pub data Digest { applicant: Id, built: Moment, entries: List<Entry>, confirmed: Moment? = none }

data ApplicantIndexes { ready_at: store.Index<Moment> }

ApplicantIndexes is store.Indexes<Id, Applicant> {
  fn add_keys(edit self, _id: Id, applicant: Applicant) {
    if applicant.is_queued() { @ready_at.add(applicant.ready_at) }
  }
}

data DigestIndexes { confirmed_for: store.Index<Id> }

DigestIndexes is store.Indexes<DigestId, Digest> {
  fn add_keys(edit self, _id: DigestId, digest: Digest) {
    if digest.confirmed is not none { @confirmed_for.add(digest.applicant) }
  }
}

pub type Outbox {
  pub readonly applicants: store.Table<Id, Applicant, store.InMemory, ApplicantIndexes> =
    store.Table(),
  pub readonly digests: store.Table<DigestId, Digest, store.OnDisk, DigestIndexes> = store.Table(),

  // The digest in which an applicant was given a vacancy. It counts from when the digest is built,
  // since one that isn't confirmed may still have been sent.
  pub readonly given: store.Table<(Id, Vacancy), DigestId, store.OnDisk> = store.Table(),
}

pub Outbox is store.Tables

pub fn Outbox.new() -> Outbox { Outbox {} }

// ## What always holds

pub spec fn Outbox.is_valid(self) -> Bool {
  @holds_unconfirmed_digests() and @keeps_days_apart() and @records_what_was_given()
}

// A digest is held by its applicant, and by nobody else, for as long as it's unconfirmed.
spec fn Outbox.holds_unconfirmed_digests(self) -> Bool {
  every id: DigestId {
    if @digests.row(id) is some(digest) {
      @applicants.row(digest.applicant) is some(applicant)
        and (digest.confirmed is none) == (applicant.phase == :holding(id))
    }
  }
    and every who: Id {
      if @applicants.row(who) is some(applicant) and applicant.phase is :holding(id) {
        @digests.row(id) is some(digest) and digest.applicant == who
      }
    }
}

// After a digest is confirmed, the applicant's next turn is on a later day, and so is any later
// digest.
spec fn Outbox.keeps_days_apart(self) -> Bool {
  every id: DigestId {
    if @digests.row(id) is some(digest) and digest.confirmed is some(at) {
      digest.built <= at
        and if @applicants.row(digest.applicant) is some(applicant) {
          applicant.phase is :holding(_) or day(at) < day(applicant.ready_at)
        }
    }
  }
    and every a: DigestId {
      every b: DigestId {
        if a != b
            and @digests.row(a) is some(first)
            and @digests.row(b) is some(second)
            and first.applicant == second.applicant {
          ends_before(first, second) or ends_before(second, first)
        }
      }
    }
}

spec fn ends_before(earlier: Digest, later: Digest) -> Bool {
  earlier.confirmed is some(at) and day(at) < day(later.built)
}

// `given` has just the vacancies that are in digests, so it neither repeats nor withholds one.
spec fn Outbox.records_what_was_given(self) -> Bool {
  every id: DigestId {
    if @digests.row(id) is some(digest) {
      every entry in digest.entries { @given.row((digest.applicant, entry.vacancy)) == some(id) }
    }
  }
    and every key: (Id, Vacancy) {
      if @given.row(key) is some(id) {
        @digests.row(id) is some(digest)
          and digest.applicant == key.0
          and any entry in digest.entries { entry.vacancy == key.1 }
      }
    }
}

// Two of an applicant's digests are never built on one day, confirmed on one day, or held at once.
pub proof fn one_digest_a_day(outbox: Outbox, a: DigestId, b: DigestId) {
  require outbox.is_valid(), a != b

  claim if outbox.digests.row(a) is some(first)
      and outbox.digests.row(b) is some(second)
      and first.applicant == second.applicant {
    day(first.built) != day(second.built)
      and (first.confirmed is not none or second.confirmed is not none)
      and if first.confirmed is some(x) and second.confirmed is some(y) { day(x) != day(y) }
  }
}

// ## Applicants

pub fn Outbox.applicant(self, id: Id) -> Applicant {
  @applicants.get(id) else fail Rejection.no_applicant
}

pub spec fn Outbox.is_known(self, id: Id) -> Bool { @applicants.row(id) is not none }

pub spec fn Outbox.is_subscribed(self, id: Id) -> Bool {
  @applicants.row(id) is some(applicant) and applicant.is_subscribed
}

pub spec fn Outbox.is_caught_up(self, id: Id) -> Bool {
  @applicants.row(id) is some(applicant) and applicant.phase is :caught_up
}

// Whether a new digest may be built for this applicant.
pub spec fn Outbox.is_due(self, id: Id, now: Moment) -> Bool {
  @applicants.row(id) is some(applicant)
    and applicant.is_subscribed
    and applicant.phase is :waiting
    and applicant.ready_at <= now
}

spec fn Outbox.has_same_turn(self, before: Outbox, id: Id) -> Bool {
  @applicants.row(id)?.phase == before.applicants.row(id)?.phase
    and @applicants.row(id)?.ready_at == before.applicants.row(id)?.ready_at
}

pub fn Outbox.check_known(self, id: Id) {
  if not @applicants.has(id) { fail Rejection.no_applicant }
}

fn Outbox.update_applicant(edit self, id: Id, make_edit: fn(edit Applicant)) {
  if not @applicants.update(id, make_edit) { fail Rejection.no_applicant }
}

// Adds the applicant if they're new.
pub fn Outbox.subscribe(edit self, id: Id, now: Moment) {
  claim if succeeds and (old self).is_valid() { @is_valid() }
  claim succeeds
  claim every other: Id {
    @is_subscribed(other) == (other == id or (old self).is_subscribed(other))
  }

  claim every other: Id {
    if other == id and not (old self).is_known(id) {
      @applicants.row(id) is some(joined) and joined.phase is :waiting and joined.ready_at == now
    } else {
      @has_same_turn(old self, other)
    }
  }

  if not @applicants.has(id) { @applicants.insert(id, Applicant(now)) }
  @update_applicant(id, applicant => applicant.subscribe())
}

pub fn Outbox.unsubscribe(edit self, id: Id) {
  claim if succeeds and (old self).is_valid() { @is_valid() }
  claim succeeds == (old self).is_known(id)
  claim every other: Id {
    @is_subscribed(other) == (other != id and (old self).is_subscribed(other))
      and @has_same_turn(old self, other)
  }

  @update_applicant(id, applicant => applicant.unsubscribe())
}

pub fn Outbox.catch_up(edit self, ids: [Id]) {
  claim if every id in ids { (old self).is_known(id) } { succeeds }
  claim every id: Id {
    @applicants.row(id) == (old @applicants).row(id)
      or (ids.has(id)
        and (old @applicants).row(id) is some(was)
        and @applicants.row(id) is some(now)
        and was.phase is :waiting
        and now.phase is :caught_up
        and now.is_subscribed == was.is_subscribed
        and now.ready_at == was.ready_at)
  }

  claim if succeeds and (old self).is_valid() { @is_valid() }

  for id in ids { @update_applicant(id, applicant => applicant.catch_up()) }
}

// Puts an applicant who had caught up back in the queue.
pub fn Outbox.wake(edit self, id: Id, now: Moment) {
  claim succeeds == (old self).is_known(id)
  claim every other: Id { @is_known(other) == (old self).is_known(other) }
  claim if succeeds { not @is_caught_up(id) }
  claim every other: Id {
    if @is_caught_up(other) { (old self).is_caught_up(other) }
  }

  claim if succeeds and (old self).is_valid() { @is_valid() }

  if @applicant(id).phase is :caught_up { @update_applicant(id, applicant => applicant.wake(now)) }
}

pub spec fn Outbox.has_nobody_ready(self, now: Moment) -> Bool {
  every id: Id {
    if @applicants.row(id) is some(applicant) and applicant.is_subscribed {
      applicant.phase is :caught_up or applicant.ready_at > now
    }
  }
}

// Returns up to `limit` applicants who are due a digest or a retry, longest waiting first.
pub fn Outbox.ready(self, now: Moment, limit: Int) -> List<Id> {
  claim every id in result {
    @applicants.row(id) is some(applicant)
      and applicant.is_subscribed
      and applicant.phase is not :caught_up
      and applicant.ready_at <= now
  }

  claim if result.is_empty() and limit > 0 { @has_nobody_ready(now) }

  @applicants.all_by(it => it.ready_at).through(now).limit(limit).keys()
}

// The posting is in one of the applicant's digests.
pub spec fn Outbox.was_sent(self, applicant: Id, posting: Id) -> Bool {
  any id: DigestId {
    @digests.row(id) is some(digest)
      and digest.applicant == applicant
      and any entry in digest.entries { entry.posting == posting }
  }
}

// The applicant has been given some part of the vacancy.
pub spec fn Outbox.was_given(
  self,
  applicant: Id,
  vacancy: Vacancy,
  merged: Groups<Vacancy>,
) -> Bool {
  any part: Vacancy {
    @given.row((applicant, part)) is not none and merged.are_one(part, vacancy)
  }
}

// Returns each one's leader.
pub fn Outbox.vacancies_given_to(self, applicant: Id, merged: Groups<Vacancy>) -> Set<Vacancy> {
  claim every vacancy: Vacancy {
    result.has(merged.leader_of(vacancy)) == @was_given(applicant, vacancy, merged)
  }

  var leaders = Set<Vacancy>()
  for row in @given.all().under(applicant) {
    invariant every part: Vacancy {
      if @given.row((applicant, part)) is not none {
        leaders.has(merged.leader_of(part)) or _rest.rows_left().get((applicant, part)) is not none
      }
    }

    invariant every vacancy: Vacancy {
      if leaders.has(merged.leader_of(vacancy)) { @was_given(applicant, vacancy, merged) }
    }

    invariant every key: (Id, Vacancy) {
      if _rest.rows_left().get(key) is not none {
        key.0 == applicant and @given.row(key) is not none
      }
    }

    leaders.add(merged.leader(row.key().1))
  }

  leaders
}

// ## Digests

pub fn Outbox.digest(self, id: DigestId) -> Digest {
  @digests.get(id) else fail Rejection.no_digest
}

// Returns up to `limit` of an applicant's confirmed digests, oldest first.
pub fn Outbox.confirmed_digests(
  self,
  applicant: Id,
  after: DigestId?,
  limit: Int,
) -> List<(DigestId, Digest)> {
  @digests
    .all_with_key(it => it.confirmed_for, applicant)
    .after(after else "")
    .limit(limit)
    .to_list()
}

// Saves a new digest, and records its first handout.
pub fn Outbox.hold(edit self, id: DigestId, applicant: Id, entries: List<Entry>, now: Moment) {
  claim if succeeds and (old self).is_valid() and (old self).is_due(applicant, now) { @is_valid() }
  claim every entry in entries { @given.row((applicant, entry.vacancy)) == some(id) }
  claim every key: (Id, Vacancy) {
    (old @given).row(key) is none or @given.row(key) == (old @given).row(key)
  }

  for done, entry in entries {
    invariant every key: (Id, Vacancy) {
      @given.row(key) == (old @given).row(key)
        or (@given.row(key) == some(id)
          and key.0 == applicant
          and any i in 0..done { entries[i].vacancy == key.1 })
    }

    @given.insert((applicant, entry.vacancy), id)
  }

  @digests.insert(id, Digest { applicant, built: now, entries })
  @update_applicant(applicant, row => row.hand_out(id, now))
}

// The digest isn't confirmed, and its applicant is subscribed.
pub spec fn Outbox.may_hand_out(self, id: DigestId) -> Bool {
  @digests.row(id) is some(digest)
    and digest.confirmed is none
    and @applicants.row(digest.applicant) is some(applicant)
    and applicant.is_subscribed
}

// Records another handout of a held digest.
pub fn Outbox.retry(edit self, id: DigestId, now: Moment) {
  claim if succeeds and (old self).is_valid() { @is_valid() }
  claim succeeds == (old self).may_hand_out(id)

  digest = @digest(id)
  if digest.confirmed is not none { fail Rejection.confirmed }
  if not @applicant(digest.applicant).is_subscribed { fail Rejection.unsubscribed }
  @update_applicant(digest.applicant, applicant => applicant.hand_out(id, now))
}

// Confirming a digest again changes nothing, even if the applicant has a newer one by then.
pub fn Outbox.confirm(edit self, id: DigestId, now: Moment) {
  claim if succeeds and (old self).is_valid() { @is_valid() }

  digest = @digest(id)
  if digest.confirmed is not none { return }

  // If the clock has been set back, the day that the digest was built is still used up.
  at = max(now, digest.built)
  @update_applicant(digest.applicant, applicant => applicant.confirm(at))
  @digests.put(id, Digest { ..digest, confirmed: at })
}
