// Brings an earlier build's data up to the current rules, before the server answers any request.
// Each batch is saved along with how far it got, so a start after a crash carries on from there.
// The one thing that may be left for later is in src/respelling.stet.
import server/rules
import ./applicants { keeps_place }
import ./fields { Id }
import ./memory
import ./outbox { Outbox }
import ./posting { PostingNumber }
import ./postings { Postings }
import ./progress { Progress, Stage }
import ./respelling
import ./searches { Searches }
import ./state { database, State }
import ./truth { Truth }

// A batch's old and new rows are in memory together.
const rows_per_change = 100

pub fn run() {
  loop {
    stage = database.state().progress.next_stage()
    if stage is :done { return }
    if stage is :compact_and_count and not is_new(database.state()) { compact() }

    database.change(rules.no_caller(), (state, tx) => {
      tx.allow_when_full()  // That's enough for a full store, unless many of its rows grow.
      step(edit state, tx.now, rows_per_change)
    }) catch e {
      Log.line("the upgrade will carry on at the next start. If memory is full, raise STET_MEMORY")
      fail e
    }
  }
}

fn is_new(state: State) -> Bool {
  state.postings.latest == 0 and state.outbox.applicants.size() == 0
}

// Until the log is rewritten, a start reads each row that was changed twice. That's no reason not
// to serve, and the store's upkeep rewrites it sooner or later.
fn compact() {
  database.erase_removed_data() catch e { Log.line("the upgrade couldn't compact the store: {e}") }
}

// Does the next batch, of up to `limit` rows.
pub fn step(edit state: State, now: Moment, limit: Int) {
  proved require limit > 0

  claim if (old state).has_true_progress() { succeeds and state.has_true_progress() }
  claim if succeeds and has_woken_so_far(old state) { has_woken_so_far(state) }
  claim if succeeds { keeps_records(old state, state, now) }
  claim if succeeds and (old state).is_valid() { state.is_valid() }
  claim if (old state).progress.next_stage() is :done { state.progress.next_stage() is :done }
  claim every truth: Truth {
    if succeeds
        and truth.fits_board((old state).postings)
        and respelling.can_be_respelled((old state).postings, truth) {
      truth.fits_board(state.postings)
    }
  }

  stage: Stage = match state.progress.next_stage() {
    :employers(after) => respell_employers(edit state.postings, after, limit)
    :fingerprints(after) => recognize(edit state.postings, after, limit)
    :listings(after) => relist(edit state.postings, after, limit)
    :searches(after) => remake_criteria(edit state.searches, after, limit)
    :applicants(after) => wake(edit state.outbox, after, limit, now)
    :compact_and_count => count_memory(edit state)
    :done => :done
  }

  state.progress = Progress { edition: progress.edition, stage }
}

fn respell_employers(edit board: Postings, after: Text?, limit: Int) -> Stage {
  claim result is :employers(_) | :fingerprints(none)
  claim board.keeps(old board)
  claim if (old board).is_valid() { board.is_valid() }
  claim every truth: Truth {
    if truth.fits_board(old board) and respelling.ignores_gaps_in_initials(truth) {
      truth.fits_board(board)
    }
  }

  spellings = board.jobs.employers.merged_after(after, limit)
  for saved in spellings { respelling.join_by_spelling(edit board, saved) }

  if spellings.last() is some(last) { :employers(last) } else { :fingerprints(none) }
}

fn recognize(edit board: Postings, after: Id?, limit: Int) -> Stage {
  proved require limit > 0

  claim result is :fingerprints(_) | :listings(none)
  claim every id: Id {
    if result.is_past_posting(id) {
      board.is_recognized(id)
        or (Stage.fingerprints(after).is_past_posting(id) and not (old board).is_recognized(id))
    }
  }

  claim board.keeps(old board)
  claim if (old board).is_valid() { board.is_valid() }
  claim every truth: Truth {
    if truth.fits_board(old board) and respelling.can_be_respelled(old board, truth) {
      truth.fits_board(board)
    }
  }

  ids = board.archive.all().after(after).limit(limit).keys()
  for done, id in ids {
    invariant board.jobs.keeps((old board).jobs)
    invariant every i in 0..done { board.is_recognized(ids[i]) }

    stored = board.archive.get(id) else panic("its id was just listed")
    respelling.join_by_name(edit board, stored.posting.employer)
    board.recognize(stored)
  }

  if ids.last() is some(last) { :fingerprints(last) } else { :listings(none) }
}

fn relist(edit board: Postings, after: PostingNumber?, limit: Int) -> Stage {
  proved require limit > 0

  claim result is :listings(_) | :searches(none)
  claim every number: PostingNumber {
    if result.is_past_listing(number) {
      board.has_fresh_listing(number)
        or (Stage.listings(after).is_past_listing(number)
          and not (old board).has_fresh_listing(number))
    }
  }

  claim board.keeps(old board)
  claim if (old board).is_valid() { identical(board, old board) }

  numbers = board.open.all().after(after).limit(limit).keys()
  for done, number in numbers {
    invariant every i in 0..done { board.has_fresh_listing(numbers[i]) }
    invariant every other: PostingNumber {
      if (old board).has_fresh_listing(other) { board.has_fresh_listing(other) }
    }

    board.relist(number)
  }

  if numbers.last() is some(last) { :listings(last) } else { :searches(none) }
}

fn remake_criteria(edit searches: Searches, after: (Id, Id)?, limit: Int) -> Stage {
  proved require limit > 0

  claim result is :searches(_) | :applicants(none)
  claim every key: (Id, Id) {
    if result.is_past_search(key) {
      searches.has_fresh_criteria(key)
        or (Stage.searches(after).is_past_search(key)
          and not (old searches).has_fresh_criteria(key))
    }
  }

  claim keeps_searches(old searches, searches)
  claim if (old searches).is_valid() { identical(searches, old searches) }

  keys = searches.saved.all().after(after).limit(limit).keys()
  for done, key in keys {
    invariant every i in 0..done { searches.has_fresh_criteria(keys[i]) }
    invariant every other: (Id, Id) {
      if (old searches).has_fresh_criteria(other) { searches.has_fresh_criteria(other) }
    }

    searches.remake_criteria(key)
  }

  if keys.last() is some(last) { :searches(last) } else { :applicants(none) }
}

// Anyone may have gained a match. `next` sets aside again those who haven't.
fn wake(edit outbox: Outbox, after: Id?, limit: Int, now: Moment) -> Stage {
  proved require limit > 0

  claim succeeds and result is :applicants(_) | :compact_and_count
  claim every id: Id {
    if succeeds and outbox.is_caught_up(id) {
      (old outbox).is_caught_up(id)
        and (Stage.applicants(after).is_past_applicant(id) or not result.is_past_applicant(id))
    }
  }

  claim keeps_outbox(old outbox, outbox, now)
  claim if (old outbox).is_valid() { outbox.is_valid() }

  ids = outbox.applicants.all().after(after).limit(limit).keys()
  for id in ids { outbox.wake(id, now) }
  if ids.last() is some(last) { :applicants(last) } else { :compact_and_count }
}

// An earlier build may have kept no count, and the stages above change rows without charging them.
fn count_memory(edit state: State) -> Stage {
  state.row_bytes = memory.count_all(state)
  :done
}

// So nobody is set aside when the upgrade ends.
spec fn has_woken_so_far(state: State) -> Bool {
  every id: Id {
    if state.progress.next_stage().is_past_applicant(id) { not state.outbox.is_caught_up(id) }
  }
}

spec fn keeps_records(before: State, after: State, now: Moment) -> Bool {
  after.postings.keeps(before.postings)
    and keeps_searches(before.searches, after.searches)
    and keeps_outbox(before.outbox, after.outbox, now)
}

// Each search keeps its text and its starting point.
spec fn keeps_searches(before: Searches, after: Searches) -> Bool {
  every key: (Id, Id) {
    after.saved.row(key)?.search == before.saved.row(key)?.search
      and after.saved.row(key)?.after == before.saved.row(key)?.after
  }
}

// Digests, what was given, subscriptions and turns all stay.
spec fn keeps_outbox(before: Outbox, after: Outbox, now: Moment) -> Bool {
  identical(after.digests, before.digests)
    and identical(after.given, before.given)
    and every id: Id {
      after.is_subscribed(id) == before.is_subscribed(id)
        and keeps_place(before.applicants.row(id), after.applicants.row(id), now)
    }
}
