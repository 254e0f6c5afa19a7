// Brings an earlier build's data up to the current rules, before the server answers any request.
// Each batch is saved along with how far it got, so a start after a crash carries on from there.
import server/rules
import ./progress { Progress, Stage }
import ./state { database, State }

// A batch's old and new rows are in memory together.
const rows_per_change = 100

pub fn run() {
  loop {
    stage = database.state().progress.next_stage()
    if stage is :done { return }
    if stage is :compaction and not is_new(database.state()) { compact() }

    database.change(rules.no_caller(), (state, tx) => {
      tx.allow_when_full()  // or a full server couldn't start, even to be told to make room
      step(edit state, tx.now, rows_per_change)
    })
  }
}

fn is_new(state: State) -> Bool {
  state.postings.latest == 0 and state.outbox.applicants.size() == 0
}

// Until the log is rewritten, a start reads each row that was changed twice. That's no reason not
// to serve, and the store's upkeep rewrites it sooner or later.
fn compact() {
  database.erase_removed_data() catch e { Log.line("the upgrade couldn't compact the store: {e}") }
}

// Does the next batch, of up to `limit` rows.
pub fn step(edit state: State, now: Moment, limit: Int) {
  stage: Stage = match state.progress.next_stage() {
    :listings(after) => {
      numbers = state.postings.open.all().after(after).limit(limit).keys()
      for number in numbers { state.postings.relist(number) }
      if numbers.last() is some(last) { :listings(last) } else { :searches(none) }
    }
    :searches(after) => {
      keys = state.searches.saved.all().after(after).limit(limit).keys()
      for key in keys { state.searches.remake_criteria(key) }
      if keys.last() is some(last) { :searches(last) } else { :applicants(none) }
    }

    // Anyone may have gained a match. `next` sets aside again those who haven't.
    :applicants(after) => {
      ids = state.outbox.applicants.all().after(after).limit(limit).keys()
      for id in ids { state.outbox.wake(id, now) }
      if ids.last() is some(last) { :applicants(last) } else { :compaction }
    }
    :compaction | :done => :done
  }

  state.progress = Progress { edition: progress.edition, stage }
}
