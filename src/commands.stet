// Carries out the requests, and replies only once their changes are on disk.
import error
import server/rules
import server/saved_state { Tx }
import server/store
import ./access { Role }
import ./actions
import ./applicants { DigestId }
import ./handouts
import ./queries
import ./protocol { Posted, problem, Reply, Request }
import ./rejection { Rejection }
import ./state { database, State }

pub fn respond(role: Role, request: Request) -> Reply {
  run(role, request) catch e {
    match e {
      Rejection(reason) => problem(reason.name, reason.message)
      error.Error(failure) => {
        Log.line("the store failed: {failure}")
        if failure.cause is :rejected {
          problem("internal", "the store refused the change, and the server's log says why")
        } else if failure.had_no_effect() {
          problem("unavailable", "the store can't do that now, so try again later")
        } else {
          problem("uncertain", "the change may have been saved, and it's safe to send it again")
        }
      }
    }
  }
}

fn run(role: Role, request: Request) -> Reply {
  if role != access.role_for(request) { fail Rejection.forbidden }

  match request {
    :post(posting) => {
      added = change((state, tx) => actions.post(edit state, posting, tx.now))
      :posted(Posted { vacancy: added.vacancy, is_repost: Int(added.vacancy) != added.number })
    }
    :close(posting) => change_even_when_full((state, _) => state.postings.close(posting.id))
    :subscribe(asked) => {
      change((state, tx) => state.outbox.subscribe(asked.applicant, tx.now))
      :ok
    }
    :unsubscribe(asked) =>
      change_even_when_full((state, _) => state.outbox.unsubscribe(asked.applicant))
    :save_search(asked) => {
      change(
        (state, tx) => actions.save_search(
          edit state,
          asked.applicant,
          asked.name,
          asked.search,
          tx.now,
        )
      )
      :ok
    }
    :remove_search(asked) => change_even_when_full(
      (state, _) => actions.remove_search(edit state, asked.applicant, asked.name)
    )
    :profile(asked) => :profile(queries.profile(database.state(), asked.applicant))
    :history(asked) => :history(
      store.read_state(
        database.state(),
        state => queries.history(state, asked.applicant, asked.after),
      )
    )
    :next => hand_out_next()
    :retry(asked) => {
      change((state, tx) => state.outbox.retry(asked.digest, tx.now))
      reply_with_digest(asked.digest)
    }
    :confirm(asked) =>
      change_even_when_full((state, tx) => state.outbox.confirm(asked.digest, tx.now))
  }
}

fn hand_out_next() -> Reply {
  loop {
    match change((state, tx) => handouts.hand_out_next(edit state, tx.now, () => tx.new_id())) {
      :handed_out(id) => return reply_with_digest(id)
      :nobody_ready => return :nothing_due
      :unfinished => {}
    }
  }
}

fn reply_with_digest(id: DigestId) -> Reply {
  :digest(store.read_state(database.state(), state => queries.handout(state, id)))
}

// This is for the changes that stop unwanted mail, which mustn't wait for the operator to make
// room.
fn change_even_when_full(apply: saved_state.Edit<State, (), Rejection>) -> Reply {
  change((state, tx) => {
    tx.allow_when_full()
    apply(edit state, edit tx)
  })

  :ok
}

// Runs `apply` on a draft of the State, which is discarded if it fails.
fn change<T: Copy + Owned>(apply: saved_state.Edit<State, T, Rejection>) -> T {
  database.change(rules.no_caller(), (state, tx) => apply(edit state, edit tx))
}
