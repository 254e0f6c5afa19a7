// Carries out the requests, and replies only once their changes are on disk.
import error
import server/rules
import server/store
import ./access { Role }
import ./actions { Outcome }
import ./memory
import ./queries
import ./protocol { problem, Reply, Request }
import ./rejection { Rejection }
import ./respelling
import ./state { database }

pub fn respond(role: Role, request: Request) -> Reply {
  // No failure is answered as a success.
  claim result is :error(_) or any run(_, _) returned reply { reply == result }
  claim before run(caller, asked) { caller == role and identical(asked, request) }

  run(role, request) catch e {
    match e {
      Rejection(reason) => {
        if reason is :unavailable {
          Log.line("memory is full, so a request to add to it was refused")
        }

        problem(reason.name, reason.message)
      }
      error.Error(failure) => {
        Log.line("the store failed: {failure}")
        if failure.cause is :rejected {
          problem("internal", "the store refused the change, and the server's log says why")
        } else if failure.had_no_effect() {
          problem("unavailable", "the store can't do that now, so try again later")
        } else {
          problem("uncertain", "the change may have been saved, and it's safe to send it again")
        }
      }
    }
  }
}

fn run(role: Role, request: Request) -> Reply {
  // The only change that's made is the one that was asked for, and `ok` means that it was saved.
  claim before change(made) {
    identical(made, request) and role == access.role_for(request)
  }

  claim if succeeds and result is :ok { change returned :done }
  claim if succeeds and result is :nothing_due { last change returned :handout(:nobody_ready) }

  // A digest is shown only once its handout has been saved.
  claim before queries.handout(_, id) {
    last change returned :handout(:handed_out(saved)) and saved == id
  }

  claim if succeeds and result is :digest(_) { last change returned :handout(:handed_out(_)) }

  if role != access.role_for(request) { fail Rejection.forbidden }

  match request {
    :profile(asked) => :profile(queries.profile(database.state(), asked.applicant))
    :history(asked) => :history(
      store.read_state(
        database.state(),
        state => queries.history(state, asked.applicant, asked.after),
      )
    )
    else => {
      // An earlier build may have merged this request's employer under another spelling.
      respelling.join_names_in(request)
      change_and_reply(request)
    }
  }
}

// A `next` may take several changes, and any other request takes one.
fn change_and_reply(request: Request) -> Reply {
  var patience = memory.Patience(request)
  loop {
    outcome = change_patiently(request, edit patience)
    if reply_for(outcome) is some(reply) { return reply }
  }
}

// Returns none if the request is unfinished.
fn reply_for(outcome: Outcome) -> Reply? {
  match outcome {
    :done => :ok
    :posted(posted) => :posted(posted)
    :merged(merged) => :merged(merged)
    :handout(:handed_out(id)) =>
      :digest(store.read_state(database.state(), state => queries.handout(state, id)))
    :handout(:nobody_ready) => :nothing_due
    :handout(:unfinished) => none
  }
}

fn change_patiently(request: Request, edit patience: memory.Patience) -> Outcome {
  loop {
    return change(request) catch error.Error(e) {
      if patience.wait_out(e) { continue }
      fail e
    }
  }
}

// Applies a request to a draft of the State, which is discarded if it fails.
fn change(request: Request) -> Outcome {
  claim before actions.apply(_, applied, _, _) { identical(applied, request) }
  claim if succeeds {
    any actions.apply(_, _, _, _) returned outcome { outcome == result }
  }

  allowed = memory.allowance(request, memory.limit())
  may_use_reserve = memory.may_use_reserve(request)
  database.change(rules.no_caller(), (state, tx) => {
    if may_use_reserve { tx.allow_when_full() }
    before = copy state
    outcome = actions.apply(edit state, request, tx.now, () => tx.new_id())
    memory.charge(edit state, before, allowed)
    outcome
  })
}
