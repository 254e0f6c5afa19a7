// Carries out the requests, and replies only once their changes are on disk.
import backoff
import error
import runtime
import system
import server/config
import server/rules
import server/store
import ./access { Role }
import ./actions { Outcome }
import ./applicants { DigestId }
import ./queries
import ./protocol { problem, Reply, Request }
import ./rejection { Rejection }
import ./respelling
import ./room
import ./state { database }

pub fn respond(role: Role, request: Request) -> Reply {
  // No failure is answered as a success.
  claim result is :error(_) or any run(_, _) returned reply { reply == result }
  claim before run(caller, asked) { caller == role and identical(asked, request) }

  run(role, request) catch e {
    match e {
      Rejection(reason) => {
        if reason is :unavailable {
          Log.line("memory is full, so a request to add to it was refused")
        }

        problem(reason.name, reason.message)
      }
      error.Error(failure) => {
        Log.line("the store failed: {failure}")
        if failure.cause is :rejected {
          problem("internal", "the store refused the change, and the server's log says why")
        } else if failure.had_no_effect() {
          problem("unavailable", "the store can't do that now, so try again later")
        } else {
          problem("uncertain", "the change may have been saved, and it's safe to send it again")
        }
      }
    }
  }
}

fn run(role: Role, request: Request) -> Reply {
  // The only change that's made is the one that was asked for, and `ok` means that it was saved.
  claim before change(made) {
    identical(made, request) and role == access.role_for(request)
  }

  claim if succeeds and result is :ok { change returned :done }
  claim if succeeds and result is :nothing_due { last change returned :handout(:nobody_ready) }

  // A digest is shown only once its handout has been saved.
  claim before queries.handout(_, id) {
    last change returned :handout(:handed_out(saved)) and saved == id
  }

  claim if succeeds and result is :digest(_) { last change returned :handout(:handed_out(_)) }

  if role != access.role_for(request) { fail Rejection.forbidden }

  match request {
    :profile(asked) => :profile(queries.profile(database.state(), asked.applicant))
    :history(asked) => :history(
      store.read_state(
        database.state(),
        state => queries.history(state, asked.applicant, asked.after),
      )
    )
    else => {
      respelling.join_names_in(request)  // An earlier build may have merged one, spelled otherwise.
      change_and_reply(request)
    }
  }
}

fn change_and_reply(request: Request) -> Reply {
  var retries = backoff.Backoff.new(max_attempts: 8, first_delay: 50ms)
  loop {
    outcome = change(request) catch error.Error(e) {
      // Memory can be short for a moment, while the store merges its files.
      if e.cause is :no_memory and is_handout(request) and retries.wait() { continue }
      fail e
    }

    match outcome {
      :done => return :ok
      :posted(posted) => return :posted(posted)
      :merged(merged) => return :merged(merged)
      :handout(:handed_out(id)) => return reply_with_digest(id)
      :handout(:nobody_ready) => return :nothing_due
      :handout(:unfinished) => {}
    }
  }
}

fn reply_with_digest(id: DigestId) -> Reply {
  :digest(store.read_state(database.state(), state => queries.handout(state, id)))
}

// Applies a request to a draft of the State, which is discarded if it fails.
fn change(request: Request) -> Outcome {
  claim before actions.apply(_, applied, _, _) { identical(applied, request) }
  claim if succeeds {
    any actions.apply(_, _, _, _) returned outcome { outcome == result }
  }

  allowed = room.allowance(request, runtime.read(:memory_limit) else system.no_limit)

  // A handout may use the store's reserve of memory, but a full disk is no reason to use the
  // disk's.
  may_use_reserve =
    stops_unwanted_mail(request) or (is_handout(request) and not config.has_memory_for_growth())

  database.change(rules.no_caller(), (state, tx) => {
    if may_use_reserve { tx.allow_when_full() }
    before = copy state
    outcome = actions.apply(edit state, request, tx.now, () => tx.new_id())
    room.charge(edit state, before, allowed)
    outcome
  })
}

fn is_handout(request: Request) -> Bool { request is :next | :retry(_) }

// These mustn't wait for the operator to make room.
fn stops_unwanted_mail(request: Request) -> Bool {
  request is :close(_) | :unsubscribe(_) | :remove_search(_) | :confirm(_)
}
