// Subscribing and unsubscribing, and saving, replacing and removing searches.
import server/scenarios { day, move_clock }
import ../main { with_server }
import ./support/clients {
  add_applicant, close, confirm, deliver, for_bakers, post, restart_after_kill, send,
}
import ./support/replies { handout_in, ids_in, nothing_due, ok, outcome }
import ./support/requests

with scenarios

test "only subscribing adds an applicant" {
  with_server(() => {
    for request in [
      requests.save_search("ann", "any", `{}`),
      requests.remove_search("ann", "any"),
      requests.unsubscribe("ann"),
      requests.profile("ann"),
      requests.history("ann"),
    ] {
      expect outcome(send("board", request)) == "no_applicant"
    }
  })
}

test "unsubscribing stops handouts, and subscribing again resumes them" {
  with_server(() => {
    add_applicant("ann", for_bakers)
    post("p1", "Acme", "Baker")
    expect send("board", requests.unsubscribe("ann")) == ok
    expect send("mailer", requests.next) == nothing_due

    expect send("board", requests.subscribe("ann")) == ok
    first = send("mailer", requests.next)
    expect send("board", requests.unsubscribe("ann")) == ok
    move_clock(day)
    expect send("mailer", requests.next) == nothing_due

    expect send("board", requests.subscribe("ann")) == ok
    expect send("mailer", requests.next) == first
    expect ids_in(handout_in(first)) == ["p1"]
  })
}

test "after unsubscribing, a digest can be confirmed but not retried" {
  with_server(() => {
    add_applicant("ann", for_bakers)
    post("p1", "Acme", "Baker")
    id = handout_in(send("mailer", requests.next)).digest
    expect send("board", requests.unsubscribe("ann")) == ok
    expect outcome(send("mailer", requests.retry(id))) == "unsubscribed"
    confirm(id)

    expect send("board", requests.subscribe("ann")) == ok
    expect outcome(send("mailer", requests.retry(id))) == "confirmed"
    expect outcome(send("mailer", requests.retry("made-up"))) == "no_digest"
  })
}

test "whoever subscribes again gets what was posted meanwhile and is still open, after a kill" {
  with_server(() => {
    add_applicant("ann", `{}`)
    expect send("mailer", requests.next) == nothing_due
    expect send("board", requests.unsubscribe("ann")) == ok
    post("p1", "Acme", "Baker")
    post("p2", "Bolt", "Cook")
    close("p2")
    expect send("mailer", requests.next) == nothing_due

    restart_after_kill()
    expect send("board", requests.subscribe("ann")) == ok
    expect deliver() == ["p1"]
  })
}

test "an applicant's searches can be saved, replaced and removed, and outlast unsubscribing" {
  with_server(() => {
    expect send("board", requests.subscribe("ann")) == ok
    expect send("board", requests.unsubscribe("ann")) == ok
    expect send("board", requests.save_search("ann", "any", `{}`)) == ok
    expect send("board", requests.save_search("ann", "near", `{"words":"cook"}`)) == ok
    expect send("board", requests.save_search("ann", "near", `{"locations":["Leeds"],"min_pay":5}`))
      == ok
    expect send("board", requests.remove_search("ann", "any")) == ok
    expect send("board", requests.profile("ann"))
      == `{"reply":"profile","is_subscribed":false,"searches":{"near":{"words":"","locations":["Leeds"],"min_pay":5}}}`
  })
}

test "each applicant has room for ten searches" {
  with_server(() => {
    for applicant in ["ann", "anne"] {
      expect send("board", requests.subscribe(applicant)) == ok
      for n in 0..10 {
        expect send("board", requests.save_search(applicant, "s{n}", `{}`)) == ok
      }
    }

    expect outcome(send("board", requests.save_search("ann", "s10", `{}`))) == "too_many_searches"
    expect send("board", requests.save_search("ann", "s9", `{"words":"cook"}`)) == ok
  })
}

test "a search that's replaced keeps its starting point" {
  with_server(() => {
    post("old", "Acme", "Head Cook")
    add_applicant("ann", for_bakers)
    post("p1", "Acme", "Cook")
    expect send("mailer", requests.next) == nothing_due
    expect send("board", requests.save_search("ann", "s", `{"words":"cook"}`)) == ok
    expect deliver() == ["p1"]
  })
}

test "a search can be removed twice, and has a new starting point if it's saved again" {
  with_server(() => {
    add_applicant("ann", for_bakers)
    post("p1", "Acme", "Baker")
    for _ in 0..2 {
      expect send("board", requests.remove_search("ann", "s")) == ok
    }

    expect send("board", requests.save_search("ann", "s", for_bakers)) == ok
    expect send("mailer", requests.next) == nothing_due
    post("p2", "Acme", "Baker")
    expect deliver() == ["p2"]
  })
}
