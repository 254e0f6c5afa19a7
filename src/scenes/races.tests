// Several clients acting at once, in each order that `simulate` tries.
import tasks
import server/scenarios { day, move_clock }
import ../main { with_server }
import ./support/clients {
  add_applicant, close, confirm, connect, deliver, expect_nothing_tomorrow, for_bakers, post,
  post_paying, send,
}
import ./support/replies { handout_in, ids_in, merged, nothing_due, ok, pays_in, posted }
import ./support/requests { paying }

with scenarios

const mailers = ["mailer", "another mailer"]

test "two mailers that call at once get different applicants' digests" {
  with_server(() => {
    for applicant in ["ann", "bob"] { add_applicant(applicant, for_bakers) }
    post("p1", "Acme", "Baker")
    replies = simulate(only: [], () => tasks.map(mailers, mailer => send(mailer, requests.next)))
    expect replies.map(reply => handout_in(reply).applicant).sorted() == ["ann", "bob"]
  })
}

test "when two mailers race each other and a close, just one digest is built" {
  with_server(() => {
    add_applicant("ann", for_bakers)
    post("p1", "Acme", "Baker")
    post("p2", "Bolt", "Baker")
    (replies, _) = simulate(
      only: [],
      () => tasks.all(
        () => tasks.map(mailers, mailer => send(mailer, requests.next)),
        () => close("p2"),
      ),
    )

    expect replies.count(reply => reply == nothing_due) == 1
    reply = replies.first_where(reply => reply != nothing_due) else panic("no digest")
    expect ids_in(handout_in(reply))[..] is ["p2", "p1"] | ["p1"]
    move_clock(5m)
    expect send("mailer", requests.next) == reply
  })
}

test "a posting that arrives while a mailer finds nothing isn't missed" {
  with_server(() => {
    add_applicant("ann", for_bakers)
    (first, _) = simulate(
      only: [],
      () => tasks.all(() => send("mailer", requests.next), () => post("p1", "Acme", "Baker")),
    )
    second = send("mailer", requests.next)
    expect ids_in(handout_in(if first == nothing_due { second } else { first })) == ["p1"]
  })
}

test "an unsubscribe that races a confirmation isn't undone" {
  with_server(() => {
    add_applicant("ann", for_bakers)
    for n in 1..=3 { post("p{n}", "Acme", "Baker {n}") }
    id = handout_in(send("mailer", requests.next)).digest
    replies = simulate(
      only: [],
      () => tasks.all(
        () => send("mailer", requests.confirm(id)),
        () => send("board", requests.unsubscribe("ann")),
      ),
    )

    expect replies.0 == ok and replies.1 == ok
    move_clock(day)
    expect send("mailer", requests.next) == nothing_due
  })
}

test "a merge that races a mailer and a repost either comes before the digest or leaves it whole" {
  with_server(() => {
    add_applicant("ann", for_bakers)
    post("p1", "Acme", "Baker")
    post("p2", "Hays", "Night Baker")
    connect("another board", "board")
    (merge, repost, given) = simulate(
      only: [],
      () => tasks.all(
        () => send("board", requests.merge_vacancies("p1", "p2")),
        () => send("another board", requests.post("p3", "Acme", "Baker")),
        () => deliver(),
      ),
    )

    expect merge == merged(1) and repost == posted(1, is_repost: true)
    expect given[..] is ["p2"] | ["p3"] | ["p2", "p1"] | ["p3", "p2"]
    expect_nothing_tomorrow()
  })
}

test "a raise that races a mailer and a resent posting is delivered once, and isn't undone" {
  with_server(() => {
    add_applicant("bob", `{"min_pay":30000}`)
    post_paying(3_200, "p1", "Acme", "Baker")
    connect("another board", "board")
    (first, raise, resent) = simulate(
      only: [],
      () => tasks.all(
        () => send("mailer", requests.next),
        () => send("board", requests.set_pay("p1", 32_000)),
        () => send("another board", paying(3_200, requests.post("p1", "Acme", "Baker"))),
      ),
    )

    expect raise == ok and resent == posted(1, is_repost: false)
    handout = handout_in(if first == nothing_due { send("mailer", requests.next) } else { first })
    expect pays_in(handout) == [("p1", 32_000)]
    confirm(handout.digest)
    expect_nothing_tomorrow()
  })
}
