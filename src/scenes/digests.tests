// When a digest is built, retried and confirmed.
import server/scenarios { day, move_clock, write_bytes_until }
import ../main { with_server }
import ./support/clients {
  add_applicant, close, confirm, deliver, expect_digest, for_bakers, history, post,
  restart_after_power_loss, send,
}
import ./support/replies { delivered_ids, handout_in, ids_in, nothing_due, ok, outcome }
import ./support/requests

with scenarios

test "overflow waits for the next day, unless it closes first" {
  with_server(() => {
    add_applicant("ann", for_bakers)
    for n in 1..=5 { post("p{n}", "Acme", "Baker {n}") }
    expect deliver() == ["p5", "p4"]
    expect send("mailer", requests.next) == nothing_due

    close("p2")
    move_clock(day)
    expect deliver() == ["p3", "p1"]
  })
}

test "a digest that isn't confirmed is retried unchanged, whatever has happened since" {
  with_server(() => {
    add_applicant("ann", for_bakers)
    post("p1", "Acme", "Baker")
    first = send("mailer", requests.next)
    expect ids_in(handout_in(first)) == ["p1"]

    close("p1")
    post("p2", "Bolt", "Baker")
    expect send("board", requests.remove_search("ann", "s")) == ok
    move_clock(4m)
    expect send("mailer", requests.next) == nothing_due
    move_clock(1m)
    expect send("mailer", requests.next) == first

    restart_after_power_loss()
    move_clock(day * 3)
    expect send("another mailer", requests.next) == first
  })
}

test "a late second confirmation doesn't confirm the next digest" {
  with_server(() => {
    add_applicant("ann", for_bakers)
    for n in 1..=3 { post("p{n}", "Acme", "Baker {n}") }
    confirmation = requests.confirm(handout_in(send("mailer", requests.next)).digest)
    expect send("mailer", confirmation) == ok

    move_clock(day)
    second = send("mailer", requests.next)
    expect send("mailer", confirmation) == ok
    move_clock(5m)
    expect send("mailer", requests.next) == second
    expect ids_in(handout_in(second)) == ["p1"]
    expect outcome(send("mailer", requests.confirm("made-up"))) == "no_digest"
  })
}

test "an applicant who had nothing to send stays due, and gets a match that comes later that day" {
  with_server(() => {
    expect send("board", requests.subscribe("ann")) == ok
    search: Text = each(`{}`, `{"words":"head baker"}`, `{"locations":["Leeds"]}`)
    expect send("board", requests.save_search("ann", "s", search)) == ok
    expect send("mailer", requests.next) == nothing_due
    post("p1", "Acme", "Head Baker")
    expect deliver() == ["p1"]
  })
}

test "applicants who had nothing to send are served in the order that their matches came" {
  with_server(() => {
    add_applicant("ann", for_bakers)
    add_applicant("zed", `{"words":"cook"}`)
    expect send("mailer", requests.next) == nothing_due
    move_clock(1m)
    post("p1", "Acme", "Cook")
    move_clock(1m)
    post("p2", "Acme", "Baker")

    expect_digest("zed", [("p1", none)])
    expect_digest("ann", [("p2", none)])
  })
}

test "a mailer gets past more applicants with nothing to send than one change looks at" {
  with_server(() => {
    idle = List.filled_by(450, n => requests.subscribe("idle-{n}") + "\n").join("")
    all_ok = "{ok}\n".repeat(450)
    replies = write_bytes_until("board", idle, 10s, reply => reply.bytes().size >= all_ok.size)
    expect replies.bytes() == all_ok
    add_applicant("zoe", for_bakers)
    post("p1", "Acme", "Baker")
    expect deliver() == ["p1"]
    expect send("mailer", requests.next) == nothing_due
  })
}

test "a mailer can retry its digest at once, which keeps it from the others for longer" {
  with_server(() => {
    add_applicant("ann", for_bakers)
    post("p1", "Acme", "Baker")
    first = send("mailer", requests.next)
    move_clock(4m)
    expect send("mailer", requests.retry(handout_in(first).digest)) == first
    move_clock(4m)
    expect send("another mailer", requests.next) == nothing_due
  })
}

test "setting the clock back doesn't bring a second digest for a day" {
  with_server(() => {
    add_applicant("ann", for_bakers)
    for n in 1..=3 { post("p{n}", "Acme", "Baker {n}") }
    first = handout_in(send("mailer", requests.next))
    move_clock(-day)
    confirm(first.digest)

    move_clock(day)
    expect send("mailer", requests.next) == nothing_due
    move_clock(day)
    expect deliver() == ["p1"]
    expect delivered_ids(history("ann")) == ["p3", "p2", "p1"]
  })
}

test "a digest that's confirmed days late uses up the day of its confirmation" {
  with_server(() => {
    add_applicant("ann", for_bakers)
    for n in 1..=3 { post("p{n}", "Acme", "Baker {n}") }
    expect ids_in(handout_in(send("mailer", requests.next))) == ["p3", "p2"]
    move_clock(day * 400)
    expect deliver() == ["p3", "p2"]
    expect send("mailer", requests.next) == nothing_due
    move_clock(day)
    expect deliver() == ["p1"]
  })
}

test "after a clock that ran ahead is put right, whoever was served, woken or added waits for it" {
  with_server(() => {
    add_applicant("served", for_bakers)
    add_applicant("woken", `{"words":"cook"}`)
    expect send("mailer", requests.next) == nothing_due

    move_clock(day * 30)
    post("p1", "Acme", "Baker")
    expect deliver() == ["p1"]
    add_applicant("added", for_bakers)
    post("p2", "Bolt", "Baker and Cook")

    move_clock(-day * 30)
    move_clock(day * 29)
    expect send("mailer", requests.next) == nothing_due
    move_clock(day * 2)
    for _ in 0..3 { expect deliver() == ["p2"] }
  })
}
