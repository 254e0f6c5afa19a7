// What happens when the machine fails. A test that calls `simulate` runs many times, with a crash,
// a power loss or a bad disk at each step inside it.
import json
import runtime
import server/scenarios { day, move_clock, set_disk_fault, write_bytes }
import ../main { with_server }
import ../protocol { Reply }
import ./support/clients {
  add_applicant, confirm, deliver, expect_digest, for_bakers, history, post, post_paying, reconnect,
  restart_after_power_loss, send,
}
import ./support/replies { delivered_ids, handout_in, ids_in, nothing_due, ok, outcome }
import ./support/requests { paying, with_reference }

with scenarios

test "whatever fails during a handout, the retry is the same digest, and nothing is lost" {
  with_server(() => {
    add_applicant("ann", for_bakers)
    for n in 1..=3 { post("p{n}", "Acme", "Baker {n}") }
    first = simulate(() => send("mailer", requests.next))

    reconnect()
    move_clock(5m)
    second = send("mailer", requests.next)
    if outcome(first) == "digest" { expect second == first }
    expect ids_in(handout_in(second)) == ["p3", "p2"]
    confirm(handout_in(second).digest)

    restart_after_power_loss()
    move_clock(day)
    expect deliver() == ["p1"]
  })
}

test "whatever fails during a confirmation, the digest is either remembered or retried" {
  with_server(() => {
    add_applicant("ann", for_bakers)
    post("p1", "Acme", "Baker")
    first = send("mailer", requests.next)
    reply = simulate(() => send("mailer", requests.confirm(handout_in(first).digest)))

    reconnect()
    scenarios.wait(10s)  // A confirmation that lost its connection may still be on its way to disk.
    move_clock(day)
    was_saved = delivered_ids(history("ann")) == ["p1"]
    if reply == ok { expect was_saved }
    if outcome(reply) == "unavailable" { expect not was_saved }
    expect send("mailer", requests.next) == if was_saved { nothing_due } else { first }
  })
}

test "whatever fails, a close or an unsubscribe that was acknowledged holds" {
  with_server(() => {
    add_applicant("ann", for_bakers)
    post("p1", "Acme", "Baker")
    request: Text = each(requests.unsubscribe("ann"), requests.close("p1"))
    reply = simulate(() => send("board", request))

    reconnect()
    if reply != ok { expect send("board", request) == ok }
    restart_after_power_loss()
    expect send("mailer", requests.next) == nothing_due
  })
}

test "whatever fails, a request that was acknowledged brings its digest" {
  with_server(() => {
    add_applicant("ann", for_bakers)
    post("p1", "Acme", "Cook")
    expect send("mailer", requests.next) == nothing_due
    (request, expected) = each(
      (requests.post("p2", "Acme", "Baker"), "p2"),
      (requests.save_search("ann", "s", `{"words":"cook"}`), "p1"),
    )
    reply = simulate(() => send("board", request))

    reconnect()
    if outcome(reply) is not "ok" | "posted" {
      expect outcome(send("board", request)) is "ok" | "posted"
    }

    restart_after_power_loss()
    expect deliver() == [expected]
  })
}

test "whatever fails, a merge happens wholly or not at all" {
  with_server(() => {
    adverts = [
      with_reference("R1", requests.post("p1", "Acme", "Baker")),
      requests.post("p2", "Acme", "Cook"),
      with_reference("R1", requests.post("p3", "Acme Ltd", "Head Baker")),
      requests.post("p4", "Acme Ltd", "Cook"),
    ]
    for request in adverts { expect outcome(send("board", request)) == "posted" }

    (merge, whole) = each(
      (requests.merge_employers("Acme", "Acme Ltd"), [1, 2, 1, 2]),
      (requests.merge_vacancies("p4", "p1"), [1, 2, 3, 1]),
    )
    reply = simulate(() => send("board", merge))

    scenarios.wait(10s)  // A merge that lost its connection may still be on its way to disk.
    restart_after_power_loss()
    numbers = adverts.map(request => {
      some(:posted(found)) = json.try_decode<Reply>(send("board", request)) else panic("not posted")
      Int(found.vacancy)
    })

    match outcome(reply) {
      "ok" | "merged" => expect numbers == whole
      "unavailable" => expect numbers == [1, 2, 3, 4]
      else => expect numbers == whole or numbers == [1, 2, 3, 4]
    }
  })
}

test "whatever fails, a change of pay and the match that it brings are saved together" {
  with_server(() => {
    add_applicant("bob", `{"min_pay":30000}`)
    post_paying(3_200, "p1", "Acme", "Baker")
    expect send("mailer", requests.next) == nothing_due
    reply = simulate(() => send("board", requests.set_pay("p1", 32_000)))

    scenarios.wait(10s)  // A change that lost its connection may still be on its way to disk.
    restart_after_power_loss()
    was_saved =
      outcome(send("board", paying(32_000, requests.post("p1", "Acme", "Baker")))) == "posted"
    if reply == ok { expect was_saved }
    if outcome(reply) == "unavailable" { expect not was_saved }
    if was_saved { expect_digest("bob", [("p1", 32_000)]) }
    expect send("mailer", requests.next) == nothing_due
  })
}

test "a digest that can't be saved isn't handed out" {
  with_server(() => {
    add_applicant("ann", for_bakers)
    post("p1", "Acme", "Baker")
    set_disk_fault(:full)
    expect outcome(send("mailer", requests.next)) == "unavailable"
    set_disk_fault(:ok)
    expect deliver() == ["p1"]
  })
}

test "a new digest waits out a short lack of memory, and a held one needs none" {
  with_server(() => {
    for applicant in ["ann", "bob"] { add_applicant(applicant, for_bakers) }
    post("p1", "Acme", "Baker")
    anns = send("mailer", requests.next)

    runtime.simulate_memory_shortage(true)
    expect send("mailer", requests.retry(handout_in(anns).digest)) == anns
    confirm(handout_in(anns).digest)
    expect outcome(send("mailer", requests.next)) == "unavailable"

    expect write_bytes("mailer", "{requests.next}\n", 1s).bytes().is_empty()
    runtime.simulate_memory_shortage(false)
    expect handout_in(write_bytes("mailer", "", 10s).bytes().utf8_lossy()).applicant == "bob"
  })
}
