// Changing a posting's pay.
import server/scenarios { move_clock, set_disk_fault }
import ../main { with_server }
import ./support/clients {
  add_applicant, close, expect_digest, expect_nothing_tomorrow, post, post_paying,
  restart_after_kill, restart_after_power_loss, send,
}
import ./support/replies { handout_in, merged, nothing_due, ok, outcome, pays_in, posted }
import ./support/requests { paying }

with scenarios

// Ann wants anything, and Bob at least 30000.
fn with_ann_and_bob(scenario: fn()) {
  with_server(() => {
    add_applicant("ann", `{}`)
    add_applicant("bob", `{"min_pay":30000}`)
    scenario()
  })
}

test "a corrected pay reaches whoever it now matches, and nobody who was given the posting" {
  with_ann_and_bob(() => {
    post_paying(3_200, "p1", "Acme", "Baker")
    expect_digest("ann", [("p1", 3_200)])
    expect send("mailer", requests.next) == nothing_due

    for _ in 0..2 { expect send("board", requests.set_pay("p1", 32_000)) == ok }
    expect_digest("bob", [("p1", 32_000)])
    expect_nothing_tomorrow()
  })
}

test "a posting is matched, ranked and shown with its new pay, or with none, after a kill" {
  with_ann_and_bob(() => {
    post_paying(40_000, "p1", "Acme", "Baker")
    post_paying(35_000, "p2", "Bolt", "Cook")
    post_paying(50_000, "p3", "Cole", "Chef")
    expect send("board", requests.set_pay("p1", 35_000)) == ok
    expect send("board", requests.set_pay("p3", none)) == ok

    restart_after_kill()
    expect_digest("ann", [("p2", 35_000), ("p1", 35_000), ("p3", none)])
    expect_digest("bob", [("p2", 35_000), ("p1", 35_000)])
  })
}

test "a pay of null is no pay, and a pay of 0 meets a minimum of 0" {
  with_server(() => {
    add_applicant("ann", `{"min_pay":0}`)
    post_paying(100, "p1", "Acme", "Baker")
    expect send("board", `{"op":"set_pay","id":"p1","pay":null}`) == ok
    expect send("mailer", requests.next) == nothing_due
    expect send("board", requests.set_pay("p1", 0)) == ok
    expect_digest("ann", [("p1", 0)])
  })
}

test "a change of pay isn't an arrival, so a later search doesn't see the posting" {
  with_ann_and_bob(() => {
    post("p1", "Acme", "Baker")
    add_applicant("cy", `{}`)
    expect send("board", requests.set_pay("p1", 30_000)) == ok
    for applicant in ["ann", "bob"] { expect_digest(applicant, [("p1", 30_000)]) }
    expect send("mailer", requests.next) == nothing_due
    expect send("board", requests.post("p2", "Bolt", "Cook")) == posted(2, is_repost: false)
  })
}

test "a posting can be sent again with its first pay or its current one, which changes nothing" {
  with_ann_and_bob(() => {
    baker = requests.post("p1", "Acme", "Baker")
    post_paying(100, "p1", "Acme", "Baker")
    for pay in [200, 300] { expect send("board", requests.set_pay("p1", pay)) == ok }
    for pay in [300, 100] {
      expect send("board", paying(pay, baker)) == posted(1, is_repost: false)
    }

    for request in [paying(200, baker), baker, paying(300, requests.post("p1", "Acme", "Cook"))] {
      expect outcome(send("board", request)) == "conflict"
    }

    expect_digest("ann", [("p1", 300)])
  })
}

test "a closed posting's pay can be set, and it stays closed" {
  with_ann_and_bob(() => {
    post_paying(3_200, "p1", "Acme", "Baker")
    close("p1")
    expect send("board", requests.set_pay("p1", 32_000)) == ok
    expect send("mailer", requests.next) == nothing_due
    post_paying(32_000, "p1", "Acme", "Baker")
    expect send("mailer", requests.next) == nothing_due

    expect outcome(send("board", requests.set_pay("p9", 32_000))) == "no_posting"
    expect outcome(send("board", requests.set_pay("p1", -1))) == "invalid"
    expect outcome(send("mailer", requests.set_pay("p1", 32_000))) == "forbidden"
  })
}

test "a vacancy's other postings keep their own pay, and a raise doesn't send it again" {
  with_ann_and_bob(() => {
    post_paying(31_000, "p1", "Acme", "Baker")
    post_paying(33_000, "p2", "Hays", "Bakery Operative")
    expect send("board", requests.merge_vacancies("p2", "p1")) == merged(1)
    expect send("board", requests.set_pay("p2", 29_000)) == ok
    for applicant in ["ann", "bob"] { expect_digest(applicant, [("p1", 31_000)]) }

    expect send("board", requests.set_pay("p2", 40_000)) == ok
    expect_nothing_tomorrow()
  })
}

test "a held digest keeps the pay that it was built with, even if the posting no longer matches" {
  with_ann_and_bob(() => {
    post("p1", "Acme", "Baker")
    anns = send("mailer", requests.next)
    expect send("board", requests.set_pay("p1", 32_000)) == ok
    bobs = send("mailer", requests.next)
    expect pays_in(handout_in(anns)) == [("p1", none)]
    expect pays_in(handout_in(bobs)) == [("p1", 32_000)]

    expect send("board", requests.set_pay("p1", 100)) == ok
    restart_after_power_loss()
    move_clock(5m)
    for held in [anns, bobs] {
      expect send("mailer", requests.next) == held
      expect send("mailer", requests.retry(handout_in(held).digest)) == held
    }
  })
}

test "repeating a pay or a posting saves nothing, so it works on a full disk" {
  with_ann_and_bob(() => {
    post_paying(100, "p1", "Acme", "Baker")
    post_paying(100, "p2", "Bolt", "Cook")
    expect send("board", requests.set_pay("p2", none)) == ok
    expect_digest("ann", [("p1", 100), ("p2", none)])
    expect_nothing_tomorrow()

    set_disk_fault(:full)
    expect send("board", requests.set_pay("p1", 100)) == ok
    expect send("board", requests.set_pay("p2", none)) == ok
    post("p2", "Bolt", "Cook")
    post_paying(100, "p2", "Bolt", "Cook")
    expect outcome(send("board", requests.set_pay("p1", 200))) == "unavailable"
  })
}
