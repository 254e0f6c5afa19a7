// Merging vacancies and employers.
import server/scenarios { day, move_clock, set_disk_fault }
import ../main { with_server }
import ./support/clients {
  add_applicant, close, confirm, deliver, expect_nothing_tomorrow, history, post,
  restart_after_power_loss, send,
}
import ./support/replies { delivered_ids, handout_in, ids_in, merged, ok, outcome, posted }
import ./support/requests { paying, with_reference }

with scenarios

test "a posting with one vacancy's reference and another's wording merges them" {
  with_server(() => {
    add_applicant("ann", `{}`)
    for (id, title, reference, reply) in [
      ("p1", "Baker", "R1", posted(1, is_repost: false)),
      ("p2", "Head Baker", "R2", posted(2, is_repost: false)),
      ("p3", "Head Baker", "R1", posted(1, is_repost: true)),
      ("p2", "Head Baker", "R2", posted(1, is_repost: true)),
      ("p1", "Baker", "R1", posted(1, is_repost: false)),
      ("p4", "Pastry Chef", "R2", posted(1, is_repost: true)),
    ] {
      expect send("board", with_reference(reference, requests.post(id, "Acme", title))) == reply
    }

    expect deliver() == ["p4"]
  })
}

test "merged vacancies are one, with the lowest number, for whoever was given any part" {
  with_server(() => {
    add_applicant("ann", `{}`)
    post("p1", "Acme", "Baker")
    expect deliver() == ["p1"]
    close("p1")

    add_applicant("bob", `{}`)
    expect send("board", paying(30_000, requests.post("p2", "Hays", "Bakery Operative")))
      == posted(2, is_repost: false)
    post("p3", "Reed", "Night Baker")
    expect send("board", requests.merge_vacancies("p3", "p2")) == merged(2)
    for (id, other) in [("p3", "p1"), ("p3", "p1"), ("p2", "p2")] {
      expect send("board", requests.merge_vacancies(id, other)) == merged(1)
    }

    expect send("board", requests.post("p4", "Reed", "Night Baker")) == posted(1, is_repost: true)
    expect deliver() == ["p2"] and delivered_ids(history("bob")) == ["p2"]
    expect_nothing_tomorrow()
    for (id, other) in [("p1", "p9"), ("p9", "p1"), ("p9", "p9")] {
      expect outcome(send("board", requests.merge_vacancies(id, other))) == "no_posting"
    }
  })
}

test "a held digest counts in a merge and stays as it is, though it now shows a job twice" {
  with_server(() => {
    add_applicant("ann", `{}`)
    post("p1", "Acme", "Baker")
    close("p1")
    post("p2", "Bolt", "Cook")
    post("p3", "Cole", "Chef")
    held = send("mailer", requests.next)
    expect send("board", requests.merge_vacancies("p2", "p3")) == merged(2)
    expect send("board", requests.merge_vacancies("p3", "p1")) == merged(1)
    post("p4", "Acme", "Baker")

    restart_after_power_loss()
    expect send("mailer", requests.retry(handout_in(held).digest)) == held
    confirm(handout_in(held).digest)
    expect delivered_ids(history("ann")) == ["p3", "p2"]
    expect_nothing_tomorrow()
  })
}

test "a vacancy with two employers takes a place from just the one whose posting is sent" {
  with_server(() => {
    cases: List<(Int, Int, List<Text>)> = [(60, 2, ["p4", "p1", "p3"]), (10, 3, ["p1", "p2", "p4"])]
    (agency_pay, other, expected) = cases[each(0..cases.size)]
    add_applicant("ann", `{}`)
    for request in [
      paying(50, requests.post("p1", "Acme", "Baker")),
      paying(40, requests.post("p2", "Acme", "Cook")),
      paying(30, requests.post("p3", "Acme", "Driver")),
      paying(agency_pay, requests.post("p4", "Hays", "Chef")),
    ] {
      expect outcome(send("board", request)) == "posted"
    }

    expect send("board", requests.merge_vacancies("p4", "p{other}")) == merged(other)
    expect deliver() == expected
    expect_nothing_tomorrow()
  })
}

test "a merged employer's names share its places and its reposts, but not their words" {
  with_server(() => {
    add_applicant("ann", `{}`)
    add_applicant("bob", `{"words":"limited"}`)
    post("p1", "Acme Ltd", "Baker")
    expect deliver() == ["p1"]
    close("p1")
    for n, title in ["Baker", "Cook", "Driver"] { post("p{n + 2}", "Acme Limited", title) }
    post("p5", "Acme", "Porter")
    for (employer, other) in [
      ("ACME LTD.", "Acme Limited"),
      ("Acme", "acme limited"),
      ("Acme Group", "Acme"),
    ] {
      expect send("board", requests.merge_employers(employer, other)) == ok
    }

    // Bob is served first, since he has been due for longer.
    move_clock(day)
    expect deliver() == ["p4", "p3"]
    handout = handout_in(send("mailer", requests.next))
    expect handout.applicant == "ann" and ids_in(handout) == ["p5", "p4"]
    expect handout.items.map(item => item.posting.employer) == ["Acme", "Acme Limited"]
    confirm(handout.digest)

    move_clock(day)
    expect deliver() == ["p3"]
    expect deliver() == ["p2"] and delivered_ids(history("bob")) == ["p4", "p3", "p2"]
    expect send("board", requests.post("p6", "Acme Group", "Baker")) == posted(1, is_repost: true)
    expect_nothing_tomorrow()
  })
}

test "merging what's already one saves nothing, so it works on a full disk" {
  with_server(() => {
    post("p1", "Acme", "Baker")
    post("p2", "Acme Ltd", "Baker")
    expect send("board", requests.merge_employers("Acme", "Acme Ltd")) == ok
    set_disk_fault(:full)
    expect send("board", requests.merge_employers("Acme Ltd", "ACME")) == ok
    expect send("board", requests.merge_employers("Bolt", "Bolt")) == ok
    expect send("board", requests.merge_vacancies("p2", "p1")) == merged(1)
  })
}
