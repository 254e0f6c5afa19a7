// Posting and closing, and which postings are reposts or have one employer.
import json
import server/scenarios { day, move_clock }
import ../main { with_server }
import ../protocol { Reply }
import ./support/clients {
  add_applicant, close, confirm, deliver, for_bakers, post, restart_after_power_loss, send,
}
import ./support/replies { handout_in, ids_in, nothing_due, ok, outcome, posted }
import ./support/requests { with_reference }

with scenarios

test "a posting can be sent again, but not changed, even after a power failure" {
  with_server(() => {
    expect outcome(send("board", requests.post("p1", "Acme", "Baker"))) == "posted"
    restart_after_power_loss()
    expect outcome(send("board", requests.post("p1", "Acme", "Cook"))) == "conflict"
    expect outcome(send("board", requests.post("p1", "Acme", "Baker"))) == "posted"
  })
}

test "the board is told of a repost, and can close a posting" {
  with_server(() => {
    expect send("board", requests.post("p1", "Acme", "Baker"))
      == `{"reply":"posted","vacancy":1,"is_repost":false}`
    expect send("board", requests.close("p1")) == ok
    expect send("board", requests.post("p2", "ACME", "baker"))
      == `{"reply":"posted","vacancy":1,"is_repost":true}`
    expect outcome(send("board", requests.close("p3"))) == "no_posting"
  })
}

test "a vacancy comes once, whichever searches match it and however often it's posted" {
  with_server(() => {
    post("old", "Older", "Baker")
    add_applicant("ann", for_bakers)
    expect send("board", requests.save_search("ann", "local", `{"locations":["Leeds"]}`)) == ok
    post("p1", "Acme", "Baker")
    post("p2", "ACME", "baker")

    handout = handout_in(send("mailer", requests.next))
    expect handout.applicant == "ann" and ids_in(handout) == ["p2"]
    expect handout.items[0].searches == ["local", "s"]
    confirm(handout.digest)

    post("p3", "Acme", "Baker!")
    move_clock(day)
    expect send("mailer", requests.next) == nothing_due
  })
}

test "a repost doesn't come again because its punctuation has changed" {
  with_server(() => {
    add_applicant("ann", for_bakers)
    post("p1", "Sainsbury's", "Baker")
    expect deliver() == ["p1"]

    post("p2", "Sainsburys", "Baker")
    move_clock(day)
    expect send("mailer", requests.next) == nothing_due
  })
}

test "an employer gets no more room by changing its punctuation" {
  with_server(() => {
    add_applicant("ann", for_bakers)
    for n, employer in ["Acme S.A.", "Acme SA", "Acme S.A"] { post("p{n}", employer, "Baker {n}") }
    expect deliver() == ["p2", "p1"]
  })
}

test "two single letters in a row are initials, and never two numbers" {
  with_server(() => {
    add_applicant("ann", `{}`)
    (first, second, are_one) = each(
      ("V.I.P. Host", "VIP Host", true),
      ("H.I.V. Nurse", "HIV Nurse", true),
      ("I. V. Nurse", "IV Nurse", true),
      ("Nurse I/V", "Nurse IV", true),
      ("Nurse I/II", "Nurse III", false),
      ("Grade 1.2", "Grade 12", false),
    )
    expect send("board", requests.post("p1", "Acme", first)) == posted(1, is_repost: false)
    expect send("board", requests.post("p2", "Acme", second))
      == posted(if are_one { 1 } else { 2 }, are_one)
    expect deliver() == if are_one { ["p2"] } else { ["p2", "p1"] }
  })
}

test "an employer or a place is the same with or without stops between its initials" {
  with_server(() => {
    add_applicant("ann", `{"locations":["BVI"]}`)
    for n, title in ["Driver", "Valet", "Clerk", "Cook"] {
      post("p{n + 1}", if n < 2 { "V.I.P. Cars" } else { "VIP Cars" }, title, "Tortola, B.V.I.")
    }

    expect deliver() == ["p4", "p3"]
    move_clock(day)
    expect deliver() == ["p2", "p1"]
  })
}

test "sharing a place doesn't make a repost" {
  with_server(() => {
    add_applicant("ann", `{"locations":["Remote"]}`)
    for n, location in ["Remote (UK)", "Remote - UK", "Remote"] {
      reply = send("board", requests.post("p{n + 1}", "Acme", "Baker", location))
      expect json.try_decode<Reply>(reply) is some(:posted(posted)) and posted.is_repost == (n == 1)
    }

    expect deliver() == ["p3", "p2"]
    move_clock(day)
    expect send("mailer", requests.next) == nothing_due
  })
}

test "an employer's postings with one reference are one vacancy, whatever their wording" {
  with_server(() => {
    add_applicant("ann", `{}`)
    first = requests.post("p1", "Acme", "Senior Baker")
    expect send("board", with_reference("R1", first)) == posted(1, is_repost: false)
    handout = handout_in(send("mailer", requests.next))
    expect ids_in(handout) == ["p1"] and handout.items[0].posting.reference == "R1"
    confirm(handout.digest)

    for (reference, request, reply) in [
      ("R1", requests.post("p2", "Acme", "URGENT: Sr. Baker", "York"), posted(1, is_repost: true)),
      ("R1", requests.post("p3", "Bolt", "Cook"), posted(3, is_repost: false)),
      ("r1", requests.post("p4", "Acme", "Driver"), posted(4, is_repost: false)),
    ] {
      expect send("board", with_reference(reference, request)) == reply
    }

    move_clock(day)
    expect deliver() == ["p4", "p3"]
    expect outcome(send("board", with_reference("R2", first))) == "conflict"
    expect outcome(send("board", first)) == "conflict"
    expect outcome(send("board", with_reference("R 1", first))) == "invalid"
  })
}

test "after a power failure, a repost is still known, and a new match still wakes its applicant" {
  with_server(() => {
    add_applicant("ann", for_bakers)
    post("p1", "Acme", "Baker")
    expect deliver() == ["p1"]
    close("p1")
    move_clock(day)
    expect send("mailer", requests.next) == nothing_due

    restart_after_power_loss()
    post("p2", "ACME", "Baker")
    post("p3", "Bolt", "Baker")
    expect deliver() == ["p3"]
  })
}
