// These tests run the real main on a simulated network, disk and clock.
import json
import runtime
import tasks
import time
import server/scenarios { day, move_clock, set_disk_fault, start, write_bytes, write_bytes_until }
import ./protocol { History, Reply }
import ./scenes/support/clients {
  add_applicant, close, confirm, connect, connect_clients, deliver, expect_digest,
  expect_nothing_tomorrow, for_bakers, history, post, post_paying, reconnect, restart_after_kill,
  restart_after_power_loss, send,
}
import ./scenes/support/replies {
  delivered_ids, handout_in, ids_in, merged, nothing_due, ok, outcome, pays_in, posted,
}
import ./scenes/support/requests { paying, with_reference }

with scenarios

const mailers = ["mailer", "another mailer"]

const settings: [Str] = [
  "--listen", "127.0.0.1:8090", "TOKENS=board:token-of-the-board,mailer:token-of-the-mailer",
]

fn with_server(scenario: fn()) {
  scenarios.run(main, settings: settings, () => {
    connect_clients()
    scenario()
  })
}

// ## Signing in

test "a client without a valid token is turned away, and its later lines aren't run" {
  with_server(() => {
    first: Text =
      each(requests.sign_in("token-of-a-stranger"), requests.sign_in(""), requests.subscribe("ann"))
    reply = write_bytes("stranger", "{first}\n{requests.subscribe("ann")}\n", 1s)
    expect outcome(reply.bytes().utf8_lossy()) == "unauthorized"
    expect reply.is_closed()
    expect outcome(send("board", requests.profile("ann"))) == "no_applicant"
  })
}

test "the board and the mailers can't make each other's requests" {
  with_server(() => {
    for request in [requests.next, requests.retry("d"), requests.confirm("d")] {
      expect outcome(send("board", request)) == "forbidden"
    }

    for request in [
      requests.subscribe("ann"),
      requests.unsubscribe("ann"),
      requests.profile("ann"),
      requests.history("ann"),
      requests.post("p1", "Acme", "Baker"),
      requests.close("p1"),
      requests.set_pay("p1", 32_000),
      requests.merge_vacancies("p1", "p2"),
      requests.merge_employers("Acme", "Bolt"),
      requests.save_search("ann", "any", `{}`),
      requests.remove_search("ann", "any"),
    ] {
      expect outcome(send("mailer", request)) == "forbidden"
    }
  })
}

test "signing in again is invalid, and changes neither the role nor the order of the replies" {
  with_server(() => {
    lines = [
      requests.subscribe("ann"),
      requests.sign_in("token-of-the-mailer"),
      requests.next,
      requests.profile("ann"),
    ]
    arrived = write_bytes_until(
      "board",
      lines.join("\n") + "\n",
      10s,
      reply => reply.bytes().count(c => c == '\n') == lines.size,
    )
    expect arrived.bytes().utf8_lossy().lines().map(reply => outcome(reply))
      == ["ok", "invalid", "forbidden", "profile"]
  })
}

// ## The job board

test "a posting can be sent again, but not changed, even after a power failure" {
  with_server(() => {
    expect outcome(send("board", requests.post("p1", "Acme", "Baker"))) == "posted"
    restart_after_power_loss()
    expect outcome(send("board", requests.post("p1", "Acme", "Cook"))) == "conflict"
    expect outcome(send("board", requests.post("p1", "Acme", "Baker"))) == "posted"
  })
}

test "the board is told of a repost, and can close a posting" {
  with_server(() => {
    expect send("board", requests.post("p1", "Acme", "Baker"))
      == `{"reply":"posted","vacancy":1,"is_repost":false}`
    expect send("board", requests.close("p1")) == ok
    expect send("board", requests.post("p2", "ACME", "baker"))
      == `{"reply":"posted","vacancy":1,"is_repost":true}`
    expect outcome(send("board", requests.close("p3"))) == "no_posting"
  })
}

test "an applicant's searches can be saved, replaced and removed, and outlast unsubscribing" {
  with_server(() => {
    expect send("board", requests.subscribe("ann")) == ok
    expect send("board", requests.unsubscribe("ann")) == ok
    expect send("board", requests.save_search("ann", "any", `{}`)) == ok
    expect send("board", requests.save_search("ann", "near", `{"words":"cook"}`)) == ok
    expect send("board", requests.save_search("ann", "near", `{"locations":["Leeds"],"min_pay":5}`))
      == ok
    expect send("board", requests.remove_search("ann", "any")) == ok
    expect send("board", requests.profile("ann"))
      == `{"reply":"profile","is_subscribed":false,"searches":{"near":{"words":"","locations":["Leeds"],"min_pay":5}}}`
  })
}

test "only subscribing adds an applicant" {
  with_server(() => {
    for request in [
      requests.save_search("ann", "any", `{}`),
      requests.remove_search("ann", "any"),
      requests.unsubscribe("ann"),
      requests.profile("ann"),
      requests.history("ann"),
    ] {
      expect outcome(send("board", request)) == "no_applicant"
    }
  })
}

test "each applicant has room for ten searches" {
  with_server(() => {
    for applicant in ["ann", "anne"] {
      expect send("board", requests.subscribe(applicant)) == ok
      for n in 0..10 {
        expect send("board", requests.save_search(applicant, "s{n}", `{}`)) == ok
      }
    }

    expect outcome(send("board", requests.save_search("ann", "s10", `{}`))) == "too_many_searches"
    expect send("board", requests.save_search("ann", "s9", `{"words":"cook"}`)) == ok
  })
}

test "an invalid request is told why, and the connection stays open" {
  with_server(() => {
    expect send("board", requests.post("p 1", "Acme", "Baker"))
      == `{"reply":"error","code":"invalid","message":"\"id\": must be 1 to 128 ASCII characters, with no spaces"}`
    for request in [
      `{"op":"dance"}`,
      requests.set_pay("p 1", 1),
      `{"op":"set_pay","id":"p1","pay":1.5}`,
      `{"op":"set_pay","id":"p1","pay":9223372036854775808}`,
      `{"op":"set_pay","id":"p1","salary":1}`,
      requests.merge_vacancies("p1", "p 2"),
      requests.merge_employers("Acme", "???"),
      requests.merge_employers("a".repeat(201), "Acme"),
      `{"op":"post","id":"p1","employer":"A","title":"???","location":"C"}`,
      `{"op":"post","id":"p1"`,
      `{"op":"post","id":"p1","employer":"A","title":"B"}`,
      `{"op":"post","id":"p1","employer":"A","title":"B","location":"C","pay":-1}`,
      `{"op":"post","id":"p1","employer":"A","title":"B","location":"C","salary":1}`,
    ] {
      expect outcome(send("board", request)) == "invalid"
    }

    expect outcome(send("board", requests.post("p1", "Acme", "Baker"))) == "posted"
  })
}

test "a line that isn't an object, or is too long, closes the connection" {
  with_server(() => {
    connect("stranger", "board")
    line: Text = each("HELLO", "\{" + " ".repeat(128 << 10))
    reply = write_bytes("stranger", "{line}\n{requests.post("p1", "Acme", "Baker")}\n", 1s)
    expect outcome(reply.bytes().utf8_lossy()) == "invalid"
    expect reply.is_closed()
    expect outcome(send("board", requests.post("p1", "Acme", "Cook"))) == "posted"
  })
}

test "each reply leaves as soon as its request is done, though more were sent with it" {
  with_server(() => {
    applicants = ["ann", "bob", "cy"]
    for applicant in applicants { add_applicant(applicant, for_bakers) }
    post("p1", "Acme", "Baker")

    set_disk_fault(:slow(1s))
    var lines = "{requests.next}\n".repeat(applicants.size)
    for applicant in applicants {
      arrived = write_bytes("mailer", replace(edit lines, ""), 10s).bytes().utf8_lossy()
      expect arrived.lines().map(reply => handout_in(reply).applicant) == [applicant]
    }
  })
}

// ## Digests

test "a vacancy comes once, whichever searches match it and however often it's posted" {
  with_server(() => {
    post("old", "Older", "Baker")
    add_applicant("ann", for_bakers)
    expect send("board", requests.save_search("ann", "local", `{"locations":["Leeds"]}`)) == ok
    post("p1", "Acme", "Baker")
    post("p2", "ACME", "baker")

    handout = handout_in(send("mailer", requests.next))
    expect handout.applicant == "ann" and ids_in(handout) == ["p2"]
    expect handout.items[0].searches == ["local", "s"]
    confirm(handout.digest)

    post("p3", "Acme", "Baker!")
    move_clock(day)
    expect send("mailer", requests.next) == nothing_due
  })
}

test "a repost doesn't come again because its punctuation has changed" {
  with_server(() => {
    add_applicant("ann", for_bakers)
    post("p1", "Sainsbury's", "Baker")
    expect deliver() == ["p1"]

    post("p2", "Sainsburys", "Baker")
    move_clock(day)
    expect send("mailer", requests.next) == nothing_due
  })
}

test "an employer gets no more room by changing its punctuation" {
  with_server(() => {
    add_applicant("ann", for_bakers)
    for n, employer in ["Acme S.A.", "Acme SA", "Acme S.A"] { post("p{n}", employer, "Baker {n}") }
    expect deliver() == ["p2", "p1"]
  })
}

test "two single letters in a row are initials, and never two numbers" {
  with_server(() => {
    add_applicant("ann", `{}`)
    (first, second, are_one) = each(
      ("V.I.P. Host", "VIP Host", true),
      ("H.I.V. Nurse", "HIV Nurse", true),
      ("I. V. Nurse", "IV Nurse", true),
      ("Nurse I/V", "Nurse IV", true),
      ("Nurse I/II", "Nurse III", false),
      ("Grade 1.2", "Grade 12", false),
    )
    expect send("board", requests.post("p1", "Acme", first)) == posted(1, is_repost: false)
    expect send("board", requests.post("p2", "Acme", second))
      == posted(if are_one { 1 } else { 2 }, are_one)
    expect deliver() == if are_one { ["p2"] } else { ["p2", "p1"] }
  })
}

test "an employer or a place is the same with or without stops between its initials" {
  with_server(() => {
    add_applicant("ann", `{"locations":["BVI"]}`)
    for n, title in ["Driver", "Valet", "Clerk", "Cook"] {
      post("p{n + 1}", if n < 2 { "V.I.P. Cars" } else { "VIP Cars" }, title, "Tortola, B.V.I.")
    }

    expect deliver() == ["p4", "p3"]
    move_clock(day)
    expect deliver() == ["p2", "p1"]
  })
}

test "overflow waits for the next day, unless it closes first" {
  with_server(() => {
    add_applicant("ann", for_bakers)
    for n in 1..=5 { post("p{n}", "Acme", "Baker {n}") }
    expect deliver() == ["p5", "p4"]
    expect send("mailer", requests.next) == nothing_due

    close("p2")
    move_clock(day)
    expect deliver() == ["p3", "p1"]
  })
}

test "a digest that isn't confirmed is retried unchanged, whatever has happened since" {
  with_server(() => {
    add_applicant("ann", for_bakers)
    post("p1", "Acme", "Baker")
    first = send("mailer", requests.next)
    expect ids_in(handout_in(first)) == ["p1"]

    close("p1")
    post("p2", "Bolt", "Baker")
    expect send("board", requests.remove_search("ann", "s")) == ok
    move_clock(4m)
    expect send("mailer", requests.next) == nothing_due
    move_clock(1m)
    expect send("mailer", requests.next) == first

    restart_after_power_loss()
    move_clock(day * 3)
    expect send("another mailer", requests.next) == first
  })
}

test "unsubscribing stops handouts, and subscribing again resumes them" {
  with_server(() => {
    add_applicant("ann", for_bakers)
    post("p1", "Acme", "Baker")
    expect send("board", requests.unsubscribe("ann")) == ok
    expect send("mailer", requests.next) == nothing_due

    expect send("board", requests.subscribe("ann")) == ok
    first = send("mailer", requests.next)
    expect send("board", requests.unsubscribe("ann")) == ok
    move_clock(day)
    expect send("mailer", requests.next) == nothing_due

    expect send("board", requests.subscribe("ann")) == ok
    expect send("mailer", requests.next) == first
    expect ids_in(handout_in(first)) == ["p1"]
  })
}

test "a late second confirmation doesn't confirm the next digest" {
  with_server(() => {
    add_applicant("ann", for_bakers)
    for n in 1..=3 { post("p{n}", "Acme", "Baker {n}") }
    confirmation = requests.confirm(handout_in(send("mailer", requests.next)).digest)
    expect send("mailer", confirmation) == ok

    move_clock(day)
    second = send("mailer", requests.next)
    expect send("mailer", confirmation) == ok
    move_clock(5m)
    expect send("mailer", requests.next) == second
    expect ids_in(handout_in(second)) == ["p1"]
    expect outcome(send("mailer", requests.confirm("made-up"))) == "no_digest"
  })
}

test "an applicant who had nothing to send stays due, and gets a match that comes later that day" {
  with_server(() => {
    expect send("board", requests.subscribe("ann")) == ok
    search: Text = each(`{}`, `{"words":"head baker"}`, `{"locations":["Leeds"]}`)
    expect send("board", requests.save_search("ann", "s", search)) == ok
    expect send("mailer", requests.next) == nothing_due
    post("p1", "Acme", "Head Baker")
    expect deliver() == ["p1"]
  })
}

test "a search that's replaced keeps its starting point" {
  with_server(() => {
    post("old", "Acme", "Head Cook")
    add_applicant("ann", for_bakers)
    post("p1", "Acme", "Cook")
    expect send("mailer", requests.next) == nothing_due
    expect send("board", requests.save_search("ann", "s", `{"words":"cook"}`)) == ok
    expect deliver() == ["p1"]
  })
}

test "a search can be removed twice, and has a new starting point if it's saved again" {
  with_server(() => {
    add_applicant("ann", for_bakers)
    post("p1", "Acme", "Baker")
    for _ in 0..2 {
      expect send("board", requests.remove_search("ann", "s")) == ok
    }

    expect send("board", requests.save_search("ann", "s", for_bakers)) == ok
    expect send("mailer", requests.next) == nothing_due
    post("p2", "Acme", "Baker")
    expect deliver() == ["p2"]
  })
}

test "whoever subscribes again gets what was posted meanwhile and is still open, after a kill" {
  with_server(() => {
    add_applicant("ann", `{}`)
    expect send("mailer", requests.next) == nothing_due
    expect send("board", requests.unsubscribe("ann")) == ok
    post("p1", "Acme", "Baker")
    post("p2", "Bolt", "Cook")
    close("p2")
    expect send("mailer", requests.next) == nothing_due

    restart_after_kill()
    expect send("board", requests.subscribe("ann")) == ok
    expect deliver() == ["p1"]
  })
}

test "applicants who had nothing to send are served in the order that their matches came" {
  with_server(() => {
    add_applicant("ann", for_bakers)
    add_applicant("zed", `{"words":"cook"}`)
    expect send("mailer", requests.next) == nothing_due
    move_clock(1m)
    post("p1", "Acme", "Cook")
    move_clock(1m)
    post("p2", "Acme", "Baker")

    expect_digest("zed", [("p1", none)])
    expect_digest("ann", [("p2", none)])
  })
}

test "a mailer gets past more applicants with nothing to send than one change looks at" {
  with_server(() => {
    idle = List.filled_by(450, n => requests.subscribe("idle-{n}") + "\n").join("")
    all_ok = "{ok}\n".repeat(450)
    replies = write_bytes_until("board", idle, 10s, reply => reply.bytes().size >= all_ok.size)
    expect replies.bytes() == all_ok
    add_applicant("zoe", for_bakers)
    post("p1", "Acme", "Baker")
    expect deliver() == ["p1"]
    expect send("mailer", requests.next) == nothing_due
  })
}

test "a mailer can retry its digest at once, which keeps it from the others for longer" {
  with_server(() => {
    add_applicant("ann", for_bakers)
    post("p1", "Acme", "Baker")
    first = send("mailer", requests.next)
    move_clock(4m)
    expect send("mailer", requests.retry(handout_in(first).digest)) == first
    move_clock(4m)
    expect send("another mailer", requests.next) == nothing_due
  })
}

test "after unsubscribing, a digest can be confirmed but not retried" {
  with_server(() => {
    add_applicant("ann", for_bakers)
    post("p1", "Acme", "Baker")
    id = handout_in(send("mailer", requests.next)).digest
    expect send("board", requests.unsubscribe("ann")) == ok
    expect outcome(send("mailer", requests.retry(id))) == "unsubscribed"
    confirm(id)

    expect send("board", requests.subscribe("ann")) == ok
    expect outcome(send("mailer", requests.retry(id))) == "confirmed"
    expect outcome(send("mailer", requests.retry("made-up"))) == "no_digest"
  })
}

test "setting the clock back doesn't bring a second digest for a day" {
  with_server(() => {
    add_applicant("ann", for_bakers)
    for n in 1..=3 { post("p{n}", "Acme", "Baker {n}") }
    first = handout_in(send("mailer", requests.next))
    move_clock(-day)
    confirm(first.digest)

    move_clock(day)
    expect send("mailer", requests.next) == nothing_due
    move_clock(day)
    expect deliver() == ["p1"]
    expect delivered_ids(history("ann")) == ["p3", "p2", "p1"]
  })
}

test "a digest that's confirmed days late uses up the day of its confirmation" {
  with_server(() => {
    add_applicant("ann", for_bakers)
    for n in 1..=3 { post("p{n}", "Acme", "Baker {n}") }
    expect ids_in(handout_in(send("mailer", requests.next))) == ["p3", "p2"]
    move_clock(day * 400)
    expect deliver() == ["p3", "p2"]
    expect send("mailer", requests.next) == nothing_due
    move_clock(day)
    expect deliver() == ["p1"]
  })
}

test "after a clock that ran ahead is put right, whoever was served, woken or added waits for it" {
  with_server(() => {
    add_applicant("served", for_bakers)
    add_applicant("woken", `{"words":"cook"}`)
    expect send("mailer", requests.next) == nothing_due

    move_clock(day * 30)
    post("p1", "Acme", "Baker")
    expect deliver() == ["p1"]
    add_applicant("added", for_bakers)
    post("p2", "Bolt", "Baker and Cook")

    move_clock(-day * 30)
    move_clock(day * 29)
    expect send("mailer", requests.next) == nothing_due
    move_clock(day * 2)
    for _ in 0..3 { expect deliver() == ["p2"] }
  })
}

test "after a power failure, a repost is still known, and a new match still wakes its applicant" {
  with_server(() => {
    add_applicant("ann", for_bakers)
    post("p1", "Acme", "Baker")
    expect deliver() == ["p1"]
    close("p1")
    move_clock(day)
    expect send("mailer", requests.next) == nothing_due

    restart_after_power_loss()
    post("p2", "ACME", "Baker")
    post("p3", "Bolt", "Baker")
    expect deliver() == ["p3"]
  })
}

// ## Matching

test "a location finds the ways of writing it" {
  with_server(() => {
    cases: List<(Text, List<Text>)> = [
      (`{"locations":["Remote"]}`, ["p4", "p3", "p2", "p1"]),
      (`{"locations":["UK"]}`, ["p5", "p2", "p1"]),
      (`{"locations":["Remote, UK"]}`, ["p2", "p1"]),
      (`{"locations":["Remote UK"]}`, ["p2", "p1"]),
    ]
    (search, expected) = cases[each(0..cases.size)]
    add_applicant("ann", search)
    expect send("mailer", requests.next) == nothing_due
    for n, location in [
      "Remote (UK)",
      "Remote - UK",
      "United Kingdom (Remote)",
      "Leeds/Remote",
      "Remote Islands, UK",
    ] {
      post("p{n + 1}", "Employer {n}", "Baker", location)
    }

    expect deliver() == expected
  })
}

test "sharing a place doesn't make a repost" {
  with_server(() => {
    add_applicant("ann", `{"locations":["Remote"]}`)
    for n, location in ["Remote (UK)", "Remote - UK", "Remote"] {
      reply = send("board", requests.post("p{n + 1}", "Acme", "Baker", location))
      expect json.try_decode<Reply>(reply) is some(:posted(posted)) and posted.is_repost == (n == 1)
    }

    expect deliver() == ["p3", "p2"]
    move_clock(day)
    expect send("mailer", requests.next) == nothing_due
  })
}

test "a search finds children's and childrens by either, and is shown as it was typed" {
  with_server(() => {
    cases: List<(Text, List<Text>)> = [
      ("childrens nurse", ["p3", "p2", "p1"]),
      ("children's nurse", ["p3", "p2", "p1"]),
      ("children nurse", ["p4", "p2", "p1"]),
    ]
    (words, expected) = cases[each(0..cases.size)]
    add_applicant("ann", json.object().put("words", words).finish())
    expect send("mailer", requests.next) == nothing_due
    for n, title in [
      "Children's Nurse", "CHILDREN’S NURSE", "Childrens Nurse", "Nurse for Children",
    ] {
      post("p{n + 1}", "Employer {n}", title)
    }

    expect deliver() == expected
    expect send("board", requests.profile("ann")).contains("\"words\":\"{words}\"")
  })
}

test "a title with children's ranks as one with childrens" {
  with_server(() => {
    add_applicant("ann", `{"words":"childrens nurse"}`)
    for request in [
      `{"op":"post","id":"p1","employer":"A","title":"Children's Nurse","location":"Ely","pay":20000}`,
      `{"op":"post","id":"p2","employer":"B","title":"Nurse","location":"Ely","pay":30000,"description":"childrens ward"}`,
    ] {
      expect outcome(send("board", request)) == "posted"
    }

    expect deliver() == ["p1", "p2"]
  })
}

// ## Merges

test "an employer's postings with one reference are one vacancy, whatever their wording" {
  with_server(() => {
    add_applicant("ann", `{}`)
    first = requests.post("p1", "Acme", "Senior Baker")
    expect send("board", with_reference("R1", first)) == posted(1, is_repost: false)
    handout = handout_in(send("mailer", requests.next))
    expect ids_in(handout) == ["p1"] and handout.items[0].posting.reference == "R1"
    confirm(handout.digest)

    for (reference, request, reply) in [
      ("R1", requests.post("p2", "Acme", "URGENT: Sr. Baker", "York"), posted(1, is_repost: true)),
      ("R1", requests.post("p3", "Bolt", "Cook"), posted(3, is_repost: false)),
      ("r1", requests.post("p4", "Acme", "Driver"), posted(4, is_repost: false)),
    ] {
      expect send("board", with_reference(reference, request)) == reply
    }

    move_clock(day)
    expect deliver() == ["p4", "p3"]
    expect outcome(send("board", with_reference("R2", first))) == "conflict"
    expect outcome(send("board", first)) == "conflict"
    expect outcome(send("board", with_reference("R 1", first))) == "invalid"
  })
}

test "a posting with one vacancy's reference and another's wording merges them" {
  with_server(() => {
    add_applicant("ann", `{}`)
    for (id, title, reference, reply) in [
      ("p1", "Baker", "R1", posted(1, is_repost: false)),
      ("p2", "Head Baker", "R2", posted(2, is_repost: false)),
      ("p3", "Head Baker", "R1", posted(1, is_repost: true)),
      ("p2", "Head Baker", "R2", posted(1, is_repost: true)),
      ("p1", "Baker", "R1", posted(1, is_repost: false)),
      ("p4", "Pastry Chef", "R2", posted(1, is_repost: true)),
    ] {
      expect send("board", with_reference(reference, requests.post(id, "Acme", title))) == reply
    }

    expect deliver() == ["p4"]
  })
}

test "merged vacancies are one, with the lowest number, for whoever was given any part" {
  with_server(() => {
    add_applicant("ann", `{}`)
    post("p1", "Acme", "Baker")
    expect deliver() == ["p1"]
    close("p1")

    add_applicant("bob", `{}`)
    expect send("board", paying(30_000, requests.post("p2", "Hays", "Bakery Operative")))
      == posted(2, is_repost: false)
    post("p3", "Reed", "Night Baker")
    expect send("board", requests.merge_vacancies("p3", "p2")) == merged(2)
    for (id, other) in [("p3", "p1"), ("p3", "p1"), ("p2", "p2")] {
      expect send("board", requests.merge_vacancies(id, other)) == merged(1)
    }

    expect send("board", requests.post("p4", "Reed", "Night Baker")) == posted(1, is_repost: true)
    expect deliver() == ["p2"] and delivered_ids(history("bob")) == ["p2"]
    expect_nothing_tomorrow()
    for (id, other) in [("p1", "p9"), ("p9", "p1"), ("p9", "p9")] {
      expect outcome(send("board", requests.merge_vacancies(id, other))) == "no_posting"
    }
  })
}

test "a held digest counts in a merge and stays as it is, though it now shows a job twice" {
  with_server(() => {
    add_applicant("ann", `{}`)
    post("p1", "Acme", "Baker")
    close("p1")
    post("p2", "Bolt", "Cook")
    post("p3", "Cole", "Chef")
    held = send("mailer", requests.next)
    expect send("board", requests.merge_vacancies("p2", "p3")) == merged(2)
    expect send("board", requests.merge_vacancies("p3", "p1")) == merged(1)
    post("p4", "Acme", "Baker")

    restart_after_power_loss()
    expect send("mailer", requests.retry(handout_in(held).digest)) == held
    confirm(handout_in(held).digest)
    expect delivered_ids(history("ann")) == ["p3", "p2"]
    expect_nothing_tomorrow()
  })
}

test "a vacancy with two employers takes a place from just the one whose posting is sent" {
  with_server(() => {
    cases: List<(Int, Int, List<Text>)> = [(60, 2, ["p4", "p1", "p3"]), (10, 3, ["p1", "p2", "p4"])]
    (agency_pay, other, expected) = cases[each(0..cases.size)]
    add_applicant("ann", `{}`)
    for request in [
      paying(50, requests.post("p1", "Acme", "Baker")),
      paying(40, requests.post("p2", "Acme", "Cook")),
      paying(30, requests.post("p3", "Acme", "Driver")),
      paying(agency_pay, requests.post("p4", "Hays", "Chef")),
    ] {
      expect outcome(send("board", request)) == "posted"
    }

    expect send("board", requests.merge_vacancies("p4", "p{other}")) == merged(other)
    expect deliver() == expected
    expect_nothing_tomorrow()
  })
}

test "a merged employer's names share its places and its reposts, but not their words" {
  with_server(() => {
    add_applicant("ann", `{}`)
    add_applicant("bob", `{"words":"limited"}`)
    post("p1", "Acme Ltd", "Baker")
    expect deliver() == ["p1"]
    close("p1")
    for n, title in ["Baker", "Cook", "Driver"] { post("p{n + 2}", "Acme Limited", title) }
    post("p5", "Acme", "Porter")
    for (employer, other) in [
      ("ACME LTD.", "Acme Limited"),
      ("Acme", "acme limited"),
      ("Acme Group", "Acme"),
    ] {
      expect send("board", requests.merge_employers(employer, other)) == ok
    }

    // Bob is served first, since he has been due for longer.
    move_clock(day)
    expect deliver() == ["p4", "p3"]
    handout = handout_in(send("mailer", requests.next))
    expect handout.applicant == "ann" and ids_in(handout) == ["p5", "p4"]
    expect handout.items.map(item => item.posting.employer) == ["Acme", "Acme Limited"]
    confirm(handout.digest)

    move_clock(day)
    expect deliver() == ["p3"]
    expect deliver() == ["p2"] and delivered_ids(history("bob")) == ["p4", "p3", "p2"]
    expect send("board", requests.post("p6", "Acme Group", "Baker")) == posted(1, is_repost: true)
    expect_nothing_tomorrow()
  })
}

test "merging what's already one saves nothing, so it works on a full disk" {
  with_server(() => {
    post("p1", "Acme", "Baker")
    post("p2", "Acme Ltd", "Baker")
    expect send("board", requests.merge_employers("Acme", "Acme Ltd")) == ok
    set_disk_fault(:full)
    expect send("board", requests.merge_employers("Acme Ltd", "ACME")) == ok
    expect send("board", requests.merge_employers("Bolt", "Bolt")) == ok
    expect send("board", requests.merge_vacancies("p2", "p1")) == merged(1)
  })
}

// ## Changes of pay

// Ann wants anything, and Bob at least 30000.
fn with_ann_and_bob(scenario: fn()) {
  with_server(() => {
    add_applicant("ann", `{}`)
    add_applicant("bob", `{"min_pay":30000}`)
    scenario()
  })
}

test "a corrected pay reaches whoever it now matches, and nobody who was given the posting" {
  with_ann_and_bob(() => {
    post_paying(3_200, "p1", "Acme", "Baker")
    expect_digest("ann", [("p1", 3_200)])
    expect send("mailer", requests.next) == nothing_due

    for _ in 0..2 { expect send("board", requests.set_pay("p1", 32_000)) == ok }
    expect_digest("bob", [("p1", 32_000)])
    expect_nothing_tomorrow()
  })
}

test "a posting is matched, ranked and shown with its new pay, or with none, after a kill" {
  with_ann_and_bob(() => {
    post_paying(40_000, "p1", "Acme", "Baker")
    post_paying(35_000, "p2", "Bolt", "Cook")
    post_paying(50_000, "p3", "Cole", "Chef")
    expect send("board", requests.set_pay("p1", 35_000)) == ok
    expect send("board", requests.set_pay("p3", none)) == ok

    restart_after_kill()
    expect_digest("ann", [("p2", 35_000), ("p1", 35_000), ("p3", none)])
    expect_digest("bob", [("p2", 35_000), ("p1", 35_000)])
  })
}

test "a pay of null is no pay, and a pay of 0 meets a minimum of 0" {
  with_server(() => {
    add_applicant("ann", `{"min_pay":0}`)
    post_paying(100, "p1", "Acme", "Baker")
    expect send("board", `{"op":"set_pay","id":"p1","pay":null}`) == ok
    expect send("mailer", requests.next) == nothing_due
    expect send("board", requests.set_pay("p1", 0)) == ok
    expect_digest("ann", [("p1", 0)])
  })
}

test "a change of pay isn't an arrival, so a later search doesn't see the posting" {
  with_ann_and_bob(() => {
    post("p1", "Acme", "Baker")
    add_applicant("cy", `{}`)
    expect send("board", requests.set_pay("p1", 30_000)) == ok
    for applicant in ["ann", "bob"] { expect_digest(applicant, [("p1", 30_000)]) }
    expect send("mailer", requests.next) == nothing_due
    expect send("board", requests.post("p2", "Bolt", "Cook")) == posted(2, is_repost: false)
  })
}

test "a posting can be sent again with its first pay or its current one, which changes nothing" {
  with_ann_and_bob(() => {
    baker = requests.post("p1", "Acme", "Baker")
    post_paying(100, "p1", "Acme", "Baker")
    for pay in [200, 300] { expect send("board", requests.set_pay("p1", pay)) == ok }
    for pay in [300, 100] {
      expect send("board", paying(pay, baker)) == posted(1, is_repost: false)
    }

    for request in [paying(200, baker), baker, paying(300, requests.post("p1", "Acme", "Cook"))] {
      expect outcome(send("board", request)) == "conflict"
    }

    expect_digest("ann", [("p1", 300)])
  })
}

test "a closed posting's pay can be set, and it stays closed" {
  with_ann_and_bob(() => {
    post_paying(3_200, "p1", "Acme", "Baker")
    close("p1")
    expect send("board", requests.set_pay("p1", 32_000)) == ok
    expect send("mailer", requests.next) == nothing_due
    post_paying(32_000, "p1", "Acme", "Baker")
    expect send("mailer", requests.next) == nothing_due

    expect outcome(send("board", requests.set_pay("p9", 32_000))) == "no_posting"
    expect outcome(send("board", requests.set_pay("p1", -1))) == "invalid"
    expect outcome(send("mailer", requests.set_pay("p1", 32_000))) == "forbidden"
  })
}

test "a vacancy's other postings keep their own pay, and a raise doesn't send it again" {
  with_ann_and_bob(() => {
    post_paying(31_000, "p1", "Acme", "Baker")
    post_paying(33_000, "p2", "Hays", "Bakery Operative")
    expect send("board", requests.merge_vacancies("p2", "p1")) == merged(1)
    expect send("board", requests.set_pay("p2", 29_000)) == ok
    for applicant in ["ann", "bob"] { expect_digest(applicant, [("p1", 31_000)]) }

    expect send("board", requests.set_pay("p2", 40_000)) == ok
    expect_nothing_tomorrow()
  })
}

test "a held digest keeps the pay that it was built with, even if the posting no longer matches" {
  with_ann_and_bob(() => {
    post("p1", "Acme", "Baker")
    anns = send("mailer", requests.next)
    expect send("board", requests.set_pay("p1", 32_000)) == ok
    bobs = send("mailer", requests.next)
    expect pays_in(handout_in(anns)) == [("p1", none)]
    expect pays_in(handout_in(bobs)) == [("p1", 32_000)]

    expect send("board", requests.set_pay("p1", 100)) == ok
    restart_after_power_loss()
    move_clock(5m)
    for held in [anns, bobs] {
      expect send("mailer", requests.next) == held
      expect send("mailer", requests.retry(handout_in(held).digest)) == held
    }
  })
}

test "repeating a pay or a posting saves nothing, so it works on a full disk" {
  with_ann_and_bob(() => {
    post_paying(100, "p1", "Acme", "Baker")
    post_paying(100, "p2", "Bolt", "Cook")
    expect send("board", requests.set_pay("p2", none)) == ok
    expect_digest("ann", [("p1", 100), ("p2", none)])
    expect_nothing_tomorrow()

    set_disk_fault(:full)
    expect send("board", requests.set_pay("p1", 100)) == ok
    expect send("board", requests.set_pay("p2", none)) == ok
    post("p2", "Bolt", "Cook")
    post_paying(100, "p2", "Bolt", "Cook")
    expect outcome(send("board", requests.set_pay("p1", 200))) == "unavailable"
  })
}

// ## History

test "an applicant's history has just their own confirmed digests" {
  with_server(() => {
    add_applicant("ann", for_bakers)
    add_applicant("anne", for_bakers)
    post("p1", "Acme", "Baker")
    post("p2", "Bolt", "Baker")
    expect deliver() == ["p2", "p1"]
    expect handout_in(send("mailer", requests.next)).applicant == "anne"
    close("p1")

    expect delivered_ids(history("ann")) == ["p2", "p1"]
    expect history("anne") == History { digests: [], has_more: false }
  })
}

test "a history comes 100 digests at a time" {
  with_server(() => {
    add_applicant("ann", for_bakers)
    for n in 1..=101 {
      post("p{n}", "Acme", "Baker {n}")
      expect deliver() == ["p{n}"]
      expect history("ann").has_more == (n == 101)
      move_clock(day)
    }

    first = history("ann")
    expect delivered_ids(first) == List.filled_by(100, i => "p{i + 1}")
    rest = history("ann", after: first.digests[99].digest)
    expect delivered_ids(rest) == ["p101"] and not rest.has_more
  })
}

test "a history can start after a held digest, and has that only once it's confirmed" {
  with_server(() => {
    add_applicant("ann", `{}`)
    for n, title in ["Baker", "Cook", "Driver"] { post("p{n + 1}", "Acme", title) }
    expect deliver() == ["p3", "p2"]
    first = copy history("ann").digests[0].digest

    move_clock(day)
    second = handout_in(send("mailer", requests.next))
    expect ids_in(second) == ["p1"]
    for after in [first, second.digest] {
      expect history("ann", after) == History { digests: [], has_more: false }
    }

    confirm(second.digest)
    expect history("ann", after: first).digests.map(sent => sent.digest) == [second.digest]
  })
}

test "a history can't start after a digest that isn't the applicant's" {
  with_server(() => {
    add_applicant("ann", for_bakers)
    add_applicant("bob", for_bakers)
    post("p1", "Acme", "Baker")
    expect deliver() == ["p1"]
    bobs = handout_in(send("mailer", requests.next)).digest
    for after in ["made-up", "0", bobs] {
      expect outcome(send("board", requests.history("ann", after))) == "no_digest"
    }
  })
}

// ## Races

test "two mailers that call at once get different applicants' digests" {
  with_server(() => {
    for applicant in ["ann", "bob"] { add_applicant(applicant, for_bakers) }
    post("p1", "Acme", "Baker")
    replies = simulate(only: [], () => tasks.map(mailers, mailer => send(mailer, requests.next)))
    expect replies.map(reply => handout_in(reply).applicant).sorted() == ["ann", "bob"]
  })
}

test "when two mailers race each other and a close, just one digest is built" {
  with_server(() => {
    add_applicant("ann", for_bakers)
    post("p1", "Acme", "Baker")
    post("p2", "Bolt", "Baker")
    (replies, _) = simulate(
      only: [],
      () => tasks.all(
        () => tasks.map(mailers, mailer => send(mailer, requests.next)),
        () => close("p2"),
      ),
    )

    expect replies.count(reply => reply == nothing_due) == 1
    reply = replies.first_where(reply => reply != nothing_due) else panic("no digest")
    expect ids_in(handout_in(reply))[..] is ["p2", "p1"] | ["p1"]
    move_clock(5m)
    expect send("mailer", requests.next) == reply
  })
}

test "a posting that arrives while a mailer finds nothing isn't missed" {
  with_server(() => {
    add_applicant("ann", for_bakers)
    (first, _) = simulate(
      only: [],
      () => tasks.all(() => send("mailer", requests.next), () => post("p1", "Acme", "Baker")),
    )
    second = send("mailer", requests.next)
    expect ids_in(handout_in(if first == nothing_due { second } else { first })) == ["p1"]
  })
}

test "an unsubscribe that races a confirmation isn't undone" {
  with_server(() => {
    add_applicant("ann", for_bakers)
    for n in 1..=3 { post("p{n}", "Acme", "Baker {n}") }
    id = handout_in(send("mailer", requests.next)).digest
    replies = simulate(
      only: [],
      () => tasks.all(
        () => send("mailer", requests.confirm(id)),
        () => send("board", requests.unsubscribe("ann")),
      ),
    )

    expect replies.0 == ok and replies.1 == ok
    move_clock(day)
    expect send("mailer", requests.next) == nothing_due
  })
}

test "a merge that races a mailer and a repost either comes before the digest or leaves it whole" {
  with_server(() => {
    add_applicant("ann", for_bakers)
    post("p1", "Acme", "Baker")
    post("p2", "Hays", "Night Baker")
    connect("another board", "board")
    (merge, repost, given) = simulate(
      only: [],
      () => tasks.all(
        () => send("board", requests.merge_vacancies("p1", "p2")),
        () => send("another board", requests.post("p3", "Acme", "Baker")),
        () => deliver(),
      ),
    )

    expect merge == merged(1) and repost == posted(1, is_repost: true)
    expect given[..] is ["p2"] | ["p3"] | ["p2", "p1"] | ["p3", "p2"]
    expect_nothing_tomorrow()
  })
}

test "a raise that races a mailer and a resent posting is delivered once, and isn't undone" {
  with_server(() => {
    add_applicant("bob", `{"min_pay":30000}`)
    post_paying(3_200, "p1", "Acme", "Baker")
    connect("another board", "board")
    (first, raise, resent) = simulate(
      only: [],
      () => tasks.all(
        () => send("mailer", requests.next),
        () => send("board", requests.set_pay("p1", 32_000)),
        () => send("another board", paying(3_200, requests.post("p1", "Acme", "Baker"))),
      ),
    )

    expect raise == ok and resent == posted(1, is_repost: false)
    handout = handout_in(if first == nothing_due { send("mailer", requests.next) } else { first })
    expect pays_in(handout) == [("p1", 32_000)]
    confirm(handout.digest)
    expect_nothing_tomorrow()
  })
}

// ## Failures
//
// These run many times, with a crash, a power loss or a bad disk at each step inside `simulate`.

test "whatever fails during a handout, the retry is the same digest, and nothing is lost" {
  with_server(() => {
    add_applicant("ann", for_bakers)
    for n in 1..=3 { post("p{n}", "Acme", "Baker {n}") }
    first = simulate(() => send("mailer", requests.next))

    reconnect()
    move_clock(5m)
    second = send("mailer", requests.next)
    if outcome(first) == "digest" { expect second == first }
    expect ids_in(handout_in(second)) == ["p3", "p2"]
    confirm(handout_in(second).digest)

    restart_after_power_loss()
    move_clock(day)
    expect deliver() == ["p1"]
  })
}

test "whatever fails during a confirmation, the digest is either remembered or retried" {
  with_server(() => {
    add_applicant("ann", for_bakers)
    post("p1", "Acme", "Baker")
    first = send("mailer", requests.next)
    reply = simulate(() => send("mailer", requests.confirm(handout_in(first).digest)))

    reconnect()
    scenarios.wait(10s)  // A confirmation that lost its connection may still be on its way to disk.
    move_clock(day)
    was_saved = delivered_ids(history("ann")) == ["p1"]
    if reply == ok { expect was_saved }
    if outcome(reply) == "unavailable" { expect not was_saved }
    expect send("mailer", requests.next) == if was_saved { nothing_due } else { first }
  })
}

test "whatever fails, a close or an unsubscribe that was acknowledged holds" {
  with_server(() => {
    add_applicant("ann", for_bakers)
    post("p1", "Acme", "Baker")
    request: Text = each(requests.unsubscribe("ann"), requests.close("p1"))
    reply = simulate(() => send("board", request))

    reconnect()
    if reply != ok { expect send("board", request) == ok }
    restart_after_power_loss()
    expect send("mailer", requests.next) == nothing_due
  })
}

test "whatever fails, a request that was acknowledged brings its digest" {
  with_server(() => {
    add_applicant("ann", for_bakers)
    post("p1", "Acme", "Cook")
    expect send("mailer", requests.next) == nothing_due
    (request, expected) = each(
      (requests.post("p2", "Acme", "Baker"), "p2"),
      (requests.save_search("ann", "s", `{"words":"cook"}`), "p1"),
    )
    reply = simulate(() => send("board", request))

    reconnect()
    if outcome(reply) is not "ok" | "posted" {
      expect outcome(send("board", request)) is "ok" | "posted"
    }

    restart_after_power_loss()
    expect deliver() == [expected]
  })
}

test "whatever fails, a merge happens wholly or not at all" {
  with_server(() => {
    adverts = [
      with_reference("R1", requests.post("p1", "Acme", "Baker")),
      requests.post("p2", "Acme", "Cook"),
      with_reference("R1", requests.post("p3", "Acme Ltd", "Head Baker")),
      requests.post("p4", "Acme Ltd", "Cook"),
    ]
    for request in adverts { expect outcome(send("board", request)) == "posted" }

    (merge, whole) = each(
      (requests.merge_employers("Acme", "Acme Ltd"), [1, 2, 1, 2]),
      (requests.merge_vacancies("p4", "p1"), [1, 2, 3, 1]),
    )
    reply = simulate(() => send("board", merge))

    scenarios.wait(10s)  // A merge that lost its connection may still be on its way to disk.
    restart_after_power_loss()
    numbers = adverts.map(request => {
      some(:posted(found)) = json.try_decode<Reply>(send("board", request)) else panic("not posted")
      Int(found.vacancy)
    })

    match outcome(reply) {
      "ok" | "merged" => expect numbers == whole
      "unavailable" => expect numbers == [1, 2, 3, 4]
      else => expect numbers == whole or numbers == [1, 2, 3, 4]
    }
  })
}

test "whatever fails, a change of pay and the match that it brings are saved together" {
  with_server(() => {
    add_applicant("bob", `{"min_pay":30000}`)
    post_paying(3_200, "p1", "Acme", "Baker")
    expect send("mailer", requests.next) == nothing_due
    reply = simulate(() => send("board", requests.set_pay("p1", 32_000)))

    scenarios.wait(10s)  // A change that lost its connection may still be on its way to disk.
    restart_after_power_loss()
    was_saved =
      outcome(send("board", paying(32_000, requests.post("p1", "Acme", "Baker")))) == "posted"
    if reply == ok { expect was_saved }
    if outcome(reply) == "unavailable" { expect not was_saved }
    if was_saved { expect_digest("bob", [("p1", 32_000)]) }
    expect send("mailer", requests.next) == nothing_due
  })
}

test "a digest that can't be saved isn't handed out" {
  with_server(() => {
    add_applicant("ann", for_bakers)
    post("p1", "Acme", "Baker")
    set_disk_fault(:full)
    expect outcome(send("mailer", requests.next)) == "unavailable"
    set_disk_fault(:ok)
    expect deliver() == ["p1"]
  })
}

test "a new digest waits out a short lack of memory, and a held one needs none" {
  with_server(() => {
    for applicant in ["ann", "bob"] { add_applicant(applicant, for_bakers) }
    post("p1", "Acme", "Baker")
    anns = send("mailer", requests.next)

    runtime.simulate_memory_shortage(true)
    expect send("mailer", requests.retry(handout_in(anns).digest)) == anns
    confirm(handout_in(anns).digest)
    expect outcome(send("mailer", requests.next)) == "unavailable"

    expect write_bytes("mailer", "{requests.next}\n", 1s).bytes().is_empty()
    runtime.simulate_memory_shortage(false)
    expect handout_in(write_bytes("mailer", "", 10s).bytes().utf8_lossy()).applicant == "bob"
  })
}

// ## Upgrades

// These are data folders that earlier builds wrote. make.py, beside them, says what's in each.
const old_data = embed "../test/old/"

// Puts one of them on the disk, and sets the clock to a day when they'd all been written.
fn with_old_data(name: Str, scenario: fn()) {
  scenarios.run(main, autostart: false, settings: settings, () => {
    for (path, contents) in old_data {
      if path.strip_prefix("{name}/") is some(file) {
        scenarios.write_file("data/{file}", contents)
      }
    }

    morning = time.Date { year: 2100, month: 1, day: 1 }.start_of_day() + 9h
    move_clock(morning - Moment.from_ms(scenarios.checkpoint().at))
    scenario()
  })
}

// Returns the reply to `next` that the earlier build sent.
fn old_handout() -> Text {
  (scenarios.read_file("data/handout.json") else panic("it handed nothing out")).trim_end()
}

// A start returns before the upgrade is over, and the server only listens after that.
fn start_and_wait() {
  since = scenarios.checkpoint()
  start([])
  scenarios.wait_for(1m, () => since.output().contains("listening"))
}

fn with_upgraded_server(name: Str, scenario: fn()) {
  with_old_data(name, () => {
    start_and_wait()
    connect_clients()
    scenario()
  })
}

// Runs many times, with a crash, a power loss or a bad disk at each step of the first start.
fn with_interrupted_upgrade(name: Str, scenario: fn()) {
  with_old_data(name, () => {
    simulate(() => start_and_wait())

    // A crash starts it again. If it can't save or listen, it exits, and the operator does.
    scenarios.wait(10s)
    if not scenarios.program_is_running() { start_and_wait() }

    connect_clients()
    scenario()
  })
}

test "an employer gets no more room because an earlier build saved some of its postings" {
  with_upgraded_server("bolt", () => {
    post("p3", "Bolt™", "Driver")
    post("p4", "Bolt™", "Porter")
    expect deliver() == ["p4", "p3"]
    move_clock(day)
    expect deliver() == ["p2", "p1"]
  })
}

test "an employer gets no more room from an old vacancy that it shares with another" {
  with_upgraded_server("split_vacancy", () => {
    expect deliver() == ["p4", "p3"]
    move_clock(day)
    expect deliver() == ["p2"]
    move_clock(day)
    expect send("mailer", requests.next) == nothing_due
  })
}

test "a held digest stays as it is, even if the earlier build broke the limit in it" {
  with_upgraded_server("held_four", () => {
    expect ids_in(handout_in(old_handout())) == ["p4", "p3", "p2", "p1"]
    expect send("mailer", requests.next) == old_handout()
    move_clock(5m)
    expect deliver() == ["p4", "p3", "p2", "p1"]
    move_clock(day)
    expect deliver() == ["p5"]
  })
}

test "whatever fails during an upgrade, a match that's gained is offered, and nothing else is" {
  set_time_limit(120s)
  with_interrupted_upgrade("java", () => {
    expect history("ann").digests.map(sent => sent.digest) == [handout_in(old_handout()).digest]
    handout = handout_in(send("mailer", requests.next))
    expect handout.applicant == "bob" and ids_in(handout) == ["p1"]
    expect send("board", requests.post("p3", "Bolt™", "Java™ Developer"))
      == `{"reply":"posted","vacancy":2,"is_repost":true}`
    expect send("mailer", requests.next) == nothing_due
  })
}

test "an upgrade offers the open postings that a location gains, from the search's starting point" {
  with_upgraded_server("remote", () => {
    expect deliver() == ["p1"]
    move_clock(day)
    expect send("mailer", requests.next) == nothing_due
  })
}

test "an old search for a place of two words finds old postings and new, past the first batch" {
  with_upgraded_server("crowd", () => {
    handout = handout_in(send("mailer", requests.next))
    expect handout.applicant == "zoe" and ids_in(handout) == ["gained", "fitted"]
    confirm(handout.digest)
    move_clock(day)
    expect send("mailer", requests.next) == nothing_due
    post("new", "Cogs", "Baker", "New York")
    expect deliver() == ["new"]
  })
}

test "an upgrade keeps a held digest to the byte, and then offers what the search's words gain" {
  with_upgraded_server("childrens", () => {
    held = handout_in(old_handout())
    expect ids_in(held) == ["p1"]
    expect send("mailer", requests.retry(held.digest)) == old_handout()
    confirm(held.digest)
    expect send("mailer", requests.next) == nothing_due
    move_clock(day)
    expect deliver() == ["p3", "p2"]
  })
}

test "old postings that are one job by today's rules become one vacancy, even if they're closed" {
  with_upgraded_server(each("sainsburys", "sainsburys_upgraded"), () => {
    expect send("mailer", requests.next) == nothing_due
    expect send("board", requests.post("p3", "Sainsburys", "Baker")) == posted(1, is_repost: true)
    expect send("board", requests.post("p4", "Sainsburys", "Cook")) == posted(2, is_repost: true)
    expect_nothing_tomorrow()
  })
}

test "whatever fails during an upgrade, old vacancies are merged before a request is answered" {
  set_time_limit(120s)
  with_interrupted_upgrade("sainsburys", () => {
    expect send("mailer", requests.next) == nothing_due
    expect send("board", requests.post("p3", "Sainsburys", "Baker")) == posted(1, is_repost: true)
    expect send("board", requests.post("p4", "Sainsburys", "Cook")) == posted(2, is_repost: true)
  })
}

test "an employer that an earlier build saved can be merged, closed postings and all" {
  with_upgraded_server("sainsburys", () => {
    post("p4", "JS plc", "Cook")
    expect send("board", requests.merge_employers("JS plc", "Sainsbury's")) == ok
    expect send("board", requests.post("p4", "JS plc", "Cook")) == posted(2, is_repost: true)
    expect send("mailer", requests.next) == nothing_due
  })
}

test "an old vacancy isn't split, and a repost of either of its postings belongs to it" {
  with_upgraded_server("split_vacancy", () => {
    for (id, employer) in [("p4", "Bolt ™"), ("p5", "Bolt"), ("p6", "BoltTM")] {
      expect send("board", requests.post(id, employer, "Baker")) == posted(1, is_repost: true)
    }

    // Only the earlier build's rules would make this a repost of "Bolt ™" Cook.
    expect send("board", requests.post("p7", "Bolt (TM)", "Cook")) == posted(7, is_repost: false)
  })
}

test "an earlier build's held digest shows the pay that it showed then, even once that's changed" {
  with_upgraded_server("underpaid", () => {
    expect handout_in(old_handout()).items[0].posting.pay == 3_200
    expect send("mailer", requests.next) == old_handout()

    expect send("board", requests.set_pay("p1", 32_000)) == ok
    expect send("mailer", requests.retry(handout_in(old_handout()).digest)) == old_handout()
    expect_digest("bob", [("p1", 32_000)])
  })
}

test "an upgrade reads initials in what's stored, and keeps a merge of names that hadn't posted" {
  with_upgraded_server("vip", () => {
    held = handout_in(old_handout())
    expect send("mailer", requests.retry(held.digest)) == old_handout()
    expect send("board", requests.post("p2", "Acme", "VIP Host")) == posted(1, is_repost: true)
    post("p3", "V.I.P. Cars", "Driver")
    post("p4", "VIP Cars", "Clerk")
    post("p5", "Bolt", "Cook")
    confirm(held.digest)

    move_clock(day)
    expect deliver() == ["p5", "p4"]
    move_clock(day)
    expect deliver() == ["p3"]
    expect_nothing_tomorrow()
  })
}

test "whatever fails during an upgrade, merges hold for the stored postings, and chain" {
  set_time_limit(120s)
  with_interrupted_upgrade("merged_initials", () => {
    expect deliver() == ["p5", "p4", "p2"]
    expect send("board", requests.post("p6", "Echo", "Cook")) == posted(3, is_repost: true)
  })
}

test "an earlier build's merge holds for the name that the board gave, and for no other" {
  with_upgraded_server("merged_initials", () => {
    (name, partner, are_one) = each(
      ("V.I.P. Services", 0, true),
      ("VIPServices", 0, true),
      ("Taxi V.I.P.", 1, true),
      ("Taxi VIP", 1, true),
      ("C.I.I. Insurance", 2, true),
      ("CII Insurance", 2, true),
      ("Phase I/II Trials", 3, true),
      ("Phase III Trials", 3, false),
      ("XIT II/III Ltd", 4, true),
      ("XIT III/II Ltd", 4, false),
    )
    is_merged_again = each(false, true)
    if is_merged_again {
      expect send("board", requests.merge_employers("Flux", name)) == ok
    }

    post("p6", "Partner {partner}", "Baker")
    expect send("board", requests.post("p7", if is_merged_again { "Flux" } else { name }, "Baker"))
      == posted(if are_one { 6 } else { 7 }, are_one)
  })
}

test "a later start saves nothing, so it works on a full disk" {
  with_upgraded_server("bolt", () => {
    scenarios.send_sigterm()
    set_disk_fault(:full)
    start([])
    reconnect()
    expect outcome(send("board", requests.profile("ann"))) == "profile"
  })
}
