// Starting on the data that an earlier build saved.
import time
import server/scenarios { day, move_clock, set_disk_fault, start }
import ../main { with_stopped_server }
import ./support/clients {
  confirm, connect_clients, deliver, expect_digest, expect_nothing_tomorrow, history, post,
  reconnect, send,
}
import ./support/replies { handout_in, ids_in, nothing_due, ok, outcome, posted }
import ./support/requests

with scenarios

// These are data folders that earlier builds wrote. make.py, beside them, says what's in each.
const old_data = embed "../../test/old/"

// Puts one of them on the disk, and sets the clock to a day when they'd all been written.
fn with_old_data(name: Str, scenario: fn()) {
  with_stopped_server(() => {
    for (path, contents) in old_data {
      if path.strip_prefix("{name}/") is some(file) {
        scenarios.write_file("data/{file}", contents)
      }
    }

    morning = time.Date { year: 2100, month: 1, day: 1 }.start_of_day() + 9h
    move_clock(morning - Moment.from_ms(scenarios.checkpoint().at))
    scenario()
  })
}

// Returns the reply to `next` that the earlier build sent.
fn old_handout() -> Text {
  (scenarios.read_file("data/handout.json") else panic("it handed nothing out")).trim_end()
}

// A start returns before the upgrade is over, and the server only listens after that.
fn start_and_wait() {
  since = scenarios.checkpoint()
  start([])
  scenarios.wait_for(1m, () => since.output().contains("listening"))
}

fn with_upgraded_server(name: Str, scenario: fn()) {
  with_old_data(name, () => {
    start_and_wait()
    connect_clients()
    scenario()
  })
}

// Runs many times, with a crash, a power loss or a bad disk at each step of the first start.
fn with_interrupted_upgrade(name: Str, scenario: fn()) {
  with_old_data(name, () => {
    simulate(() => start_and_wait())

    // A crash starts it again. If it can't save or listen, it exits, and the operator does.
    scenarios.wait(10s)
    if not scenarios.program_is_running() { start_and_wait() }

    connect_clients()
    scenario()
  })
}

test "an employer gets no more room because an earlier build saved some of its postings" {
  with_upgraded_server("bolt", () => {
    post("p3", "Bolt™", "Driver")
    post("p4", "Bolt™", "Porter")
    expect deliver() == ["p4", "p3"]
    move_clock(day)
    expect deliver() == ["p2", "p1"]
  })
}

test "an employer gets no more room from an old vacancy that it shares with another" {
  with_upgraded_server("split_vacancy", () => {
    expect deliver() == ["p4", "p3"]
    move_clock(day)
    expect deliver() == ["p2"]
    move_clock(day)
    expect send("mailer", requests.next) == nothing_due
  })
}

test "a held digest stays as it is, even if the earlier build broke the limit in it" {
  with_upgraded_server("held_four", () => {
    expect ids_in(handout_in(old_handout())) == ["p4", "p3", "p2", "p1"]
    expect send("mailer", requests.next) == old_handout()
    move_clock(5m)
    expect deliver() == ["p4", "p3", "p2", "p1"]
    move_clock(day)
    expect deliver() == ["p5"]
  })
}

test "whatever fails during an upgrade, a match that's gained is offered, and nothing else is" {
  set_time_limit(120s)
  with_interrupted_upgrade("java", () => {
    expect history("ann").digests.map(sent => sent.digest) == [handout_in(old_handout()).digest]
    handout = handout_in(send("mailer", requests.next))
    expect handout.applicant == "bob" and ids_in(handout) == ["p1"]
    expect send("board", requests.post("p3", "Bolt™", "Java™ Developer"))
      == `{"reply":"posted","vacancy":2,"is_repost":true}`
    expect send("mailer", requests.next) == nothing_due
  })
}

test "an upgrade offers the open postings that a location gains, from the search's starting point" {
  with_upgraded_server("remote", () => {
    expect deliver() == ["p1"]
    move_clock(day)
    expect send("mailer", requests.next) == nothing_due
  })
}

test "an old search for a place of two words finds old postings and new, past the first batch" {
  with_upgraded_server("crowd", () => {
    handout = handout_in(send("mailer", requests.next))
    expect handout.applicant == "zoe" and ids_in(handout) == ["gained", "fitted"]
    confirm(handout.digest)
    move_clock(day)
    expect send("mailer", requests.next) == nothing_due
    post("new", "Cogs", "Baker", "New York")
    expect deliver() == ["new"]
  })
}

test "an upgrade keeps a held digest to the byte, and then offers what the search's words gain" {
  with_upgraded_server("childrens", () => {
    held = handout_in(old_handout())
    expect ids_in(held) == ["p1"]
    expect send("mailer", requests.retry(held.digest)) == old_handout()
    confirm(held.digest)
    expect send("mailer", requests.next) == nothing_due
    move_clock(day)
    expect deliver() == ["p3", "p2"]
  })
}

test "old postings that are one job by today's rules become one vacancy, even if they're closed" {
  with_upgraded_server(each("sainsburys", "sainsburys_upgraded"), () => {
    expect send("mailer", requests.next) == nothing_due
    expect send("board", requests.post("p3", "Sainsburys", "Baker")) == posted(1, is_repost: true)
    expect send("board", requests.post("p4", "Sainsburys", "Cook")) == posted(2, is_repost: true)
    expect_nothing_tomorrow()
  })
}

test "whatever fails during an upgrade, old vacancies are merged before a request is answered" {
  set_time_limit(120s)
  with_interrupted_upgrade("sainsburys", () => {
    expect send("mailer", requests.next) == nothing_due
    expect send("board", requests.post("p3", "Sainsburys", "Baker")) == posted(1, is_repost: true)
    expect send("board", requests.post("p4", "Sainsburys", "Cook")) == posted(2, is_repost: true)
  })
}

test "an employer that an earlier build saved can be merged, closed postings and all" {
  with_upgraded_server("sainsburys", () => {
    post("p4", "JS plc", "Cook")
    expect send("board", requests.merge_employers("JS plc", "Sainsbury's")) == ok
    expect send("board", requests.post("p4", "JS plc", "Cook")) == posted(2, is_repost: true)
    expect send("mailer", requests.next) == nothing_due
  })
}

test "an old vacancy isn't split, and a repost of either of its postings belongs to it" {
  with_upgraded_server("split_vacancy", () => {
    for (id, employer) in [("p4", "Bolt ™"), ("p5", "Bolt"), ("p6", "BoltTM")] {
      expect send("board", requests.post(id, employer, "Baker")) == posted(1, is_repost: true)
    }

    // Only the earlier build's rules would make this a repost of "Bolt ™" Cook.
    expect send("board", requests.post("p7", "Bolt (TM)", "Cook")) == posted(7, is_repost: false)
  })
}

test "an earlier build's held digest shows the pay that it showed then, even once that's changed" {
  with_upgraded_server("underpaid", () => {
    expect handout_in(old_handout()).items[0].posting.pay == 3_200
    expect send("mailer", requests.next) == old_handout()

    expect send("board", requests.set_pay("p1", 32_000)) == ok
    expect send("mailer", requests.retry(handout_in(old_handout()).digest)) == old_handout()
    expect_digest("bob", [("p1", 32_000)])
  })
}

test "an upgrade reads initials in what's stored, and keeps a merge of names that hadn't posted" {
  with_upgraded_server("vip", () => {
    held = handout_in(old_handout())
    expect send("mailer", requests.retry(held.digest)) == old_handout()
    expect send("board", requests.post("p2", "Acme", "VIP Host")) == posted(1, is_repost: true)
    post("p3", "V.I.P. Cars", "Driver")
    post("p4", "VIP Cars", "Clerk")
    post("p5", "Bolt", "Cook")
    confirm(held.digest)

    move_clock(day)
    expect deliver() == ["p5", "p4"]
    move_clock(day)
    expect deliver() == ["p3"]
    expect_nothing_tomorrow()
  })
}

test "whatever fails during an upgrade, merges hold for the stored postings, and chain" {
  set_time_limit(120s)
  with_interrupted_upgrade("merged_initials", () => {
    expect deliver() == ["p5", "p4", "p2"]
    expect send("board", requests.post("p6", "Echo", "Cook")) == posted(3, is_repost: true)
  })
}

test "an earlier build's merge holds for the name that the board gave, and for no other" {
  with_upgraded_server("merged_initials", () => {
    (name, partner, are_one) = each(
      ("V.I.P. Services", 0, true),
      ("VIPServices", 0, true),
      ("Taxi V.I.P.", 1, true),
      ("Taxi VIP", 1, true),
      ("C.I.I. Insurance", 2, true),
      ("CII Insurance", 2, true),
      ("Phase I/II Trials", 3, true),
      ("Phase III Trials", 3, false),
      ("XIT II/III Ltd", 4, true),
      ("XIT III/II Ltd", 4, false),
    )
    is_merged_again = each(false, true)
    if is_merged_again {
      expect send("board", requests.merge_employers("Flux", name)) == ok
    }

    post("p6", "Partner {partner}", "Baker")
    expect send("board", requests.post("p7", if is_merged_again { "Flux" } else { name }, "Baker"))
      == posted(if are_one { 6 } else { 7 }, are_one)
  })
}

test "a later start saves nothing, so it works on a full disk" {
  with_upgraded_server("bolt", () => {
    scenarios.send_sigterm()
    set_disk_fault(:full)
    start([])
    reconnect()
    expect outcome(send("board", requests.profile("ann"))) == "profile"
  })
}
