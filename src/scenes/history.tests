// An applicant's history of confirmed digests.
import server/scenarios { day, move_clock }
import ../main { with_server }
import ../protocol { History }
import ./support/clients { add_applicant, close, confirm, deliver, for_bakers, history, post, send }
import ./support/replies { delivered_ids, handout_in, ids_in, outcome }
import ./support/requests

with scenarios

test "an applicant's history has just their own confirmed digests" {
  with_server(() => {
    add_applicant("ann", for_bakers)
    add_applicant("anne", for_bakers)
    post("p1", "Acme", "Baker")
    post("p2", "Bolt", "Baker")
    expect deliver() == ["p2", "p1"]
    expect handout_in(send("mailer", requests.next)).applicant == "anne"
    close("p1")

    expect delivered_ids(history("ann")) == ["p2", "p1"]
    expect history("anne") == History { digests: [], has_more: false }
  })
}

test "a history comes 100 digests at a time" {
  with_server(() => {
    add_applicant("ann", for_bakers)
    for n in 1..=101 {
      post("p{n}", "Acme", "Baker {n}")
      expect deliver() == ["p{n}"]
      expect history("ann").has_more == (n == 101)
      move_clock(day)
    }

    first = history("ann")
    expect delivered_ids(first) == List.filled_by(100, i => "p{i + 1}")
    rest = history("ann", after: first.digests[99].digest)
    expect delivered_ids(rest) == ["p101"] and not rest.has_more
  })
}

test "a history can start after a held digest, and has that only once it's confirmed" {
  with_server(() => {
    add_applicant("ann", `{}`)
    for n, title in ["Baker", "Cook", "Driver"] { post("p{n + 1}", "Acme", title) }
    expect deliver() == ["p3", "p2"]
    first = copy history("ann").digests[0].digest

    move_clock(day)
    second = handout_in(send("mailer", requests.next))
    expect ids_in(second) == ["p1"]
    for after in [first, second.digest] {
      expect history("ann", after) == History { digests: [], has_more: false }
    }

    confirm(second.digest)
    expect history("ann", after: first).digests.map(sent => sent.digest) == [second.digest]
  })
}

test "a history can't start after a digest that isn't the applicant's" {
  with_server(() => {
    add_applicant("ann", for_bakers)
    add_applicant("bob", for_bakers)
    post("p1", "Acme", "Baker")
    expect deliver() == ["p1"]
    bobs = handout_in(send("mailer", requests.next)).digest
    for after in ["made-up", "0", bobs] {
      expect outcome(send("board", requests.history("ann", after))) == "no_digest"
    }
  })
}
