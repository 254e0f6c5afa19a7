// Which postings a search's words and locations find.
import json
import server/scenarios
import ../main { with_server }
import ./support/clients { add_applicant, deliver, post, send }
import ./support/replies { nothing_due, outcome }
import ./support/requests

with scenarios

test "a location finds the ways of writing it" {
  with_server(() => {
    cases: List<(Text, List<Text>)> = [
      (`{"locations":["Remote"]}`, ["p4", "p3", "p2", "p1"]),
      (`{"locations":["UK"]}`, ["p5", "p2", "p1"]),
      (`{"locations":["Remote, UK"]}`, ["p2", "p1"]),
      (`{"locations":["Remote UK"]}`, ["p2", "p1"]),
    ]
    (search, expected) = cases[each(0..cases.size)]
    add_applicant("ann", search)
    expect send("mailer", requests.next) == nothing_due
    for n, location in [
      "Remote (UK)",
      "Remote - UK",
      "United Kingdom (Remote)",
      "Leeds/Remote",
      "Remote Islands, UK",
    ] {
      post("p{n + 1}", "Employer {n}", "Baker", location)
    }

    expect deliver() == expected
  })
}

test "a search finds children's and childrens by either, and is shown as it was typed" {
  with_server(() => {
    cases: List<(Text, List<Text>)> = [
      ("childrens nurse", ["p3", "p2", "p1"]),
      ("children's nurse", ["p3", "p2", "p1"]),
      ("children nurse", ["p4", "p2", "p1"]),
    ]
    (words, expected) = cases[each(0..cases.size)]
    add_applicant("ann", json.object().put("words", words).finish())
    expect send("mailer", requests.next) == nothing_due
    for n, title in [
      "Children's Nurse", "CHILDREN’S NURSE", "Childrens Nurse", "Nurse for Children",
    ] {
      post("p{n + 1}", "Employer {n}", title)
    }

    expect deliver() == expected
    expect send("board", requests.profile("ann")).contains("\"words\":\"{words}\"")
  })
}

test "a title with children's ranks as one with childrens" {
  with_server(() => {
    add_applicant("ann", `{"words":"childrens nurse"}`)
    for request in [
      `{"op":"post","id":"p1","employer":"A","title":"Children's Nurse","location":"Ely","pay":20000}`,
      `{"op":"post","id":"p2","employer":"B","title":"Nurse","location":"Ely","pay":30000,"description":"childrens ward"}`,
    ] {
      expect outcome(send("board", request)) == "posted"
    }

    expect deliver() == ["p1", "p2"]
  })
}
