// A scene runs the real main on a simulated network, disk and clock. Those here are about a
// connection, and the rest are in src/scenes/, by subject.
import server/scenarios { set_disk_fault, write_bytes, write_bytes_until }
import ./scenes/support/clients { add_applicant, connect, connect_clients, for_bakers, post, send }
import ./scenes/support/replies { handout_in, outcome }
import ./scenes/support/requests

with scenarios

const settings: [Str] = [
  "--listen", "127.0.0.1:8090", "TOKENS=board:token-of-the-board,mailer:token-of-the-mailer",
]

pub fn with_server(scenario: fn()) {
  scenarios.run(main, settings: settings, () => {
    connect_clients()
    scenario()
  })
}

// The scenario has to start the server itself, and connect to it.
pub fn with_stopped_server(scenario: fn()) {
  scenarios.run(main, autostart: false, settings: settings, scenario)
}

// ## Signing in

test "a client without a valid token is turned away, and its later lines aren't run" {
  with_server(() => {
    first: Text =
      each(requests.sign_in("token-of-a-stranger"), requests.sign_in(""), requests.subscribe("ann"))
    reply = write_bytes("stranger", "{first}\n{requests.subscribe("ann")}\n", 1s)
    expect outcome(reply.bytes().utf8_lossy()) == "unauthorized"
    expect reply.is_closed()
    expect outcome(send("board", requests.profile("ann"))) == "no_applicant"
  })
}

test "the board and the mailers can't make each other's requests" {
  with_server(() => {
    for request in [requests.next, requests.retry("d"), requests.confirm("d")] {
      expect outcome(send("board", request)) == "forbidden"
    }

    for request in [
      requests.subscribe("ann"),
      requests.unsubscribe("ann"),
      requests.profile("ann"),
      requests.history("ann"),
      requests.post("p1", "Acme", "Baker"),
      requests.close("p1"),
      requests.set_pay("p1", 32_000),
      requests.merge_vacancies("p1", "p2"),
      requests.merge_employers("Acme", "Bolt"),
      requests.save_search("ann", "any", `{}`),
      requests.remove_search("ann", "any"),
    ] {
      expect outcome(send("mailer", request)) == "forbidden"
    }
  })
}

test "signing in again is invalid, and changes neither the role nor the order of the replies" {
  with_server(() => {
    lines = [
      requests.subscribe("ann"),
      requests.sign_in("token-of-the-mailer"),
      requests.next,
      requests.profile("ann"),
    ]
    arrived = write_bytes_until(
      "board",
      lines.join("\n") + "\n",
      10s,
      reply => reply.bytes().count(c => c == '\n') == lines.size,
    )
    expect arrived.bytes().utf8_lossy().lines().map(reply => outcome(reply))
      == ["ok", "invalid", "forbidden", "profile"]
  })
}

// ## Lines and replies

test "an invalid request is told why, and the connection stays open" {
  with_server(() => {
    expect send("board", requests.post("p 1", "Acme", "Baker"))
      == `{"reply":"error","code":"invalid","message":"\"id\": must be 1 to 128 ASCII characters, with no spaces"}`
    for request in [
      `{"op":"dance"}`,
      requests.set_pay("p 1", 1),
      `{"op":"set_pay","id":"p1","pay":1.5}`,
      `{"op":"set_pay","id":"p1","pay":9223372036854775808}`,
      `{"op":"set_pay","id":"p1","salary":1}`,
      requests.merge_vacancies("p1", "p 2"),
      requests.merge_employers("Acme", "???"),
      requests.merge_employers("a".repeat(201), "Acme"),
      `{"op":"post","id":"p1","employer":"A","title":"???","location":"C"}`,
      `{"op":"post","id":"p1"`,
      `{"op":"post","id":"p1","employer":"A","title":"B"}`,
      `{"op":"post","id":"p1","employer":"A","title":"B","location":"C","pay":-1}`,
      `{"op":"post","id":"p1","employer":"A","title":"B","location":"C","salary":1}`,
    ] {
      expect outcome(send("board", request)) == "invalid"
    }

    expect outcome(send("board", requests.post("p1", "Acme", "Baker"))) == "posted"
  })
}

test "a line that isn't an object, or is too long, closes the connection" {
  with_server(() => {
    connect("stranger", "board")
    line: Text = each("HELLO", "\{" + " ".repeat(128 << 10))
    reply = write_bytes("stranger", "{line}\n{requests.post("p1", "Acme", "Baker")}\n", 1s)
    expect outcome(reply.bytes().utf8_lossy()) == "invalid"
    expect reply.is_closed()
    expect outcome(send("board", requests.post("p1", "Acme", "Cook"))) == "posted"
  })
}

test "each reply leaves as soon as its request is done, though more were sent with it" {
  with_server(() => {
    applicants = ["ann", "bob", "cy"]
    for applicant in applicants { add_applicant(applicant, for_bakers) }
    post("p1", "Acme", "Baker")

    set_disk_fault(:slow(1s))
    var lines = "{requests.next}\n".repeat(applicants.size)
    for applicant in applicants {
      arrived = write_bytes("mailer", replace(edit lines, ""), 10s).bytes().utf8_lossy()
      expect arrived.lines().map(reply => handout_in(reply).applicant) == [applicant]
    }
  })
}
