// A scene's connections: "board", "mailer" and "another mailer". Apart from `send`, each function
// that makes a request also expects it to succeed.
import json
import server/scenarios { day, move_clock, power_loss, start, write_bytes }
import ../../protocol { History, Reply }
import ./replies { handout_in, ids_in, nothing_due, ok, outcome, pays_in }
import ./requests { paying }

// ## Connections

// Sends a request on the named connection, which stays open. Returns the reply, which is empty if
// there wasn't one.
pub fn send(connection: Str, request: Str) -> Text {
  write_bytes(connection, "{request}\n", 10s).bytes().utf8_lossy().trim_end()
}

// Opens the named connection, and signs it in.
pub fn connect(connection: Str, role: Str) {
  expect send(connection, requests.sign_in("token-of-the-{role}")) == ok
}

pub fn connect_clients() {
  connect("board", "board")
  connect("mailer", "mailer")
  connect("another mailer", "mailer")
}

pub fn reconnect() {
  for connection in ["board", "mailer", "another mailer"] { scenarios.close(connection) }
  connect_clients()
}

pub fn restart_after_power_loss() {
  power_loss()
  start([])
  reconnect()
}

pub fn restart_after_kill() {
  scenarios.kill()
  start([])
  reconnect()
}

// ## The board

pub const for_bakers = `{"words":"baker"}`

// Subscribes an applicant, and saves one search for them, named "s".
pub fn add_applicant(applicant: Str, search: Str) {
  expect send("board", requests.subscribe(applicant)) == ok
  expect send("board", requests.save_search(applicant, "s", search)) == ok
}

pub fn post(id: Str, employer: Str, title: Str, location: Str = "Leeds") {
  expect outcome(send("board", requests.post(id, employer, title, location))) == "posted"
}

pub fn post_paying(pay: Int, id: Str, employer: Str, title: Str) {
  expect outcome(send("board", paying(pay, requests.post(id, employer, title)))) == "posted"
}

pub fn close(id: Str) { expect send("board", requests.close(id)) == ok }

pub fn history(applicant: Str, after: Text? = none) -> History {
  reply = send("board", requests.history(applicant, after))
  some(:history(page)) = json.try_decode<Reply>(reply) else panic("not a history")
  page
}

// ## The mailer

pub fn confirm(digest: Str) { expect send("mailer", requests.confirm(digest)) == ok }

// Takes the next digest and confirms it. Returns the ids of its postings.
pub fn deliver() -> List<Text> {
  handout = handout_in(send("mailer", requests.next))
  confirm(handout.digest)
  ids_in(handout)
}

// Takes the next digest, checks its applicant and its postings' ids and pay, and confirms it.
pub fn expect_digest(applicant: Str, pays: List<(Text, Int?)>) {
  handout = handout_in(send("mailer", requests.next))
  expect handout.applicant == applicant and pays_in(handout) == pays
  confirm(handout.digest)
}

pub fn expect_nothing_tomorrow() {
  move_clock(day)
  expect send("mailer", requests.next) == nothing_due
}
