// Handles one connection: it reads each line, parses it, and sends the reply.
import json
import net
import tasks
import server/auth_throttle
import server/config
import server/listener
import ./access { Role }
import ./commands
import ./protocol { Greeting, problem, Reply, Request }

// The largest posting fits, even if every character is written as a six-byte escape.
const max_line_size = 128 << 10
const max_greeting_size = 4 << 10

pub const options: listener.Options = listener.Options {
  idle_timeout: 5m,
  request_read_timeout: 30s,
  shutdown_timeout: 4s,
  files_per_connection: 0,
  // If the slowest digest were stopped, its applicant would stay at the head of the queue.
  limits: tasks.Limits { cpu: :per_slice(2m) },
  memory_per_connection: 4 * max_line_size,
}

pub fn handle_connection(edit connection: listener.Connection, tokens: config.Tokens) {
  role = sign_in(edit connection, tokens) else return
  loop {
    connection.mark_idle()  // A shutdown doesn't wait for a connection that is between requests.
    line = connection.read_line(max_line_size)
    request = json.decode_strict<Request>(line) catch e {
      send(edit connection, problem("invalid", "{e}"))

      // The client may be speaking another protocol, so its later lines mustn't run as requests.
      if not line.trim_start().starts_with("\{") { return }
      continue
    }

    send(edit connection, commands.respond(role, request))
  }
}

// Reads the first line and answers it. Returns none if the client was turned away.
fn sign_in(edit connection: listener.Connection, tokens: config.Tokens) -> Role? {
  connection.mark_idle()
  line = connection.read_line(max_greeting_size)
  outcome: auth_throttle.Outcome<Role> = match json.try_decode<Greeting>(line.utf8_lossy()) {
    some(:sign_in(credentials)) => access.sign_in(connection.socket, credentials.token, tokens)
    none => :invalid
  }

  send(edit connection, match outcome {
    :valid(_) => :ok
    :invalid => problem("unauthorized", "the first line must be sign_in, with a valid token")
    :try_later => problem("unavailable", "there have been too many wrong tokens")
  })

  if outcome is :valid(role) { role } else { none }
}

fn send(edit connection: listener.Connection, reply: Reply) {
  connection.send(line_of(reply))
  connection.flush()  // Otherwise it would wait for the requests that have already arrived.
}

fn line_of(reply: Reply) -> Text { "{json.encode(reply)}\n" }

pub fn send_goodbye(socket: net.Conn, reason: listener.EndReason) {
  reply = match reason {
    :full => problem("unavailable", "the server has no room for this connection")
    :too_long => problem("invalid", "the line is too long")
    :draining | :idle | :stopped(_) | :closed | :aborted => return
  }

  _ = Net.write(socket, line_of(reply))
}
