// TOKENS=board:TOKEN,mailer:TOKEN outbox --listen HOST:PORT
//
// Matches job postings to saved searches, and hands out daily digests to mailers. The data is kept
// in the folder that DATA names, or in ./data.
import cli
import net
import system
import tasks
import server/config
import server/listener
import server/saved_state
import server/saved_state_disk
import ./access
import ./commands
import ./respelling
import ./state { database }
import ./talk
import ./upgrade

// Every change to the data is a request or a step of an upgrade, so the claims on `actions.apply`,
// `upgrade.step` and `respelling.join_in_state` cover them all.
claim never uses saved_state.Database.change except [
  commands.change,
  upgrade.run,
  respelling.join_names_in,
]

data Options is cli.Cli {
  listen: net.Address,  // where the job board and the mailers connect
}

fn run_listener(address: net.Address, tokens: config.Tokens) {
  has_listened = listener.serve(
    address.host,
    address.port,
    talk.options,
    port => Console.line("listening on {address.line_with_port(port)}"),
    connection => talk.handle_connection(edit connection, tokens),
    talk.send_goodbye,
  )
  if not has_listened { tasks.quit(1) }
}

// The exit code is 2 for a bad setting, 3 if the data is in use, 4 if it's damaged, and 1 for any
// other failure.
fn main() {
  system.private_file_modes()  // so that this machine's other users can't read what it saves
  options = cli.read<Options>("outbox")
  tokens = access.read_tokens()

  // One posting may wake every applicant, and mustn't be refused for that.
  store_options = saved_state.Options { max_change_bytes: system.no_limit }
  with saved_state.Store = saved_state_disk.open(database, store_options) {
    database.upkeep().run(() => {
      upgrade.run()
      run_listener(options.listen, tokens)
    })
  }
}
