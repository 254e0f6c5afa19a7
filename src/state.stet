// The stored data.
import server/saved_state
import server/store
import ./outbox { Outbox }
import ./postings { Postings }
import ./searches { Searches }

pub type State {
  pub postings: Postings = Postings(),
  pub searches: Searches = Searches(),
  pub outbox: Outbox = Outbox(),
}

pub State is store.Tables

pub const database = saved_state.Database<State>.new()

pub fn State.new() -> State { State {} }

pub State is saved_state.Stored {
  fn rules(_before: State, _after: State, edit _tx: saved_state.Tx) {}
}
