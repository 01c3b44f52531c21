// The saved data, and the rules that every change to it has to follow.
import server/saved_state
import server/store
import ./calendar { Calendar }
import ./names { Name }
import ./overtime { Rules }
import ./week { Week }

pub type Currency = Text where it.size == 3 and it.bytes.all(c => c is 'A'..='Z')
pub data Client { calendar: Calendar, currency: Currency }

pub type State {
  pub clients: store.Table<Name, Client> = store.Table(),

  // Each set of rules holds from its week until the next set's.
  pub overtime_rules: store.Table<Week, Rules> = store.Table(),
}

pub State is store.Tables

pub const database = saved_state.Database<State>.new()

pub State is saved_state.Stored {
  fn rules(_before: State, _after: State, edit _tx: saved_state.Tx) {}
}
