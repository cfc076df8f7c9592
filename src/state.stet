// The stored data, and the rules that every change to it follows.
import server/saved_state { Tx }
import server/store
import ./wedding { Name, Wedding }

// A wedding is one row, since its rules tie its guests, tables and menu together.
pub type State { weddings: store.Table<Text, Wedding> = store.Table() }
pub State is store.Tables

pub const database = saved_state.Database<State>.new()

pub State is saved_state.Stored {
  fn rules(_before: State, _after: State, edit _tx: Tx) {}
}

pub fn State.start_wedding(edit self, edit tx: Tx, name: Name) {
  @weddings.insert(tx.new_id(), Wedding(name))
}
