// The saved data, and the changes that can be made to it. A change runs on a draft, which is
// discarded if the change is refused.
import server/saved_state
import server/store
import ./name { Name }
import ./refusal { Refusal }

const max_technicians = 2_000

pub data Technician {}

pub type State { pub readonly roster: store.Table<Name, Technician> = store.Table() }

pub State is store.Tables

pub const database = saved_state.Database<State>.new()

pub State is saved_state.Stored {
  fn rules(_before: State, _after: State, edit _tx: saved_state.Tx) {}
}

pub fn State.add_technician(edit self, name: Name) {
  if @roster.has(name) { return }
  if @roster.size() >= max_technicians { fail Refusal.too_many("technicians") }
  @roster.insert(name, Technician {})
}
