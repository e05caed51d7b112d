// The stored data, and the rules that every change to it has to follow.
import server/saved_state
import server/store
import ./rejection { Rejection }
import ./units { Name, Room }

const max_buses = 1_000

pub data Bus { capacity: Room }

pub type State { pub readonly buses: store.Table<Name, Bus> = store.Table() }

pub State is store.Tables

pub const database = saved_state.Database<State>.new()

pub fn State.new() -> State { State {} }

pub State is saved_state.Stored {
  fn rules(_before: State, _after: State, edit _tx: saved_state.Tx) {}
}

// ## The timetable

pub fn State.set_box(edit self, bus: Name, capacity: Room) {
  if not @buses.has(bus) and @buses.size() >= max_buses { fail Rejection.quota }
  @buses.put(bus, Bus { capacity })
}
