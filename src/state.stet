// The saved data, and the rules that every change to it has to follow.
import server/saved_state
import server/store
import ./ship { Position }

pub type State { saved_position: Position? = none }

pub State is store.Tables

pub const database = saved_state.Database<State>.new()

pub State is saved_state.Stored {
  fn rules(_before: State, _after: State, edit _tx: saved_state.Tx) {}
}

// `start` only counts the first time, since after that the plan says where the ship is.
pub fn State.commission(edit self, start: Position) {
  if @saved_position is none { @saved_position = start }
}

pub fn State.position(self) -> Position {
  @saved_position else panic("main commissions the ship before it listens")
}
