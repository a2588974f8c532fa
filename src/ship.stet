// The ship, as its operator describes it.
import bytes { Bytes }
import json { Json }
import ./cargo { Kind, Name }

// Where the ship is free, and from when. `last_cargo` is none if its holds are clean.
pub data Position { port: Name, last_cargo: Kind?, free_at: Moment }
pub Position is Json, Bytes
