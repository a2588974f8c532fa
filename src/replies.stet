// Words the replies. None of them ends with a line break.
import time
import ./ship { Position }

pub fn plan(position: Position) -> Text {
  holds = position.last_cargo?.name else "clean"
  "FREE port={position.port} holds={holds} at={stamp(position.free_at)}\nEND"
}

fn stamp(moment: Moment) -> Text { "{time.Timestamp.of(moment.round_down(1s))}" }
