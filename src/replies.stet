// Words the replies. None of them ends with a line break.
import time
import ./cargo { Bid, BidNumber, CannotExtend, CannotRelease, Cargo, Decline, Outcome, Verdict }
import ./timetable { Passage }
import ./voyage { Voyage }

pub fn bid(made: Bid) -> Text { "BID {made.number} cargo={made.cargo.id} price={made.price}" }

pub fn decline(cargo: Cargo, reason: Decline) -> Text {
  "DECLINE cargo={cargo.id} reason={reason.name}"
}

// A rejection or an expiry is OK if the bid was lost in any way.
pub fn settled(verdict: Verdict, number: BidNumber, outcome: Outcome?) -> Text {
  ended = outcome else return "REFUSED {number} unknown"
  agrees = (verdict is :award) == (ended is :awarded)
  "{if agrees { "OK" } else { "REFUSED" }} {number} {ended.name}"
}

pub fn extended(number: BidNumber) -> Text { "OK {number} extended" }

pub fn reported(withdrawn: [Bid]) -> Text { "OK report{withdrawals(withdrawn)}" }

pub fn released(number: BidNumber, withdrawn: [Bid]) -> Text {
  "OK {number} released{withdrawals(withdrawn)}"
}

fn withdrawals(bids: [Bid]) -> Text {
  bids.map(lost => "\nWITHDRAWN {lost.number} cargo={lost.cargo.id}").join("")
}

pub fn refused(subject: Str, reason: Str) -> Text { "REFUSED {subject} {reason}" }

pub fn why_not_extended(reason: CannotExtend) -> Str {
  match reason {
    :ended(outcome) => outcome.name
    :unknown => "unknown"
    :earlier => "earlier"
    :no_room => "no_room"
  }
}

pub fn why_not_released(reason: CannotRelease) -> Str {
  match reason {
    :lost(loss) => loss.name
    :unknown => "unknown"
    :open => "open"
    :started => "started"
    :no_route => "no_route"
  }
}

// The reply to a verdict, an extension, a report or a release, whether it's accepted or refused.
pub fn with_plan(status: Str, voyage: Voyage) -> Text { "{status}\n{plan(voyage)}" }

// The lines are in the order that the ship would do the work.
pub fn plan(voyage: Voyage) -> Text {
  var lines = List<Text>()
  if voyage.under_way is some(passage) {
    lines.push("UNDER_WAY {terms(passage.bid)} {times(passage)}{missed(passage)}")
  }

  position = voyage.position
  holds = position.last_cargo?.name else "clean"
  lines.push("FREE port={position.port} holds={holds} at={stamp(position.free_at)}")

  passages = voyage.passages()
  var promises = 0
  for slot in voyage.slots {
    limit = "loads_by={stamp(slot.loads_by)}"
    if slot.bid.is_promised {
      passage = passages[promises]
      lines.push("PROMISED {terms(slot.bid)} {times(passage)} {limit}{missed(passage)}")
      promises += 1
    } else {
      lines.push("OPEN {terms(slot.bid)} expires={stamp(slot.bid.cargo.expires)} {limit}")
    }
  }

  lines.push("END")
  lines.join("\n")
}

fn terms(made: Bid) -> Text {
  cargo = made.cargo
  route = "from={cargo.from} to={cargo.to}"
  "{made.number} cargo={cargo.id} kind={cargo.kind.name} {route} price={made.price}"
}

fn times(passage: Passage) -> Text {
  "starts={stamp(passage.starts_at)} loads={stamp(passage.loads_at)} free={stamp(passage.free_at)}"
}

// Unlike `Passage.is_late`, this goes by whole seconds, as the reply does. The clock can add a
// fraction to `loads_at`, and a line mustn't say that a cargo missed the very time that it loads.
fn missed(passage: Passage) -> Text {
  latest = passage.bid.cargo.latest
  if passage.loads_at.round_down(1s) > latest { " missed={stamp(latest)}" } else { "" }
}

// RFC 3339 ends here, but a report can push the plan past it.
const last_second = time.Date { year: 9999, month: 12, day: 31 }.start_of_day() + 24h - 1s

fn stamp(moment: Moment) -> Text {
  "{time.Timestamp.of(min(moment.round_down(1s), last_second))}"
}
