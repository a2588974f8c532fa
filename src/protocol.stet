// Parses a line into a request. README.md lists the commands.
import time
import ./cargo { BidNumber, Cargo, Kind, Name, Tonnes, Verdict, horizon }
import ./ship { Position }

pub type Request =
  | plan
  | announce(Cargo)
  | settle(Verdict, BidNumber)
  | report(BidNumber?, Position)  // the last cargo loaded, and where the ship is next free
  | release(BidNumber)
  | extend(BidNumber, Moment)

// The caller is told "ERR" and the case's name.
pub type BadRequest =
  | unknown_command
  | bad_arguments  // There are too many or too few.
  | bad_name
  | bad_number
  | bad_kind
  | bad_tonnes
  | bad_time
  | dates_reversed
  | same_port

// Returns the token from a connection's first line.
pub fn parse_auth(line: [u8]) -> Text? { try (try line.utf8()).trim().strip_prefix("AUTH ") }

spec fn Request.times(self) -> [Moment] {
  match self {
    :announce(cargo) => [cargo.earliest, cargo.latest, cargo.expires]
    :report(_, position) => [position.free_at]
    :extend(_, expires) => [expires]
    :plan | :settle(_, _) | :release(_) => []
  }
}

pub fn parse(line: [u8]) -> Request {
  // Replies show whole seconds, so nothing finer may count.
  claim if succeeds {
    every moment in result.times() { moment.micros() % 1_000_000 == 0 }
  }

  text = line.utf8() else fail BadRequest.unknown_command
  words = text.words().list()
  match words[..] {
    ["PLAN"] => :plan
    ["ANNOUNCE", id, kind, tonnes, from, to, first, last, expires, ..] if words.size <= 10 => {
      (earliest, latest) = parse_loading_dates(first, last)
      if from == to { fail BadRequest.same_port }
      :announce(Cargo {
        id: parse_name(id),
        kind: parse_kind(kind),
        tonnes: parse_tonnes(tonnes) else fail BadRequest.bad_tonnes,
        from: parse_name(from),
        to: parse_name(to),
        earliest,
        latest,
        expires: parse_time(expires),
        group: if words.get(9) is some(group) { parse_name(group) } else { none },
      })
    }
    ["AWARD", number] => :settle(:award, parse_number(number))
    ["REJECT", number] => :settle(:reject, parse_number(number))
    ["EXPIRE", number] => :settle(:expire, parse_number(number))
    ["REPORT", loaded, port, holds, free_at] => :report(
      if loaded == "none" { none } else { parse_number(loaded) },
      Position {
        port: parse_name(port),
        last_cargo: if holds == "clean" { none } else { parse_kind(holds) },
        free_at: parse_time(free_at),
      },
    )
    ["RELEASE", number] => :release(parse_number(number))
    ["EXTEND", number, expires] => :extend(parse_number(number), parse_time(expires))
    ["PLAN" | "ANNOUNCE" | "AWARD" | "REJECT" | "EXPIRE" | "REPORT" | "RELEASE" | "EXTEND", ..] =>
      fail BadRequest.bad_arguments
    else => fail BadRequest.unknown_command
  }
}

fn parse_name(word: Str) -> Name { Name.of(word) else fail BadRequest.bad_name }

fn parse_kind(word: Str) -> Kind { Kind.from_name(word) else fail BadRequest.bad_kind }

fn parse_number(word: Str) -> BidNumber {
  number = word.to_int() else fail BadRequest.bad_number
  BidNumber.of(number) else fail BadRequest.bad_number
}

fn parse_tonnes(word: Str) -> Tonnes? { Tonnes.of(try word.to_int()) }

// Either may be a time, or a date that stands for the whole of that day in UTC.
fn parse_loading_dates(first: Str, last: Str) -> (Moment, Moment) {
  earliest = time.Date.parse(first)?.start_of_day() else parse_time(first)
  latest = time.Date.parse(last).map(date => date.start_of_day() + 24h - 1s) else parse_time(last)
  if earliest > latest { fail BadRequest.dates_reversed }
  if latest >= horizon { fail BadRequest.bad_time }
  (earliest, latest)
}

fn parse_time(word: Str) -> Moment {
  moment = time.parse(word) else fail BadRequest.bad_time
  moment.round_down(1s)
}
