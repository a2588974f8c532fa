// What callers ask the ship to carry.
import bytes { Bytes }
import json { Json }

// The name of a port, a cargo or a group. It's one word of the protocol.
pub type Name = Text
  where is_name(it), "must be 1 to 64 letters, digits, dots, dashes or underscores"

fn is_name(text: Str) -> Bool {
  1 <= text.size <= 64
    and text.bytes.all(byte => byte.is_letter() or byte.is_digit() or byte is '.' | '-' | '_')
}

pub type Kind = grain | coal | ore
pub Kind is Json, Bytes

pub type Tonnes = Int where 1 <= it <= 1_000_000

// Loading has to start from `earliest` to `latest`, both included. It may go on after that.
pub data Cargo {
  id: Name,
  kind: Kind,
  tonnes: Tonnes,
  from: Name,
  to: Name,
  earliest: Moment,
  latest: Moment,
} where earliest <= latest
