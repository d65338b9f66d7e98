// The volunteers who may use the mailbox, and the key that each shares with the server.
import codec
import ./notice { Volunteer }

pub type Key = List<u8> where it.size == 32

pub type Roster { keys: Map<Volunteer, Key> }
  // Nobody can sign as someone else.
  claim every one, key in @keys {
    every other, other_key in @keys { one == other or key != other_key }
  }

pub data BadLine { number: Int, is_repeat: Bool = false }

// The line itself is left out, since it may hold a key.
pub BadLine is Shown {
  fn text(self) -> LogLine {
    if @is_repeat { return "line {@number} repeats a volunteer" }
    "line {@number} should be a number from 0 to 65535, and a key of 64 hex digits"
  }
}

// Each line has a volunteer's number and key. A # begins a comment.
pub fn parse(text: Str) -> Roster fails BadLine {
  var keys = Map<Volunteer, Key>()
  for index, line in text.lines() {
    (entry, _) = line.cut('#')
    if entry.is_blank() { continue }
    (volunteer, key) = parse_entry(entry) else fail BadLine { number: index + 1 }
    if keys.has(volunteer) { fail BadLine { number: index + 1, is_repeat: true } }
    keys[volunteer] = key
  }

  Roster { keys }
}

fn parse_entry(entry: Str) -> (Volunteer, Key)? {
  [number, key] = entry.words().list()[..] else return none
  (try u16.of(try number.parse_digits(10)), try Key.of(try codec.from_hex(key)))
}

pub fn Roster.has(self, volunteer: Volunteer) -> Bool { @keys.has(volunteer) }

pub fn Roster.key_of(self, volunteer: Volunteer) -> Key? { @keys.get(volunteer) }
