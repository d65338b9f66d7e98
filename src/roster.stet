// The volunteers who may use the mailbox, and the key that each shares with the server.
import codec
import ./notice { Volunteer }

pub type Key = List<u8> where it.size == 32

pub type Roster { keys: Map<Volunteer, Key> }
  // Nobody can sign as someone else.
  claim every one, key in @keys {
    every other, other_key in @keys { one == other or key != other_key }
  }

pub type Fault = malformed | repeated_volunteer | repeated_key

pub data BadLine { number: Int, fault: Fault }

// The line itself is left out, since it may hold a key.
pub BadLine is Shown {
  fn text(self) -> LogLine {
    match @fault {
      :malformed => "line {@number} should be a number from 0 to 65535, and a key of 64 hex digits"
      :repeated_volunteer => "line {@number} repeats a volunteer"
      :repeated_key => "line {@number} repeats a key"
    }
  }
}

// Each line has a volunteer's number and key. A # begins a comment.
pub fn parse(text: Str) -> Roster fails BadLine {
  var keys = Map<Volunteer, Key>(), taken = Set<Key>()
  for index, line in text.lines() {
    invariant every _, key in keys { taken.has(key) }

    number = index + 1
    (entry, _) = line.cut('#')
    if entry.is_blank() { continue }
    (volunteer, key) = parse_entry(entry) else fail BadLine { number, fault: :malformed }
    if keys.has(volunteer) { fail BadLine { number, fault: :repeated_volunteer } }
    if not taken.add(key) { fail BadLine { number, fault: :repeated_key } }
    keys[volunteer] = key
  }

  Roster { keys }
}

fn parse_entry(entry: Str) -> (Volunteer, Key)? {
  [number, key] = entry.words().list()[..] else return none
  (try u16.of(try number.parse_digits(10)), try Key.of(try codec.from_hex(key)))
}

pub fn Roster.has(self, volunteer: Volunteer) -> Bool { @keys.has(volunteer) }

pub fn Roster.key_of(self, volunteer: Volunteer) -> Key? { @keys.get(volunteer) }
