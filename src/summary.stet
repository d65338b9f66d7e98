// What a phone says that it holds, and what to ask it for when that can't be decoded.
import sha256
import ./notice { NoticeId }
import ./sketch { Sketch }

const max_attempts = 3

// What each costs on the wire.
const cell_size = 11
const id_size = 8

const max_cells_per_datagram = 128

// The ids whose first byte is in this range. A summary that's too large for one datagram is sent as
// several, each for a span of its own, so the server has nothing to reassemble.
pub data Span { first: u8, last: u8 } where first <= last

pub fn Span.first_id(self) -> NoticeId { u64(@first) << 56 }

pub fn Span.last_id(self) -> NoticeId { (u64(@last) << 56) | 0x00ff_ffff_ffff_ffff }

pub spec fn Span.has(self, id: NoticeId) -> Bool { @first <= id >> 56 <= @last }

pub fn Span.is_everything(self) -> Bool { @first == 0 and @last == 255 }

pub data Summary {
  attempt: u8,  // counted from 1
  span: Span,
  held_count: u32,
  fingerprint: List<u8>,
  sketch: Sketch,
}

pub const fingerprint_size = 16

pub spec fn is_fingerprint_of(fingerprint: [u8], ids: [NoticeId]) -> Bool {
  fingerprint == sha256.sha256_of(ids.flat_map(id => big_endian_bytes(id, 8)))[..16]
}

fn fingerprint_of(ids: [NoticeId]) -> List<u8> {
  claim is_fingerprint_of(result, ids)

  var bytes = List<u8>()
  for id in ids { bytes.put_be64(id) }
  sha256.sha256(bytes)[..fingerprint_size]
}

// Returns the ids that the phone holds, given the ones that it should. A sketch can seem to decode
// when it hasn't, and the notices that it hid would then be lost. So the whole answer has to match
// the phone's fingerprint.
pub fn Summary.decode(self, addressed: [NoticeId]) -> List<NoticeId>? {
  claim if result is some(ids) {
    ids.size == @held_count and is_fingerprint_of(@fingerprint, ids)
  }

  held = try @sketch.recover(addressed)
  if held.size == @held_count and fingerprint_of(held) == @fingerprint { held } else { none }
}

pub type Retry = larger(attempt: u8, cells: u32) | lists

// Says what the phone should send next, after this summary has failed to decode.
pub fn Summary.retry(self, addressed_count: Size) -> Retry {
  // Attempts count up to three and no further, and each summary is at least twice the last.
  claim if result is :larger(attempt, size) {
    attempt == @attempt + 1 and attempt <= 3 and size >= 2 * @sketch.cells.size
  }

  // A phone is never asked for a summary that costs as much as listing what it holds.
  claim if result is :larger(_, size) { 11 * size < 8 * @held_count }

  // Nor for one that can't be sent. A span splits into at most one part for each first byte, and a
  // datagram needs 61 bytes besides its cells.
  claim if result is :larger(_, size) {
    61 + 11 * Int(size).ceil_div(@span.last - @span.first + 1).round_up(4) <= 1_472
  }

  // Before the third failure, lists are only asked for if they'd be about as short as a summary, or
  // if it couldn't be sent.
  claim if result is :lists and @attempt < 3 {
    difference = (@held_count - addressed_count).abs()
    8 * @held_count <= 22 * max(@sketch.cells.size, difference + 1)
      or 2 * max(@sketch.cells.size, difference) > 128 * (@span.last - @span.first + 1)
  }

  if @attempt >= max_attempts { return :lists }

  // The sets differ by at least as much as their sizes do, and each such id needs about two cells.
  least_difference = (Int(@held_count) - addressed_count).abs()
  cells = (2 * max(@sketch.cells.size, least_difference)).round_up(sketch.rows)
  is_list_shorter = Int(@held_count) * id_size <= cells * cell_size
  can_be_sent = cells <= max_cells_per_datagram * (Int(@span.last) - @span.first + 1)
  if is_list_shorter or not can_be_sent { :lists } else { :larger(@attempt + 1, u32(cells)) }
}
