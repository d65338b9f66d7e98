// Notices and sketches for the other tests, written out as PROTOCOL.md describes them.
import sha256
import ./notice { NoticeId, Volunteer }
import ./sketch { Cell, Sketch }

pub const amina: Volunteer = 1
pub const bilal: Volunteer = 2
pub const chand: Volunteer = 3
pub const dawood: Volunteer = 4

// 2027-03-02 09:00 UTC, which is about a day after a scene begins.
pub const tomorrow: u32 = 1_803_978_000

pub fn notice_bytes(
  text: Str,
  to: [Volunteer] = [bilal],
  urgency: u8 = 2,
  expires: u32 = tomorrow,
  author: Volunteer = amina,
) -> List<u8> {
  var bytes = List<u8>()
  bytes.put_be16(author)
  bytes.push(urgency)
  bytes.put_be32(expires)
  bytes.push(u8(to.size))
  for addressee in to { bytes.put_be16(addressee) }
  bytes.extend(text)
  bytes
}

pub fn id_of(bytes: [u8]) -> NoticeId { sha256.sha256(bytes).be64(0) else panic("it has 32 bytes") }

// Two different notices that have one id. A search found these texts, whose notices' SHA-256 hashes
// begin with the same 8 bytes. That only holds with these very defaults, including `tomorrow`.
pub fn colliding_notices() -> (List<u8>, List<u8>) {
  (notice_bytes("n dipcdbdblglpphpj"), notice_bytes("n jemhdlnddcopcmgj"))
}

pub fn sketch_of(ids: [NoticeId], cell_count: Int, seed: u32 = 0) -> Sketch {
  var cells = List.filled(cell_count, Cell {})
  width = cell_count / 4
  for id in ids {
    hash = sha256.sha256(concat([seed.be_bytes(), id.be_bytes()]))
    words = hash.chunks(4).filter_map(word => word.be32(0))
    for row in 0..4 {
      edit cell = cells[row * width + words[row] % width]
      cell.count +%= 1
      cell.ids ^= id
      cell.checks ^= u16(words[4] >> 16)
    }
  }

  Sketch { seed, cells }
}

pub fn fingerprint_of(ids: [NoticeId]) -> List<u8> {
  sha256.sha256(ids.sorted().flat_map(id => copy id.be_bytes()[..]))[..16]
}
