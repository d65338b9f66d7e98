// A supply notice, in the form that phones pass to each other and to the server.
import cursor
import sha256

const max_addressees = 200
const max_text_size = 1_000
const max_size = 8 + 2 * max_addressees + max_text_size

pub type Volunteer = u16
pub type NoticeId = u64

pub table Urgency | rank: u8 {
  emergency       | 0
  urgent          | 1
  routine         | 2
}

pub data Notice {
  author: Volunteer,
  urgency: Urgency,
  expires: Moment,
  addressees: List<Volunteer>,
  bytes: List<u8>,   // the whole notice, just as its author wrote it
  digest: [u8; 32],  // the SHA-256 of `bytes`
} where 1 <= addressees.size <= max_addressees and 1 <= bytes.size <= max_size

pub fn Notice.id(self) -> NoticeId { @digest.be64(0) else panic("a digest has 32 bytes") }

pub data Malformed {}

pub fn parse(bytes: [u8]) -> Notice fails Malformed | cursor.Error {
  // The fields that the server goes by are the ones in the bytes that it delivers.
  claim if succeeds {
    result.bytes == bytes
      and result.digest == sha256.sha256_of(bytes)
      and bytes.be16(0) == result.author
      and bytes.get(2) == result.urgency.rank
      and bytes.be32(3) is some(seconds)
      and result.expires == Moment.from_seconds(seconds)
      and bytes.get(7) is some(count)
      and result.addressees.size == count
      and every i, addressee in result.addressees { bytes.be16(8 + 2 * i) == addressee }
  }

  var fields = cursor.new(bytes)
  author = fields.be16()
  rank = fields.u8()
  urgency = Urgency.all.first_where(each => each.rank == rank) else fail Malformed {}
  expires = Moment.from_seconds(fields.be32())

  count = fields.u8()
  if not (1 <= count <= max_addressees) { fail Malformed {} }
  var addressees = List<Volunteer>()
  for _ in 0..count {
    addressee = fields.be16()
    if addressees.last() is some(previous) and previous >= addressee { fail Malformed {} }
    addressees.push(addressee)
  }

  if not (1 <= fields.remaining() <= max_text_size) { fail Malformed {} }
  Notice { author, urgency, expires, addressees, bytes, digest: sha256.sha256(bytes) }
}
