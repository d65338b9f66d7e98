// A seal shows that a notice's author wrote it, whoever brings it to the server.
import sha256
import ./notice { NoticeId, Volunteer }
import ./roster { Roster }

pub const size = 16

pub type Seal = List<u8> where it.size == size

// A notice that a phone could carry.
pub data Offered { id: NoticeId, seal: Seal }

// Whether this is the seal that an author on the roster gives the notice with this SHA-256.
pub spec fn is_made_by(seal: [u8], roster: Roster, author: Volunteer, digest: [u8]) -> Bool {
  roster.key_of(author) is some(key) and seal == sha256.hmac_of(key, "seal".bytes + digest)[..16]
}

pub fn is_right(seal: Seal, roster: Roster, author: Volunteer, digest: [u8; 32]) -> Bool {
  claim result == is_made_by(seal, roster, author, digest)

  key = roster.key_of(author) else return false
  sha256.constant_time_eq(seal, sha256.hmac(key, concat(["seal", digest])).to_send()[..size])
}
