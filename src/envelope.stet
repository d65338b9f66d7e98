// What surrounds each request and reply in its datagram, including the signatures.
import sha256
import ./notice { Volunteer }
import ./roster { Key, Roster }
import ./tokens { Token }
import ./wire { Reply, Room }

const version = 1
const header_size = 9 + tokens.size
const tag_size = 16
const reply_overhead = 4 + tag_size

// The most that UDP fits in one Ethernet frame.
pub const max_datagram_size = 1_472

type Tag = List<u8> where it.size == tag_size

// A request that its caller has signed. Only `open` makes one.
pub type Envelope {
  pub readonly caller: Volunteer,
  pub readonly request: List<u8>,
  pub readonly room: Room,
  pub readonly token: Token,
  nonce: u32,
  key: Key,
  tag: Tag,
}

// The start of a request's tag, which is a hash of the whole datagram.
pub type RequestId = u64

pub fn Envelope.id(self) -> RequestId { @tag.be64(0) else panic("a tag has 16 bytes") }

fn sign(key: Key, message: [u8]) -> Tag { sha256.hmac(key, message).to_send()[..tag_size] }

// Whether a reply of this size is within the limit that a request's datagram states.
pub spec fn allows(datagram: [u8], size: Int) -> Bool {
  datagram.be16(7) is some(limit) and size <= limit
}

// Whether a datagram names this volunteer, and ends with the tag that their key gives the rest.
pub spec fn is_signed_by(datagram: [u8], roster: Roster, volunteer: Volunteer) -> Bool {
  end = datagram.size - 16
  end >= 17
    and datagram.be16(1) == volunteer
    and roster.key_of(volunteer) is some(key)
    and datagram[end..] == sha256.hmac_of(key, "request".bytes + datagram[..end])[..16]
}

// The kind and the body of a datagram's request.
pub spec fn request_in(datagram: [u8]) -> [u8] {
  if datagram.size < 33 { [] } else { datagram[17..datagram.size - 16] }
}

// Returns none for a datagram that gets no reply.
pub fn open(datagram: [u8], roster: Roster) -> Envelope? {
  claim if result is some(call) { allows(datagram, call.room + reply_overhead) }

  // The caller is the volunteer whose key signed the datagram, and the request is what they signed.
  claim if result is some(call) {
    is_signed_by(datagram, roster, call.caller) and call.request == request_in(datagram)
  }

  // A volunteer's datagram is always opened, if it's of this version and its limit is 64 or more.
  claim every volunteer: Volunteer {
    if is_signed_by(datagram, roster, volunteer) and datagram[0] == 1 and allows(datagram, 64) {
      result is not none
    }
  }

  if datagram.size < header_size + tag_size or datagram[0] != version { return none }
  signed = datagram[..datagram.size - tag_size]
  caller = try signed.be16(1)
  key = try roster.key_of(caller)
  tag = sign(key, concat(["request", signed]))
  if not sha256.constant_time_eq(tag, datagram[signed.size..]) { return none }

  limit = min(Int(try signed.be16(7)), max_datagram_size)
  room = try Room.of(limit - reply_overhead)
  Envelope {
    caller,
    request: signed[header_size..],
    room,
    token: signed[9..header_size],
    nonce: try signed.be32(3),
    key,
    tag,
  }
}

pub spec fn holds_reply(datagram: [u8], reply: Reply) -> Bool {
  datagram.size > 20 and reply.is_spelled_by(datagram[4..datagram.size - 16])
}

// Returns the datagram that takes `reply` back to the caller. Its signature covers the request's,
// so that it can't be passed off as the reply to another.
pub fn Envelope.wrap_reply(self, reply: Reply) -> List<u8> {
  claim result.size == reply.size() + reply_overhead
  claim holds_reply(result, reply)

  var datagram = List<u8>()
  datagram.put_be32(@nonce)
  datagram.extend(reply.encode())
  datagram.extend(sign(@key, concat(["reply", @tag, datagram])))
  datagram
}
