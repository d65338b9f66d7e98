// What surrounds each request and reply in its datagram, including the signatures.
import sha256
import ./notice { Volunteer }
import ./roster { Key, Roster }
import ./tokens { Token }
import ./wire { Reply, Room }

const version = 1
const header_size = 9 + tokens.size
const tag_size = 16
const reply_overhead = 4 + tag_size

// The most that UDP carries in one Ethernet frame.
pub const max_datagram_size = 1_472

type Tag = List<u8> where it.size == tag_size

// A request that its caller has signed. Only `open` makes one.
pub type Envelope {
  pub readonly caller: Volunteer,
  pub readonly request: List<u8>,
  pub readonly room: Room,
  pub readonly token: Token,
  nonce: u32,
  key: Key,
  tag: Tag,
}

fn sign(key: Key, message: [u8]) -> Tag { sha256.hmac(key, message).to_send()[..tag_size] }

// Whether a reply of this size is within the limit that a request's datagram states.
pub spec fn allows(datagram: [u8], size: Int) -> Bool {
  datagram.be16(7) is some(limit) and size <= limit
}

// Returns none for a datagram that gets no reply.
pub fn open(datagram: [u8], roster: Roster) -> Envelope? {
  claim if result is some(call) { allows(datagram, call.room + reply_overhead) }

  if datagram.size < header_size + tag_size or datagram[0] != version { return none }
  signed = datagram[..datagram.size - tag_size]
  caller = try signed.be16(1)
  key = try roster.key_of(caller)
  tag = sign(key, concat(["request", signed]))
  if not sha256.constant_time_eq(tag, datagram[signed.size..]) { return none }

  limit = min(Int(try signed.be16(7)), max_datagram_size)
  room = try Room.of(limit - reply_overhead)
  Envelope {
    caller,
    request: signed[header_size..],
    room,
    token: signed[9..header_size],
    nonce: try signed.be32(3),
    key,
    tag,
  }
}

// Returns the datagram that carries `reply` back to the caller. Its signature covers the request's,
// so that it can't be passed off as the reply to another.
pub fn Envelope.seal(self, reply: Reply) -> List<u8> {
  claim result.size == reply.size() + reply_overhead

  var datagram = List<u8>()
  datagram.put_be32(@nonce)
  datagram.extend(reply.encode())
  datagram.extend(sign(@key, concat(["reply", @tag, datagram])))
  datagram
}
