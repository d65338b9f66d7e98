// What surrounds each request and reply in its datagram.
import ./notice { Volunteer }
import ./wire { Reply }

const version = 1
const header_size = 7

// The most that UDP carries in one Ethernet frame.
pub const max_datagram_size = 1_472

pub type Envelope { pub readonly caller: Volunteer, pub readonly request: List<u8>, nonce: u32 }

// Returns none for a datagram that gets no reply.
pub fn open(datagram: [u8]) -> Envelope? {
  if datagram.size < header_size or datagram[0] != version { return none }
  Envelope {
    caller: try datagram.be16(1),
    nonce: try datagram.be32(3),
    request: datagram[header_size..],
  }
}

// Returns the datagram that carries `reply` back to the caller.
pub fn Envelope.seal(self, reply: Reply) -> List<u8> {
  var datagram = List<u8>()
  datagram.put_be32(@nonce)
  datagram.extend(reply.encode())
  datagram
}
