// Sends many datagrams at once, each from a socket of its own.
import tasks
import server/scenarios { udp_connect_to, write_bytes }
import ./notice { Volunteer }
import ./phones { opened, phone, refused }

// Returns a datagram for each request, with a good token and a nonce of its own.
pub fn wrap_all(volunteer: Volunteer, requests: [List<u8>]) -> List<List<u8>> {
  token = phone(volunteer).get_token()
  requests.map(request => phone(volunteer).wrap(token, request))
}

// Sends datagrams all at once, and returns the replies that come within `patience`. It takes at
// least a tenth of a second.
pub fn wave(sent: [List<u8>], patience: Duration = 100ms) -> List<List<u8>> {
  (replies, _) = tasks.all(
    () => tasks.map_index(sent.size, i => {
      udp_connect_to("wave-{i}", 8090)
      opened(write_bytes("wave-{i}", sent[i], patience).bytes())
    }),
    () => tasks.sleep(100ms),
  )
  replies
}

fn waves(sent: [List<u8>], per_wave: Size, patience: Duration = 100ms) -> List<List<u8>> {
  sent.chunks(per_wave).map(batch => wave(batch, patience)).join([])
}

pub fn is_answer(reply: [u8]) -> Bool { not reply.is_empty() and reply != refused(2) }

// Sends datagrams at 2,500 a second. Copies may get no reply.
pub fn count_answered(sent: [List<u8>]) -> Int { waves(sent, 250).count(reply => is_answer(reply)) }

// Sends new requests 100 at a time, and waits for all of their replies, even those that need the
// disk.
pub fn ask_in_waves(volunteer: Volunteer, requests: [List<u8>]) -> List<List<u8>> {
  replies = waves(wrap_all(volunteer, requests), 100, patience: 5s)
  expect replies.all(reply => not reply.is_empty())
  replies
}
