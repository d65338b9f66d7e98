// These tests run the real main on a simulated network, disk and clock. They write and read the
// bytes that PROTOCOL.md describes, and use none of the server's code to do it.
import server/scenarios { checkpoint, send_sigterm, set_disk_fault, udp_connect_to, write_bytes }
import ./notice { Volunteer }
import ./samples { amina, bilal, id_of, notice_bytes }

with scenarios

fn with_server(scene: fn()) {
  scenarios.run(main, settings: ["--listen", "127.0.0.1:8090", "--data", "data"], scene)
}

// Sends a datagram from the named socket, and returns the reply, which is empty if none came.
fn exchange(socket: Str, datagram: [u8]) -> List<u8> {
  udp_connect_to(socket, 8090)
  write_bytes(socket, datagram, 5s).bytes()
}

data Phone { volunteer: Volunteer }

fn phone(volunteer: Volunteer) -> Phone { Phone { volunteer } }

fn Phone.wrap(self, request: [u8]) -> List<u8> {
  concat([[1], @volunteer.be_bytes(), "once", request])
}

// Returns the reply's kind and body, or nothing if there was no reply.
fn Phone.ask(self, request: [u8]) -> List<u8> {
  reply = exchange("phone-{@volunteer}", @wrap(request))
  if reply.is_empty() { return [] }
  expect reply.starts_with("once")
  reply[4..]
}

fn Phone.post(self, notice: [u8]) -> List<u8> { @ask(concat([[1], notice])) }

fn refused(reason: u8) -> List<u8> { [0, reason] }

fn posted(notice: [u8]) -> List<u8> { concat([[1], id_of(notice).be_bytes()]) }

// ## Posting

test "only its author can post a notice" {
  with_server(() => {
    rice = notice_bytes("rice")
    expect phone(amina).post(rice) == posted(rice)
    expect phone(bilal).post(rice) == refused(3)
  })
}

test "a notice that can't be saved is refused, and can be posted later" {
  with_server(() => {
    rice = notice_bytes("rice")
    set_disk_fault(:full)
    expect phone(amina).post(rice) == refused(2)
    set_disk_fault(:ok)
    expect phone(amina).post(rice) == posted(rice)
  })
}

// ## Datagrams

test "a malformed request is refused, and a datagram of another protocol is ignored" {
  with_server(() => {
    expect phone(amina).ask([]) == refused(1)
    expect phone(amina).ask([99]) == refused(1)
    expect phone(amina).post(notice_bytes("")) == refused(1)
    expect exchange("stranger", [1]).is_empty()
    expect exchange("stranger", "GET / HTTP/1.1\r\nHost: example.com\r\n\r\n").is_empty()
  })
}

test "the server stops cleanly when it's told to" {
  with_server(() => {
    since = checkpoint()
    send_sigterm()
    expect since.exit_codes() == [0]
  })
}
