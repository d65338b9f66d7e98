// Starts the real main on a simulated network, disk and clock, and plays the phones. They write and
// read the bytes that PROTOCOL.md describes, and use none of the server's code to do it.
import codec
import cursor
import sha256
import server/scenarios { move_clock, start, udp_connect_to, wait, write_bytes, write_file }
import ./main
import ./notice { NoticeId, Volunteer }
import ./samples { amina, id_of, notice_bytes }

pub fn key_of(volunteer: Volunteer) -> List<u8> { sha256.sha256("key {volunteer}") }

pub fn roster_of(phones: [Phone]) -> Text {
  phones.map(each => "{each.volunteer} {codec.hex(each.key)}\n").join("")
}

pub fn with_server(scene: fn()) {
  roster = roster_of(List.filled_by(8, i => phone(u16(i + 1))))
  scenarios.run(
    main.main,
    settings: ["--listen", "127.0.0.1:8090", "--data", "data", "--roster", "roster"],
    files: [("roster", roster)],
    scene,
  )
}

pub fn restart_with(roster: [Phone]) {
  write_file("roster", roster_of(roster))
  start([])
}

// Sets the server's clock two days ahead for long enough to remove what has expired by it.
pub fn run_clock_fast() {
  move_clock(48h)
  wait(1m)
  move_clock(-48h)
}

// Sends a datagram from the named socket, and returns the reply, which is empty if none came.
pub fn exchange(socket: Str, datagram: [u8]) -> List<u8> {
  udp_connect_to(socket, 8090)
  write_bytes(socket, datagram, 5s).bytes()
}

// Returns a reply's kind and body, or nothing if there was no reply.
pub fn opened(reply: [u8]) -> List<u8> {
  if reply.is_empty() { [] } else { reply[4..reply.size - 16] }
}

pub data Phone { volunteer: Volunteer, key: List<u8>, limit: u16 }

pub fn phone(volunteer: Volunteer, limit: u16 = 512) -> Phone {
  Phone { volunteer, key: key_of(volunteer), limit }
}

fn Phone.tag(self, message: [u8]) -> List<u8> { sha256.hmac_bytes(@key, message)[..16] }

pub fn Phone.wrap(self, token: [u8], request: [u8]) -> List<u8> {
  signed = concat([[1], @volunteer.be_bytes(), Random.bytes(4), @limit.be_bytes(), token, request])
  signed + @tag(concat(["request", signed]))
}

// Returns the reply's kind and body, or nothing if there was no reply.
pub fn Phone.send(self, token: [u8], request: [u8]) -> List<u8> {
  datagram = @wrap(token, request)
  var reply = exchange("phone-{@volunteer}", datagram)

  // If the network repeated an earlier request, a second reply to that may come first.
  while not reply.is_empty() and not reply.starts_with(datagram[3..7]) {
    reply = exchange("phone-{@volunteer}", [])
  }

  if reply.is_empty() { return [] }
  expect reply.size <= @limit
  signed = reply[..reply.size - 16]
  expect reply.last_items(16) == @tag(concat(["reply", datagram.last_items(16), signed]))
  opened(reply)
}

pub const no_token = [u8(0); 8]

pub fn Phone.get_token(self) -> List<u8> { @send(no_token, [])[1..] }

// Sends a request, and sends it again with the token that comes back.
pub fn Phone.ask(self, request: [u8]) -> List<u8> {
  first_reply = @send(no_token, request)
  if first_reply.is_empty() { return [] }
  expect first_reply[0] == 7
  @send(first_reply[1..], request)
}

pub fn posting(notice: [u8]) -> List<u8> { concat([[1], notice]) }

pub fn Phone.post(self, notice: [u8]) -> List<u8> { @ask(posting(notice)) }

pub fn Phone.seal(self, notice: [u8]) -> List<u8> { @tag(concat(["seal", sha256.sha256(notice)])) }

pub fn carrying(seal: [u8], notice: [u8]) -> List<u8> { concat([[6], seal, notice]) }

pub fn Phone.carry(self, seal: [u8], notice: [u8]) -> List<u8> { @ask(carrying(seal, notice)) }

// Returns a notice's id and this phone's seal of it, as they appear in an offer.
pub fn Phone.pair(self, notice: [u8]) -> List<u8> {
  concat([id_of(notice).be_bytes(), @seal(notice)])
}

pub fn offering(pairs: [List<u8>]) -> List<u8> { concat([[7], pairs.join([])]) }

pub fn Phone.offer(self, pairs: [List<u8>]) -> List<u8> { @ask(offering(pairs)) }

pub data Piece { id: NoticeId, notice_size: u16, offset: u16, bytes: List<u8> }

pub fn pieces_in(reply: [u8]) -> List<Piece> {
  var fields = cursor.new(reply), found = List<Piece>()
  expect fields.u8() == 2
  while not fields.is_at_end() {
    (id, notice_size, offset) = (fields.be64(), fields.be16(), fields.be16())
    found.push(Piece { id, notice_size, offset, bytes: fields.bytes(fields.be16()) })
  }

  found
}

pub fn whole_piece(notice: [u8]) -> List<u8> {
  size = u16(notice.size).be_bytes()
  concat([id_of(notice).be_bytes(), size, [0, 0], size, notice])
}

fn ids_of(notices: [List<u8>]) -> List<u8> {
  var ids = List<u8>()
  for notice in notices { ids.put_be64(id_of(notice)) }
  ids
}

pub fn fetching(resume: NoticeId = 0, offset: u16 = 0, held: [List<u8>] = []) -> List<u8> {
  concat([[2], resume.be_bytes(), offset.be_bytes(), ids_of(held)])
}

pub fn Phone.fetch(
  self,
  resume: NoticeId = 0,
  offset: u16 = 0,
  held: [List<u8>] = [],
) -> List<Piece> {
  pieces_in(@ask(fetching(resume, offset, held)))
}

pub fn listing(held: [List<u8>]) -> List<u8> { concat([[3], ids_of(held)]) }

pub fn Phone.list(self, held: [List<u8>]) -> List<u8> { @ask(listing(held)) }

// Returns the notices that fit in one reply.
pub fn Phone.inbox(self) -> List<List<u8>> { @fetch().map(piece => piece.bytes) }

pub fn Phone.receipts(self, notice: [u8], first: Volunteer = 0) -> List<u8> {
  @ask(concat([[4], id_of(notice).be_bytes(), first.be_bytes()]))
}

pub fn summary_bytes(
  held: [List<u8>],
  cell_count: Int,
  attempt: u8 = 1,
  first: u8 = 0,
  last: u8 = 255,
  seed: u32? = none,
) -> List<u8> {
  ids = held.map(notice => id_of(notice)).filter(id => first <= id >> 56 <= last)
  var bytes: List<u8> = [5, attempt, first, last]
  bytes.put_be32(u32(ids.size))
  bytes.extend(samples.fingerprint_of(ids))
  bytes.put_be32(seed else attempt)
  for cell in samples.sketch_of(ids, cell_count, seed: seed else attempt).cells {
    bytes.extend(concat([[cell.count], cell.ids.be_bytes(), cell.checks.be_bytes()]))
  }

  bytes
}

pub const use_lists: List<u8> = [6]
pub const noted: List<u8> = [3]

pub fn refused(reason: u8) -> List<u8> { [0, reason] }

pub fn posted(notice: [u8]) -> List<u8> { concat([[1], id_of(notice).be_bytes()]) }

pub fn wanted(bits: [u8]) -> List<u8> { concat([[8], bits]) }

pub fn numbered(text: Str, count: Int) -> List<List<u8>> {
  List.filled_by(count, i => notice_bytes("{text} {i}", expires: samples.tomorrow + u32(i)))
}

pub fn post_all(notices: [List<u8>]) {
  for notice in notices { expect phone(amina).post(notice) == posted(notice) }
}

pub fn notices_in(reply: [u8]) -> List<List<u8>> { pieces_in(reply).map(piece => piece.bytes) }
