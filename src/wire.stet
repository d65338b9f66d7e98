// Requests and replies, and their bytes. Each begins with its kind. PROTOCOL.md has the layouts.
import cursor
import ./mailbox { Report }
import ./notice { Malformed, Notice, NoticeId, Volunteer }
import ./pieces { Piece, Resume }
import ./refusal { Refusal }
import ./seals { Offered, Seal }
import ./sketch { Cell, Cells, Sketch }
import ./summary { Retry, Span, Summary }
import ./tokens { Token }

pub const min_room = 44
pub const max_room = 1_452

// How many bytes a reply may take, once its envelope has been allowed for.
pub type Room = Int where min_room <= it <= max_room

pub const report_header_size = 3
pub const receipt_size = 6

// What comes before the emergencies, including the reply's kind.
pub fn retry_header_size(retry: Retry) -> Int {
  if retry is :lists { 1 } else { 6 }
}

// No datagram has room for more.
type Offer = List<Offered> where 1 <= it.size <= 59

pub type Request =
  | post(Notice)
  | fetch(Resume, held: List<NoticeId>)
  | list(held: List<NoticeId>)
  | receipts(id: NoticeId, first: Volunteer)
  | summary(Summary)
  | carry(Seal, Notice)
  | offer(Offer)

pub type Reply =
  | refused(Refusal)
  | posted(NoticeId)
  | notices(List<Piece>)
  | noted
  | report(Report)
  | retry(Retry, emergencies: List<Piece>)
  | token(Token)
  | wanted(List<Bool>)

// Whether `bytes` are these ids and nothing else.
spec fn spells_ids(bytes: [u8], ids: [NoticeId]) -> Bool {
  bytes.size == 8 * ids.size
    and every i in 0..ids.size { ids[i] == big_endian(bytes[8 * i..8 * i + 8]) }
}

// Whether a request is a `fetch` or a `list` that names just these ids as held.
pub spec fn lists(request: [u8], ids: [NoticeId]) -> Bool {
  (request.size >= 11 and request[0] == 2 and spells_ids(request[11..], ids))
    or (request.size >= 1 and request[0] == 3 and spells_ids(request[1..], ids))
}

// Whether a request is a `summary` that has the count and the fingerprint of these ids.
pub spec fn summarizes(request: [u8], ids: [NoticeId]) -> Bool {
  request.size >= 24
    and request[0] == 5
    and big_endian(request[4..8]) == ids.size
    and summary.is_fingerprint_of(request[8..24], ids)
}

// Only a `fetch` can resume a notice.
pub spec fn resume_in(request: [u8]) -> Resume {
  (some(2), some(id), some(offset)) =
    (request.first(), request.be64(1), request.be16(9)) else return pieces.from_start
  Resume { id, offset }
}

pub fn parse(bytes: [u8]) -> Request? {
  claim if result is some(:fetch(_, held) | :list(held)) { lists(bytes, held) }
  claim if result is some(:fetch(resume, _)) { resume == resume_in(bytes) }
  claim if result is some(:summary(parsed)) {
    bytes.size >= 24
      and bytes[0] == 5
      and parsed.attempt == bytes[1]
      and parsed.held_count == big_endian(bytes[4..8])
      and parsed.fingerprint == bytes[8..24]
  }

  var fields = cursor.new(bytes)
  request = read_request(edit fields) catch _ { return none }
  if fields.is_at_end() { request } else { none }
}

fn read_request(edit fields: cursor.Cursor) -> Request {
  match fields.u8() {
    1 => :post(notice.parse(fields.bytes(fields.remaining())))
    2 => :fetch(Resume { id: fields.be64(), offset: fields.be16() }, read_ids(edit fields))
    3 => :list(read_ids(edit fields))
    4 => :receipts(fields.be64(), fields.be16())
    5 => :summary(read_summary(edit fields))
    6 => :carry(fields.bytes(seals.size), notice.parse(fields.bytes(fields.remaining())))
    7 => :offer(read_offer(edit fields))
    else => fail Malformed {}
  }
}

fn read_ids(edit fields: cursor.Cursor) -> List<NoticeId> {
  claim if succeeds { spells_ids(old fields.rest, result) }

  var ids = List<NoticeId>()
  while not fields.is_at_end() { ids.push(fields.be64()) }
  ids
}

fn read_offer(edit fields: cursor.Cursor) -> Offer {
  var offer = List<Offered>()
  while not fields.is_at_end() {
    offer.push(Offered { id: fields.be64(), seal: fields.bytes(seals.size) })
  }

  Offer.of(offer) else fail Malformed {}
}

fn read_summary(edit fields: cursor.Cursor) -> Summary {
  (attempt, first, last) = (fields.u8(), fields.u8(), fields.u8())
  if attempt == 0 or first > last { fail Malformed {} }
  held_count = fields.be32()
  fingerprint = fields.bytes(summary.fingerprint_size)
  Summary {
    attempt,
    span: Span { first, last },
    held_count,
    fingerprint,
    sketch: read_sketch(edit fields),
  }
}

fn read_sketch(edit fields: cursor.Cursor) -> Sketch {
  seed = fields.be32()
  var cells = List<Cell>()
  while not fields.is_at_end() {
    cells.push(Cell { count: fields.u8(), ids: fields.be64(), checks: fields.be16() })
  }

  Sketch { seed, cells: Cells.of(cells) else fail Malformed {} }
}

pub spec fn Reply.size(self) -> Int {
  match self {
    :noted => 1
    :refused(_) => 2
    :retry(:larger(_, _), sent) => 6 + pieces.total_size(sent)
    :posted(_) | :token(_) => 9
    :notices(sent) | :retry(:lists, sent) => 1 + pieces.total_size(sent)
    :report(report) => report_header_size + receipt_size * report.receipts.size
    :wanted(bits) => 1 + (bits.size + 7) / 8
  }
}

spec fn Reply.kind(self) -> u8 {
  match self {
    :refused(_) => 0
    :posted(_) => 1
    :notices(_) => 2
    :noted => 3
    :report(_) => 4
    :retry(:larger(_, _), _) => 5
    :retry(:lists, _) => 6
    :token(_) => 7
    :wanted(_) => 8
  }
}

spec fn piece_bytes(piece: Piece) -> [u8] {
  big_endian_bytes(piece.id, 8)
    + big_endian_bytes(piece.notice_size, 2)
    + big_endian_bytes(piece.offset, 2)
    + big_endian_bytes(piece.bytes.size, 2)
    + piece.bytes
}

spec fn spells_pieces(bytes: [u8], start: Int, sent: [Piece]) -> Bool {
  0 <= start <= bytes.size and bytes[start..] == sent.flat_map(piece => piece_bytes(piece))
}

// This covers the kind of every reply, and any pieces that it has.
pub spec fn Reply.is_spelled_by(self, bytes: [u8]) -> Bool {
  bytes.size > 0 and bytes[0] == @kind() and match self {
    :notices(sent) | :retry(:lists, sent) => spells_pieces(bytes, 1, sent)
    :retry(:larger(_, _), sent) => spells_pieces(bytes, 6, sent)
    else => true
  }
}

pub fn Reply.encode(self) -> List<u8> {
  claim result.size == @size()
  claim @is_spelled_by(result)

  var out = List<u8>()
  match self {
    :refused(reason) => out.extend([0, reason.code])
    :posted(id) => {
      out.push(1)
      out.put_be64(id)
    }
    :notices(sent) => {
      out.push(2)
      put_pieces(edit out, sent)
    }
    :noted => out.push(3)
    :report(report) => {
      out.extend([4, report.unconfirmed, if report.has_more { 1 } else { 0 }])
      for (volunteer, confirmed) in report.receipts {
        out.put_be16(volunteer)
        out.put_be32(u32(confirmed.seconds()))
      }
    }
    :retry(:larger(attempt, cells), emergencies) => {
      out.extend([5, attempt])
      out.put_be32(cells)
      put_pieces(edit out, emergencies)
    }
    :retry(:lists, emergencies) => {
      out.push(6)
      put_pieces(edit out, emergencies)
    }
    :token(token) => {
      out.push(7)
      out.extend(token)
    }
    :wanted(bits) => {
      out.push(8)
      out.extend(pack_bits(bits))
    }
  }

  out
}

// The first is the first byte's highest bit.
fn pack_bits(bits: [Bool]) -> List<u8> {
  var bytes = List.filled(bits.size.ceil_div(8), u8(0))
  for i, is_set in bits {
    if is_set { bytes[i / 8] |= u8(0x80) >> (i % 8) }
  }

  bytes
}

fn put_pieces(edit out: List<u8>, sent: [Piece]) {
  claim out == old out + sent.flat_map(piece => piece_bytes(piece))
  claim out.size == old out.size + pieces.total_size(sent)

  for piece in sent { put_piece(edit out, piece) }
}

fn put_piece(edit out: List<u8>, piece: Piece) {
  claim out == old out + piece_bytes(piece)

  out.put_be64(piece.id)
  out.put_be16(piece.notice_size)
  out.put_be16(piece.offset)
  out.put_be16(u16(piece.bytes.size))
  out.extend(piece.bytes)
}
