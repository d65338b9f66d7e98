// Requests and replies, and their bytes. Each begins with its kind. PROTOCOL.md has the layouts.
import cursor
import ./mailbox { Report }
import ./notice { Malformed, Notice, NoticeId, Volunteer }
import ./pieces { Piece, Resume }
import ./refusal { Refusal }
import ./sketch { Cell, Cells, Sketch }
import ./summary { Retry, Span, Summary }
import ./tokens { Token }

pub const min_room = 44
pub const max_room = 1_452

// How many bytes a reply may take, once its envelope has been allowed for.
pub type Room = Int where min_room <= it <= max_room

pub const report_header_size = 3
pub const receipt_size = 6

pub type Request =
  | post(Notice)
  | fetch(Resume, held: List<NoticeId>)
  | list(held: List<NoticeId>)
  | receipts(id: NoticeId, first: Volunteer)
  | summary(Summary)

pub type Reply =
  | refused(Refusal)
  | posted(NoticeId)
  | notices(List<Piece>)
  | noted
  | report(Report)
  | retry(Retry)
  | token(Token)

pub fn parse(bytes: [u8]) -> Request? {
  var fields = cursor.new(bytes)
  request = read_request(edit fields) catch _ { return none }
  if fields.is_at_end() { request } else { none }
}

fn read_request(edit fields: cursor.Cursor) -> Request {
  match fields.u8() {
    1 => :post(notice.parse(fields.bytes(fields.remaining())))
    2 => :fetch(Resume { id: fields.be64(), offset: fields.be16() }, read_ids(edit fields))
    3 => :list(read_ids(edit fields))
    4 => :receipts(fields.be64(), fields.be16())
    5 => :summary(read_summary(edit fields))
    else => fail Malformed {}
  }
}

fn read_ids(edit fields: cursor.Cursor) -> List<NoticeId> {
  var ids = List<NoticeId>()
  while not fields.is_at_end() { ids.push(fields.be64()) }
  ids
}

fn read_summary(edit fields: cursor.Cursor) -> Summary {
  (attempt, first, last) = (fields.u8(), fields.u8(), fields.u8())
  if attempt == 0 or first > last { fail Malformed {} }
  held_count = fields.be32()
  fingerprint = fields.bytes(summary.fingerprint_size)
  Summary {
    attempt,
    span: Span { first, last },
    held_count,
    fingerprint,
    sketch: read_sketch(edit fields),
  }
}

fn read_sketch(edit fields: cursor.Cursor) -> Sketch {
  seed = fields.be32()
  var cells = List<Cell>()
  while not fields.is_at_end() {
    cells.push(Cell { count: fields.u8(), ids: fields.be64(), checks: fields.be16() })
  }

  Sketch { seed, cells: Cells.of(cells) else fail Malformed {} }
}

pub spec fn Reply.size(self) -> Int {
  match self {
    :noted | :retry(:lists) => 1
    :refused(_) => 2
    :retry(:larger(_, _)) => 6
    :posted(_) | :token(_) => 9
    :notices(sent) => 1 + pieces.total_size(sent)
    :report(report) => report_header_size + receipt_size * report.receipts.size
  }
}

pub fn Reply.encode(self) -> List<u8> {
  claim result.size == @size()

  var out = List<u8>()
  match self {
    :refused(reason) => out.extend([0, reason.code])
    :posted(id) => {
      out.push(1)
      out.put_be64(id)
    }
    :notices(sent) => {
      out.push(2)
      for piece in sent { put_piece(edit out, piece) }
    }
    :noted => out.push(3)
    :report(report) => {
      out.extend([4, report.unconfirmed, if report.has_more { 1 } else { 0 }])
      for (volunteer, confirmed) in report.receipts {
        out.put_be16(volunteer)
        out.put_be32(u32(confirmed.seconds()))
      }
    }
    :retry(:larger(attempt, cells)) => {
      out.extend([5, attempt])
      out.put_be32(cells)
    }
    :retry(:lists) => out.push(6)
    :token(token) => {
      out.push(7)
      out.extend(token)
    }
  }

  out
}

fn put_piece(edit out: List<u8>, piece: Piece) {
  out.put_be64(piece.id)
  out.put_be16(piece.notice_size)
  out.put_be16(piece.offset)
  out.put_be16(u16(piece.bytes.size))
  out.extend(piece.bytes)
}
