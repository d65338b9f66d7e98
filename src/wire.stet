// Requests and replies, and their bytes. Each begins with its kind. PROTOCOL.md has the layouts.
import cursor
import ./notice { Malformed, Notice, NoticeId }
import ./refusal { Refusal }

pub type Request = post(Notice)
pub type Reply = refused(Refusal) | posted(NoticeId)

pub fn parse(bytes: [u8]) -> Request? {
  var fields = cursor.new(bytes)
  read_request(edit fields) catch _ { return none }
}

fn read_request(edit fields: cursor.Cursor) -> Request {
  match fields.u8() {
    1 => :post(notice.parse(fields.rest))
    else => fail Malformed {}
  }
}

pub fn Reply.encode(self) -> List<u8> {
  var out = List<u8>()
  match self {
    :refused(reason) => out.extend([0, reason.code])
    :posted(id) => {
      out.push(1)
      out.put_be64(id)
    }
  }

  out
}
