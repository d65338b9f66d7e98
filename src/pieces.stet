// Fits notices into a reply. One that's too long for the room that's left is sent in pieces.
import ./notice { Notice, NoticeId }

pub const header_size = 14

pub data Piece { id: NoticeId, notice_size: u16, offset: u16, bytes: List<u8> }

pub spec fn total_size(pieces: [Piece]) -> Int {
  pieces.sum(piece => header_size + piece.bytes.size)
}

// The phone already has the first `offset` bytes of this notice.
pub data Resume { id: NoticeId, offset: u16 }

pub const from_start = Resume { id: 0, offset: 0 }

fn Resume.start_of(self, notice: Notice) -> u16 {
  if @id == notice.id() and @offset < notice.bytes.size { @offset } else { 0 }
}

// Whether this is the next of a notice's bytes that the phone needs, with the right header.
pub spec fn Piece.is_next_of(self, notice: Notice, resume: Resume) -> Bool {
  is_resumed = resume.id == @id and resume.offset < notice.bytes.size
  @id == big_endian(notice.digest[..8])
    and @notice_size == notice.bytes.size
    and @offset == (if is_resumed { resume.offset } else { 0 })
    and @bytes.size > 0
    and @bytes.is_prefix_of(notice.bytes[@offset..])
}

pub spec fn Piece.reaches_end(self) -> Bool { @offset + @bytes.size == @notice_size }

// Whether these are pieces of the first notices in `queue`, in order, and only a lack of room has
// cut the last one short or left any out.
pub spec fn fill(pieces: [Piece], queue: [Notice], resume: Resume, room: Int) -> Bool {
  pieces.size <= queue.size
    and every i, piece in pieces { piece.is_next_of(queue[i], resume) }
    and every i, piece in pieces {
      piece.reaches_end() or (i == pieces.size - 1 and total_size(pieces) == room)
    }
    and (pieces.size == queue.size or room - total_size(pieces) <= header_size)
}

// Returns what the rest of a notice would take in a reply.
pub fn Resume.room_for(self, notice: Notice) -> Size {
  header_size + notice.bytes.size - @start_of(notice)
}

// Returns pieces of the first notices in `queue`, which with their headers take at most `room`
// bytes. A short notice never fills a gap ahead of its turn.
pub fn pack(queue: [Notice], resume: Resume, room: Size) -> List<Piece> {
  claim total_size(result) <= room

  // However little room there is, the first notice moves forward, and none jumps the queue.
  claim fill(result, queue, resume, room)

  var pieces = List<Piece>(), left = room
  for notice in queue {
    if left <= header_size { break }
    offset = resume.start_of(notice)
    bytes = notice.bytes[offset..].first_items(left - header_size)
    pieces.push(Piece { id: notice.id(), notice_size: u16(notice.bytes.size), offset, bytes })
    left -= header_size + bytes.size
  }

  pieces
}

pub spec fn Piece.is_all_of(self, notice: Notice) -> Bool {
  @is_next_of(notice, from_start) and @bytes == notice.bytes
}

// Like `pack`, but stops before the first notice that doesn't fit whole.
pub fn pack_whole(queue: [Notice], room: Size) -> List<Piece> {
  claim total_size(result) <= room
  claim result.size <= queue.size
    and every i, piece in result { piece.id == queue[i].id() and piece.is_all_of(queue[i]) }

  claim if queue.get(result.size) is some(next) {
    total_size(result) + header_size + next.bytes.size > room
  }

  var pieces = pack(queue, from_start, room)
  if pieces.last() is some(last) and last.bytes.size < last.notice_size { _ = pieces.pop() }
  pieces
}
