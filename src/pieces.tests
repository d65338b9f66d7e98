import ./samples { notice_bytes }

// Returns a notice that has this many bytes in all.
fn sized(size: Int) -> Notice { notice.parse(notice_bytes("x".repeat(size - 10))) }

fn extents(pieces: [Piece]) -> List<(u16, Size)> {
  pieces.map(piece => (piece.offset, piece.bytes.size))
}

test "notices fill the room in order, and the last may be cut" {
  queue = [sized(20), sized(100), sized(11)]
  expect extents(pack(queue, from_start, 48)) == [(0, 20)]
  expect extents(pack(queue, from_start, 49)) == [(0, 20), (0, 1)]
  expect extents(pack(queue, from_start, 173)) == [(0, 20), (0, 100), (0, 11)]
}

test "only the named notice is resumed, and not from beyond its end" {
  queue = [sized(20), sized(100)]
  id = queue[1].id()
  expect extents(pack(queue, Resume { id, offset: 15 }, 500)) == [(0, 20), (15, 85)]
  expect extents(pack(queue, Resume { id, offset: 100 }, 500)) == [(0, 20), (0, 100)]
}

test "whole notices stop before the first that doesn't fit" {
  queue = [sized(20), sized(100), sized(11)]
  expect pack_whole(queue, each(0, 14, 15, 33)).is_empty()
  for room in 34..148 { expect extents(pack_whole(queue, room)) == [(0, 20)] }
  for room in 148..173 {
    expect extents(pack_whole(queue, room)) == [(0, 20), (0, 100)]
  }

  expect extents(pack_whole(queue, 173)) == [(0, 20), (0, 100), (0, 11)]
}
