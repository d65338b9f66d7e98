// An invertible Bloom lookup table, which sums up a set of notice ids in a few cells. Subtracting
// another set leaves only the ids that differ, and if those are few enough they can be read back.
import sha256
import ./notice { NoticeId }

// Each id is in one cell of every row. With three rows, small tables fail much more often.
pub const rows = 4

// `count` wraps, so -1 is 255. The other two are exclusive ors over the ids in the cell.
pub data Cell { count: u8 = 0, ids: u64 = 0, checks: u16 = 0 }

pub type Cells = List<Cell> where it.size >= rows and it.size % rows == 0

// A phone picks a new seed each time, so that ids which collided once don't do so again.
pub data Sketch { seed: u32, cells: Cells }

// The cells that an id goes in, and the value that tells it from a mix of several ids.
data Placement { indexes: List<Int>, check: u16 }

fn Sketch.place(self, id: NoticeId) -> Placement {
  var input = List<u8>()
  input.put_be32(@seed)
  input.put_be64(id)
  hash = sha256.sha256(input)

  width = @cells.size / rows
  indexes = List.filled_by(rows, row => {
    row * width + (hash.be32(4 * row) else panic("a hash has 32 bytes")) % width
  })

  Placement { indexes, check: hash.be16(4 * rows) else panic("a hash has 32 bytes") }
}

// Takes an id out `times` times. Taking it out 255 times puts it in once.
fn Sketch.subtract(edit self, id: NoticeId, times: u8) {
  placement = @place(id)
  for index in placement.indexes {
    edit cell = @cells[index]
    cell.count -%= times
    cell.ids ^= id
    cell.checks ^= placement.check
  }
}

fn Sketch.holds_one_id(self, index: Int) -> Bool {
  cell = @cells[index]
  if cell.count is not 1 | 255 { return false }
  placement = @place(cell.ids)
  placement.check == cell.checks and placement.indexes.has(index)
}

// Works out the set that a sketch was made from, in rising order, given a set that's close to it.
// Returns none if the two differ too much. The answer is wrong if a mix of ids passes for one id,
// so check it before acting on it.
pub fn Sketch.recover(self, ours: [NoticeId]) -> List<NoticeId>? {
  var difference = copy self, theirs = Set.of(ours)
  for id in ours { difference.subtract(id, 1) }

  // Each id that's read back empties a cell for good. A crafted sketch could go round forever.
  var to_visit = List.filled_by(@cells.size, index => index), reads_left = @cells.size
  while to_visit.pop() is some(index) {
    if not difference.holds_one_id(index) { continue }
    if reads_left == 0 { return none }
    reads_left -= 1

    Cell { count, ids: id, .. } = difference.cells[index]
    if count == 1 { _ = theirs.add(id) } else { _ = theirs.swap_remove(id) }
    difference.subtract(id, count)
    to_visit.extend(difference.place(id).indexes)
  }

  if difference.cells.all(cell => cell == Cell {}) { theirs.keys().sorted() } else { none }
}
