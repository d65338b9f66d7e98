import ./samples { sketch_of }

fn random_ids(seed: Int, count: Int) -> List<NoticeId> {
  List.filled_by(count, i => samples.id_of("{seed} {i}")).sorted()
}

test "ids that only one side has are recovered, however many they share" {
  shared_ids = random_ids(0, each(0, 1, 3_000))
  theirs = (shared_ids + random_ids(1, each(0, 1, 10))).sorted()
  ours = shared_ids + random_ids(2, each(0, 1, 10))
  expect sketch_of(theirs, 60).recover(ours) == theirs
}

test "a difference that's too large for the sketch isn't recovered" {
  expect sketch_of(random_ids(1, each(13, 255, 256, 257)), 12).recover([]) is none
  expect sketch_of([], 12).recover(random_ids(1, 13)) is none
}

test "two cells for each differing id are nearly always enough" {
  ours = random_ids(0, 50)
  theirs = ours[..20]
  successes = List.filled_by(200, seed => sketch_of(theirs, 60, u32(seed)).recover(ours) == theirs)
  expect successes.count(is_success => is_success) >= 190
}

test "a sketch that would be peeled forever is given up on" {
  var crafted = sketch_of([7], 4)
  crafted.cells[each(0..4)] = Cell {}
  expect crafted.recover([]) is none
}

test "small sets are recovered exactly or not at all" (theirs: Set<u8>, ours: Set<u8>, seed: u32) {
  their_ids = theirs.map(id => u64(id)).sorted()
  recovered = sketch_of(their_ids, 24, seed).recover(ours.map(id => u64(id)))
  expect recovered is none or recovered == their_ids
}
