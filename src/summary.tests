import ./samples { sketch_of }

fn summary_of(held: [NoticeId], cell_count: Int, attempt: u8 = 1) -> Summary {
  Summary {
    attempt,
    span: Span { first: 0, last: 255 },
    held_count: u32(held.size),
    fingerprint: samples.fingerprint_of(held),
    sketch: sketch_of(held, cell_count),
  }
}

fn first_ids(count: Int) -> List<NoticeId> { List.filled_by(count, i => u64(i)) }

test "a sketch that peels cleanly to the wrong set doesn't decode" {
  honest = summary_of([1, 2], 12)
  expect honest.decode([1, 2, 3]) == [1, 2]

  misleading = Summary { ..honest, sketch: sketch_of([1, 3], 12) }
  expect misleading.sketch.recover([1, 2, 3]) == [1, 3]
  expect misleading.decode([1, 2, 3]) is none
}

test "a larger summary has twice the cells, or two for each id that's known to differ" {
  summary = summary_of(first_ids(500), 12)
  expect summary.retry(each(488, 500, 512)) == :larger(2, 24)
  expect summary.retry(each(399, 601)) == :larger(2, 204)
}

test "the third failure falls back to lists" {
  expect summary_of(first_ids(500), 12, attempt: 2).retry(500) == :larger(3, 24)
  expect summary_of(first_ids(500), 12, attempt: each(3, 4, 255)).retry(500) == :lists
}

test "a larger summary isn't asked for if a list would be no longer" {
  expect summary_of(first_ids(34), 12).retry(34) == :larger(2, 24)
  expect summary_of(first_ids(33), 12).retry(33) == :lists
  expect summary_of([], 12).retry(5_000) == :lists
}

test "a span that can't be split falls back to lists once its summary would outgrow a datagram" {
  span = Span { first: 0, last: 0 }
  expect Summary { ..summary_of(first_ids(450), 64), span }.retry(450) == :larger(2, 128)
  expect Summary { ..summary_of(first_ids(450), 64), span }.retry(each(515, 600)) == :lists
}
