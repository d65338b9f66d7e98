import ./samples { notice_bytes }

fn is_valid(bytes: [u8]) -> Bool {
  _ = parse(bytes) catch _ { return false }
  true
}

fn first_volunteers(count: Int) -> List<Volunteer> { List.filled_by(count, i => u16(i)) }

test "a notice's fields are read, and its id comes from its bytes" {
  notice = parse([0, 1, 1, 0, 0, 1, 0, 2, 0, 2, 1, 0, 'h', 'i'])
  expect notice.author == 1 and notice.urgency is :urgent
  expect notice.expires == Moment.from_seconds(256) and notice.addressees == [2, 256]
  expect notice.id() == 0xf2e3763ba77e9e53
}

test "a notice has 1 to 200 addressees, in rising order" {
  expect is_valid(notice_bytes("rice", to: first_volunteers(each(1, 200))))
  expect not is_valid(notice_bytes("rice", to: first_volunteers(each(0, 201))))
  expect not is_valid(notice_bytes("rice", to: [2, 2]))
  expect not is_valid(notice_bytes("rice", to: [3, 2]))
}

test "a notice has 1 to 1,000 bytes of text, and a known urgency" {
  expect is_valid(notice_bytes("x".repeat(each(1, 1_000)), to: first_volunteers(200)))
  expect not is_valid(notice_bytes("x".repeat(each(0, 1_001))))
  expect not is_valid(notice_bytes("rice", urgency: 3))
}
