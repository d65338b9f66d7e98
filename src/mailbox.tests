import ./samples { amina, bilal, chand, notice_bytes, tomorrow }

test "a notice can be posted twice, but a different one can't take its id" {
  var mailbox = Mailbox {}
  rice = notice.parse(notice_bytes("rice"))
  mailbox.post(rice)
  mailbox.post(rice)

  var impostor = notice.parse(notice_bytes("sand"))
  for i in 0..8 { impostor.digest[i] = rice.digest[i] }
  expect mailbox.post(impostor) fails :id_taken
  expect mailbox.notices.all().values() == [rice]
}

test "a queue goes by urgency and then by expiry, and has only that volunteer's live notices" {
  var mailbox = Mailbox {}
  notices = [
    notice_bytes("boats", urgency: 0, expires: tomorrow + 9),
    notice_bytes("water", to: [bilal, chand], urgency: 1, expires: tomorrow + 1),
    notice_bytes("tents", urgency: 1, expires: tomorrow + 2),
    notice_bytes("rice", urgency: 2),
  ].map(bytes => notice.parse(bytes))
  for each in reverse notices { mailbox.post(each) }

  expiry = Moment.from_seconds(tomorrow)
  expect mailbox.queue(bilal, expiry - 1us, 9) == notices
  expect mailbox.queue(bilal, expiry - 1us, 2) == notices[..2]
  expect mailbox.queue(bilal, expiry, 9) == notices[..3]
  expect mailbox.queue(chand, expiry, 9) == notices[1..2]
  expect mailbox.queue(amina, expiry, 9).is_empty()
}
