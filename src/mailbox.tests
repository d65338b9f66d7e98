import ./samples { amina, bilal, chand, notice_bytes, tomorrow }

const today = Moment.from_seconds(tomorrow) - 24h

test "a notice can be posted twice, but a different one can't take its id" {
  var mailbox = Mailbox {}
  rice = notice.parse(notice_bytes("rice"))
  mailbox.post(rice)
  mailbox.post(rice)

  var impostor = notice.parse(notice_bytes("sand"))
  for i in 0..8 { impostor.digest[i] = rice.digest[i] }
  expect mailbox.post(impostor) fails :id_taken
  expect mailbox.notices.all().values() == [rice]
}

test "a queue goes by urgency and then by expiry, and has only that volunteer's live notices" {
  var mailbox = Mailbox {}
  notices = [
    notice_bytes("boats", urgency: 0, expires: tomorrow + 9),
    notice_bytes("water", to: [bilal, chand], urgency: 1, expires: tomorrow + 1),
    notice_bytes("tents", urgency: 1, expires: tomorrow + 2),
    notice_bytes("rice", urgency: 2),
  ].map(bytes => notice.parse(bytes))
  for each in reverse notices { mailbox.post(each) }

  expiry = Moment.from_seconds(tomorrow)
  expect mailbox.queue(bilal, expiry - 1us, 9) == notices
  expect mailbox.queue(bilal, expiry - 1us, 2) == notices[..2]
  expect mailbox.queue(bilal, expiry, 9) == notices[..3]
  expect mailbox.queue(chand, expiry, 9) == notices[1..2]
  expect mailbox.queue(amina, expiry, 9).is_empty()
}

test "a notice is removed by its last addressee's confirmation, and nobody else's" {
  var mailbox = Mailbox {}
  rice = notice.parse(notice_bytes("rice", to: [bilal, chand]))
  mailbox.post(rice)
  for volunteer in [amina, bilal, bilal] { mailbox.confirm(volunteer, rice.id(), today) }
  expect mailbox.notices.has(rice.id())
  expect mailbox.receipts.all().keys() == [(rice.id(), bilal)]

  mailbox.confirm(chand, rice.id(), today)
  expect mailbox.notices.size() == 0 and mailbox.waiting.size() == 0
}

// ## The rules, which these tests break on purpose

// Returns whether the rules allow an edit, when Bilal has confirmed a notice and Chand hasn't.
fn is_allowed(now: Moment, make_edit: fn(edit Mailbox, NoticeId)) -> Bool {
  var before = Mailbox {}
  rice = notice.parse(notice_bytes("rice", to: [bilal, chand]))
  before.post(rice)
  before.confirm(bilal, rice.id(), today)

  var after = copy before, tx = saved_state.fake_tx("", now)
  make_edit(edit after, rice.id())
  saved_state.run_rules(before, after, edit tx)
  tx.broken_rule is none
}

test "a notice can't be dropped or altered while someone waits for it" {
  expect is_allowed(today, (mailbox, id) => mailbox.confirm(chand, id, today))
  expect not is_allowed(today, (mailbox, id) => mailbox.notices.remove(id))
  expect not is_allowed(today, (mailbox, id) => mailbox.waiting.remove((id, chand)))
  expect not is_allowed(today, (mailbox, id) => {
    mailbox.notices.put(id, notice.parse(notice_bytes("sand")))
  })
}

test "a receipt can't be dropped or altered" {
  expect not is_allowed(today, (mailbox, id) => mailbox.receipts.remove((id, bilal)))
  expect not is_allowed(today, (mailbox, id) => {
    _ = mailbox.receipts.update((id, bilal), receipt => { receipt.confirmed = today + 1s })
  })
}
