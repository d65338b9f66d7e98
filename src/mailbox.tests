import ./samples { amina, bilal, chand, notice_bytes, tomorrow }

const today = Moment.from_seconds(tomorrow) - 24h
const expiry = Moment.from_seconds(tomorrow)

test "a notice can be posted twice, but a different one can't take its id" {
  var mailbox = Mailbox {}
  rice = notice.parse(notice_bytes("rice"))
  mailbox.post(rice, today)
  mailbox.post(rice, today)

  var impostor = notice.parse(notice_bytes("sand"))
  for i in 0..8 { impostor.digest[i] = rice.digest[i] }
  expect mailbox.post(impostor, today) fails :id_taken
  expect mailbox.notices.all().values() == [rice]
}

// Reads a queue to a given length, where the server stops once it has enough for a reply.
fn Mailbox.first_notices(self, volunteer: Volunteer, now: Moment, count: u16) -> List<Notice> {
  @notices_of(first_waits(@waiting, volunteer, now, count))
}

test "a queue goes by urgency and then by expiry, and has only that volunteer's live notices" {
  var mailbox = Mailbox {}
  notices = [
    notice_bytes("boats", urgency: 0, expires: tomorrow + 9),
    notice_bytes("water", to: [bilal, chand], urgency: 1, expires: tomorrow + 1),
    notice_bytes("tents", urgency: 1, expires: tomorrow + 2),
    notice_bytes("rice", urgency: 2),
  ].map(bytes => notice.parse(bytes))
  for each in reverse notices { mailbox.post(each, today) }

  expect mailbox.first_notices(bilal, expiry - 1us, 9) == notices
  expect mailbox.first_notices(bilal, expiry - 1us, 2) == notices[..2]
  expect mailbox.first_notices(bilal, expiry, 9) == notices[..3]
  expect mailbox.first_notices(chand, expiry, 9) == notices[1..2]
  expect mailbox.first_notices(amina, expiry, 9).is_empty()
}

test "a reply is as full as if the whole queue had been read" (
  sizes: List<u8>,
  room: u8,
  offset: u8,
) {
  var mailbox = Mailbox {}
  for i, size in sizes {
    bytes = notice_bytes("x".repeat(Int(size) + 1), urgency: 0, expires: tomorrow + u32(i))
    mailbox.post(notice.parse(bytes), today)
  }

  queue = mailbox.first_notices(bilal, today, u16(sizes.size))
  resume = Resume { id: queue.first()?.id() else 0, offset }
  expect mailbox.next_pieces(bilal, resume, room, today) == pieces.pack(queue, resume, room)
  expect mailbox.emergency_pieces(bilal, room, today) == pieces.pack_whole(queue, room)
}

test "a notice is removed by its last addressee's confirmation, and nobody else's" {
  var mailbox = Mailbox {}
  rice = notice.parse(notice_bytes("rice", to: [bilal, chand]))
  mailbox.post(rice, today)
  for volunteer in [amina, bilal, bilal] { mailbox.confirm(volunteer, rice.id(), today) }
  expect mailbox.notices.has(rice.id())
  expect mailbox.receipts.all().keys() == [(rice.id(), bilal)]

  mailbox.confirm(chand, rice.id(), today)
  expect mailbox.notices.size() == 0 and mailbox.waiting.size() == 0
}

test "a notice has to expire in the next 366 days" {
  rice = notice.parse(notice_bytes("rice"))
  var mailbox = Mailbox {}
  expect mailbox.post(rice, each(expiry, expiry - 24h * 366 - 1us)) fails :bad_expiry
  mailbox.post(rice, each(expiry - 1us, expiry - 24h * 366))
  mailbox.post(rice, expiry)  // A late retry still succeeds.
}

test "an author's quota stops only that author's new notices" {
  var mailbox = Mailbox {}
  for i in 0..10_000 { mailbox.post(notice.parse(notice_bytes("{i}")), today) }
  expect mailbox.post(notice.parse(notice_bytes("one more")), today) fails :over_quota
  expect mailbox.post(
    notice.parse(notice_bytes("one more")),
    today,
    has_room: false,
  ) fails :over_quota
  mailbox.post(notice.parse(notice_bytes("0")), today)
  mailbox.post(notice.parse(notice_bytes("one more", author: chand)), today)
}

test "a lack of room only refuses a new notice that has no fault of its own" {
  var mailbox = Mailbox {}
  (rice, boats) = (notice.parse(notice_bytes("rice")), notice.parse(notice_bytes("boats")))
  mailbox.post(rice, today)
  expect mailbox.post(boats, today, has_room: false) fails :try_later
  expect mailbox.post(boats, expiry, has_room: false) fails :bad_expiry

  // Even one that a fast clock removed is put back.
  _ = mailbox.sweep(expiry, 9)
  mailbox.post(rice, today, has_room: false)
  expect mailbox.notices.all().values() == [rice] and not mailbox.has_posted(boats)
}

test "a sweep removes a notice when it expires, and its receipts a week later" {
  var mailbox = Mailbox {}
  rice = notice.parse(notice_bytes("rice", to: [bilal, chand]))
  mailbox.post(rice, today)
  mailbox.confirm(bilal, rice.id(), expiry - 1us)
  mailbox.confirm(chand, rice.id(), expiry)  // too late

  expect mailbox.sweep(expiry - 1us, 9) == 0
  expect mailbox.sweep(expiry, 9) == 1
  expect mailbox.notices.size() == 0 and mailbox.waiting.size() == 0

  expect mailbox.sweep(expiry + 24h * 7 - 1us, 9) == 0
  expect mailbox.receipts.all().keys() == [(rice.id(), bilal)]
  expect mailbox.sweep(expiry + 24h * 7, 9) == 1
  expect mailbox.postings.size() == 0 and mailbox.receipts.size() == 0
}

// ## The rules, which these tests break on purpose

// Returns whether the rules allow an edit, when Bilal has confirmed a notice and Chand hasn't.
fn is_allowed(now: Moment, make_edit: fn(edit Mailbox, NoticeId)) -> Bool {
  var before = Mailbox {}
  rice = notice.parse(notice_bytes("rice", to: [bilal, chand]))
  before.post(rice, today)
  before.confirm(bilal, rice.id(), today)

  var after = copy before, tx = saved_state.fake_tx("", now)
  make_edit(edit after, rice.id())
  saved_state.run_rules(before, after, edit tx)
  tx.broken_rule is none
}

test "a notice can't be dropped or altered while someone waits for it" {
  expect is_allowed(today, (mailbox, id) => mailbox.confirm(chand, id, today))
  expect not is_allowed(today, (mailbox, id) => mailbox.notices.remove(id))
  expect not is_allowed(today, (mailbox, id) => mailbox.waiting.remove((id, chand)))
  expect not is_allowed(today, (mailbox, id) => {
    mailbox.notices.put(id, notice.parse(notice_bytes("sand")))
  })
}

test "a receipt can't be dropped or altered" {
  expect not is_allowed(today, (mailbox, id) => mailbox.receipts.remove((id, bilal)))
  expect not is_allowed(today, (mailbox, id) => {
    _ = mailbox.receipts.update((id, bilal), receipt => { receipt.confirmed = today + 1s })
  })
}

test "a receipt is only added in place of a live wait, and at the time that it gives" {
  receipt = Receipt { confirmed: today, expires: expiry }
  for volunteer in [amina, chand] {
    expect not is_allowed(today, (mailbox, id) => mailbox.receipts.put((id, volunteer), receipt))
  }

  expect not is_allowed(today, (mailbox, id) => mailbox.receipts.put((id + 1, chand), receipt))
  expect not is_allowed(today + 1s, (mailbox, id) => mailbox.confirm(chand, id, today))
  for now in [expiry - 1ms, expiry] {
    was_allowed = is_allowed(now, (mailbox, id) => {
      mailbox.waiting.remove((id, chand))
      mailbox.receipts.put((id, chand), Receipt { ..receipt, confirmed: now })
    })

    expect was_allowed == (now < expiry)
  }
}

test "nothing can be swept early" {
  due = each(expiry, expiry + 24h * 7)
  for now in [due - 1us, due] {
    was_allowed = is_allowed(now, (mailbox, _) => {
      for _ in 0..2 { _ = mailbox.sweep(due, 9) }
    })

    expect was_allowed == (now == due)
  }
}

// ## A model, written from the spec's words

type Few = u8 where it <= 2

type Step =
  | post(urgency: Few, to: Few, days: Few)
  | confirm(addressee: Few, nth_latest: Few)
  | wait(days: Few)
  | wait_a_week
  | sweep

data Modeled { notice: Notice, confirmed_by: Set<Volunteer> = Set() }

fn check_against(mailbox: Mailbox, model: [Modeled], now: Moment) {
  for volunteer in [amina, bilal, chand] {
    theirs =
      model.filter(each => each.notice.addressees.has(volunteer) and now < each.notice.expires)
    everything = Span { first: 0, last: 255 }
    expect mailbox.addressed_to(volunteer, everything, now).sorted()
      == theirs.map(each => each.notice.id()).sorted()

    missing = theirs.filter(each => not each.confirmed_by.has(volunteer)).map(each => each.notice)
    expect mailbox.first_notices(volunteer, now, 999)
      == missing.sorted_by(each => (Int(each.urgency), each.expires, each.id()))

    emergencies = missing.filter(each => each.urgency is :emergency)
    expect mailbox.emergency_pieces(volunteer, 9_999, now).map(piece => piece.bytes)
      == emergencies.sorted_by(each => (each.expires, each.id())).map(each => each.bytes)
  }

  for each in model {
    if now >= each.notice.expires + 24h * 7 { continue }
    report = mailbox.report(amina, each.notice.id(), 0, 9, now)
    expect report.receipts.map(receipt => receipt.0) == each.confirmed_by.keys().sorted()
    expect report.unconfirmed == each.notice.addressees.size - each.confirmed_by.size
    if report.unconfirmed == 0 { expect not mailbox.notices.has(each.notice.id()) }
  }
}

test "the mailbox agrees with a plain list, and never breaks a rule" (steps: List<Step>) {
  var mailbox = Mailbox {}, model = List<Modeled>(), now = today
  for step in steps {
    before = copy mailbox
    match step {
      :post(urgency, to, days) => {
        expires = u32((now + 24h * (days + 1)).seconds())
        posted = notice.parse(notice_bytes("rice", [amina, bilal, chand][to..], urgency, expires))
        mailbox.post(posted, now)
        if not model.any(each => each.notice == posted) { model.push(Modeled { notice: posted }) }
      }
      :confirm(addressee, nth_latest) => {
        if model.is_empty() { continue }
        volunteer = [amina, bilal, chand][addressee]
        edit chosen = model[(model.size - 1 - nth_latest).floor_mod(model.size)]
        mailbox.confirm(volunteer, chosen.notice.id(), now)
        if chosen.notice.addressees.has(volunteer) and now < chosen.notice.expires {
          _ = chosen.confirmed_by.add(volunteer)
        }
      }
      :wait(days) => now += 24h * days
      :wait_a_week => now += 24h * 7
      :sweep => _ = mailbox.sweep(now, 2)
    }

    var tx = saved_state.fake_tx("", now)
    saved_state.run_rules(before, mailbox, edit tx)
    expect tx.broken_rule is none
    check_against(mailbox, model, now)
  }
}
