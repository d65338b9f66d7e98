// These tests run the real main on a simulated network, disk and clock.
import codec
import tasks
import server/scenarios {
  checkpoint, move_clock, wait, power_loss, start, stored_rows, send_sigterm, set_disk_fault,
  write_file,
}
import ./notice { Volunteer }
import ./phones {
  Phone, carrying, exchange, fetching, key_of, listing, no_token, noted, notices_in, numbered,
  offering, opened, phone, post_all, posted, posting, refused, restart_with, roster_of,
  summary_bytes, use_lists, with_server,
}
import ./samples { amina, bilal, chand, colliding_notices, id_of, notice_bytes }
import ./waves { ask_in_waves, is_answer }

with scenarios

// ## Posting

test "only its author can post a notice" {
  with_server(() => {
    rice = notice_bytes("rice")
    expect phone(amina).post(rice) == posted(rice)
    expect phone(bilal).post(rice) == refused(3)
  })
}

test "a notice for someone who isn't on the roster is refused" {
  with_server(() => {
    expect phone(amina).post(notice_bytes("rice", to: [bilal, 9])) == refused(5)
  })
}

test "of two notices that have one id, only the first is posted" {
  with_server(() => {
    (first, second) = colliding_notices()
    expect id_of(first) == id_of(second)
    post_all([first])
    expect phone(amina).post(second) == refused(4)
    expect phone(bilal).inbox() == [first]
  })
}

test "a notice that can't be saved is refused, and can be posted later" {
  with_server(() => {
    rice = notice_bytes("rice")
    set_disk_fault(:full)
    expect phone(amina).post(rice) == refused(2)
    set_disk_fault(:ok)
    expect phone(amina).post(rice) == posted(rice)
  })
}

// ## Fetching

test "addressees get their notices by urgency, however often they were posted" {
  with_server(() => {
    rice = notice_bytes("rice", to: [bilal, chand])
    boats = notice_bytes("boats", urgency: 0)
    for notice in [rice, boats, rice] { expect phone(amina).post(notice) == posted(notice) }

    expect phone(bilal).inbox() == [boats, rice]
    expect phone(chand).inbox() == [rice]
    expect phone(amina).inbox().is_empty()
  })
}

test "a long notice arrives in pieces that fit the caller's limit" {
  with_server(() => {
    long = notice_bytes("0123456789".repeat(100))
    expect phone(amina).post(long) == posted(long)

    receiver = phone(bilal, limit: each(64, 65, 512, 1_044, 1_045, 65_535))
    var received = List<u8>()
    while received.size < long.size {
      [piece] = receiver.fetch(id_of(long), u16(received.size))[..] else panic("one piece")
      expect piece.id == id_of(long) and piece.notice_size == long.size
      expect piece.offset == received.size and not piece.bytes.is_empty()
      received.extend(piece.bytes)
    }

    expect received == long
  })
}

test "a limit under 64 bytes gets no reply" {
  with_server(() => { expect phone(amina, limit: each(0, 63)).ask([99]).is_empty() })
}

// ## Confirming

test "a notice is sent until it's confirmed, and then never again" {
  with_server(() => {
    rice = notice_bytes("rice", to: [bilal, chand])
    expect phone(amina).post(rice) == posted(rice)
    for _ in 0..2 { expect phone(bilal).inbox() == [rice] }

    expect phone(bilal).fetch(held: [rice]).is_empty()
    expect phone(chand).inbox() == [rice]
    expect phone(chand).list([notice_bytes("unknown"), rice, rice]) == noted

    expect phone(amina).post(rice) == posted(rice)
    expect phone(bilal).inbox().is_empty() and phone(chand).inbox().is_empty()
  })
}

test "a list that ends partway through an id confirms nothing" {
  with_server(() => {
    rice = notice_bytes("rice")
    expect phone(amina).post(rice) == posted(rice)
    expect phone(bilal).ask(listing([rice]) + [0]) == refused(1)
    expect phone(bilal).inbox() == [rice]
  })
}

test "when addressees confirm at once, each gets a receipt and the notice is removed" {
  with_server(() => {
    rice = notice_bytes("rice", to: [bilal, chand])
    expect phone(amina).post(rice) == posted(rice)
    replies = simulate(only: [], () => tasks.map([amina, bilal, chand], each => {
      if each == amina { phone(each).post(rice) } else { phone(each).list([rice]) }
    }))

    expect replies == [posted(rice), noted, noted]
    expect stored_rows("receipts").size == 2
    expect stored_rows("notices").is_empty() and stored_rows("waiting").is_empty()
  })
}

test "a request that the network repeats doesn't confuse the next one" {
  with_server(() => {
    rice = notice_bytes("rice")
    expect simulate(replay: "repeated(datagram, 1)", () => phone(amina).post(rice)) == posted(rice)
    expect phone(bilal).inbox() == [rice]
  })
}

// This runs many times, with a crash, a power loss or a bad disk at each write in turn.
test "whatever fails, a post or a confirmation that was answered is kept" {
  with_server(() => {
    rice = notice_bytes("rice", to: [bilal, chand])
    (post_reply, list_reply) = simulate(() => (phone(amina).post(rice), phone(bilal).list([rice])))
    power_loss()
    start([])

    if post_reply == posted(rice) {
      expect phone(chand).inbox() == [rice]
      if list_reply == noted { expect phone(bilal).inbox().is_empty() }
    }

    expect phone(amina).post(rice) == posted(rice)
    expect phone(chand).inbox() == [rice]
  })
}

// ## Summaries

test "a summary confirms what the phone got elsewhere, and brings the rest by urgency" {
  with_server(() => {
    (rice, boats) = (numbered("rice", 30), notice_bytes("boats", urgency: 0))
    post_all(rice + [boats])
    held = rice[1..] + [notice_bytes("not posted yet")]
    expect notices_in(phone(bilal).ask(summary_bytes(held, 12))) == [boats, rice[0]]
    expect stored_rows("receipts").size == 29

    // What has been confirmed, and so removed, isn't a difference the next time.
    expect notices_in(phone(bilal).ask(summary_bytes(rice, 4))) == [boats]
  })
}

test "a summary that's too small confirms nothing, and a larger one is asked for" {
  with_server(() => {
    rice = numbered("rice", 50)
    post_all(rice)
    for _ in 0..4 {
      expect phone(bilal).ask(summary_bytes(rice[10..], 4)) == [5, 2, 0, 0, 0, 20]
    }

    expect stored_rows("receipts").is_empty()
    expect notices_in(phone(bilal).ask(summary_bytes(rice[10..], 20, attempt: 2))) == rice[..10]
  })
}

test "three failures confirm nothing, and fall back to lists" {
  with_server(() => {
    rice = numbered("rice", 40)
    post_all(rice)
    held = rice[10..] + numbered("not posted yet", 10)
    expect phone(bilal).ask(summary_bytes(held, 4)) == [5, 2, 0, 0, 0, 8]
    expect phone(bilal).ask(summary_bytes(held, 8, attempt: 2)) == [5, 3, 0, 0, 0, 16]
    expect phone(bilal).ask(summary_bytes(held, 16, attempt: 3)) == use_lists
    expect stored_rows("receipts").is_empty()

    expect phone(bilal).list(held) == noted
    expect phone(bilal).inbox() == rice[..10]
  })
}

test "a summary of one span leaves the notices outside it waiting, if it doesn't have them" {
  with_server(() => {
    rice = numbered("rice", 12)
    post_all(rice)
    middle = u8(id_of(rice[0]) >> 56)
    expect phone(bilal).ask(summary_bytes(rice, 4, last: middle)) == noted
    expect phone(bilal).inbox() == rice.filter(notice => id_of(notice) >> 56 > middle)
    expect phone(bilal).ask(summary_bytes(rice, 4, first: middle + 1)) == noted
    expect phone(bilal).inbox().is_empty()
  })
}

test "a summary confirms a notice that it has, even one that's outside its span" {
  with_server(() => {
    rice = notice_bytes("Rice")
    post_all([rice])
    other = u8(id_of(rice) >> 56) ^ 1
    expect phone(bilal).ask(summary_bytes([], 4, first: other, last: other)) == noted
    expect phone(amina).receipts(rice) == [4, 1, 0]

    var with_rice = summary_bytes([rice], 4)
    for at in 2..4 { with_rice[at] = other }  // its span
    expect phone(bilal).ask(with_rice) == noted
    report = phone(amina).receipts(rice)
    expect report.size == 9 and report.starts_with([4, 0, 0, 0, 2])
  })
}

test "a summary with any byte of its contents damaged confirms nothing" {
  with_server(() => {
    rice = numbered("rice", 3)
    post_all(rice)
    whole = summary_bytes(rice[1..], 4)
    for at in 4..whole.size {
      var damaged = copy whole
      damaged[at] ^= 1
      expect phone(bilal).ask(damaged).first() is some(5 | 6)
    }

    expect stored_rows("receipts").is_empty()
    expect notices_in(phone(bilal).ask(whole)) == rice[..1]
  })
}

test "a summary needs an attempt, a span, and four whole rows" {
  with_server(() => {
    whole = summary_bytes([], 8)
    for cut in [1, 11, 88] {
      expect phone(bilal).ask(whole[..whole.size - cut]) == refused(1)
    }

    expect phone(bilal).ask(summary_bytes([], 4, attempt: 0)) == refused(1)
    expect phone(bilal).ask(summary_bytes([], 4, first: 9, last: 8)) == refused(1)
  })
}

test "a notice that's posted while a summary is being answered isn't confirmed by it" {
  with_server(() => {
    (rice, boats) = (notice_bytes("rice"), notice_bytes("boats"))
    post_all([rice])
    _ = simulate(
      only: [],
      () => tasks.all(
        () => phone(bilal).ask(summary_bytes([rice], 4)),
        () => phone(amina).post(boats),
      ),
    )
    expect phone(bilal).inbox() == [boats]
  })
}

// ## Receipts

test "only the author learns who confirmed a notice and when, until a week after it expires" {
  with_server(() => {
    rice = notice_bytes("rice", to: [bilal, chand])
    expect phone(amina).receipts(rice) == refused(8)
    expect phone(amina).post(rice) == posted(rice)
    expect phone(amina).receipts(rice) == [4, 2, 0]

    earliest = checkpoint().at / 1_000
    expect phone(chand).list([rice]) == noted
    report = phone(amina).receipts(rice)
    expect report.size == 9 and report.starts_with([4, 1, 0, 0, 3])
    expect report.be32(5) is some(confirmed) and earliest <= confirmed <= checkpoint().at / 1_000
    expect phone(chand).receipts(rice) == refused(8)

    move_clock(24h * 7)
    expect phone(amina).receipts(rice) == report
    move_clock(24h)
    expect phone(amina).receipts(rice) == refused(8)
  })
}

test "receipts come in pages that fit the caller's limit" {
  with_server(() => {
    addressees: List<Volunteer> = [2, 3, 4, 5, 6, 7, 8]
    rice = notice_bytes("rice", to: addressees)
    expect phone(amina).post(rice) == posted(rice)
    for addressee in addressees { expect phone(addressee).list([rice]) == noted }

    author = phone(amina, limit: 64)
    (page, last_page) = (author.receipts(rice), author.receipts(rice, first: 8))
    expect page[..3] == [4, 0, 1] and last_page[..3] == [4, 0, 0]
    expect (page[3..] + last_page[3..]).chunks(6).filter_map(each => each.be16(0)) == addressees
    expect author.receipts(rice, first: 3)[..3] == [4, 0, 0]
  })
}

// ## Privacy

// Returns the reply to each kind of request that might tell a volunteer something of a notice.
fn pry(volunteer: Volunteer, notice: List<u8>) -> List<List<u8>> {
  id = id_of(notice)
  unknown = numbered("not posted", 60)
  requests = [
    posting(notice),
    fetching(id),
    fetching(id, offset: 12),
    concat([[4], id.be_bytes(), [0, 0]]),
    carrying(phone(volunteer).seal(notice), notice),
    offering([phone(volunteer).pair(notice)]),
    summary_bytes([], 12),
    summary_bytes(unknown + [notice], 4),
    summary_bytes(numbered("rice", 40)[10..], 4),  // The reply has a count of cells.
  ]
  requests.map(request => phone(volunteer).ask(request))
}

test "no reply to an outsider changes as a notice is posted, confirmed and removed" {
  with_server(() => {
    post_all(numbered("rice", 40))
    medicine = notice_bytes("insulin at the clinic", to: [chand, 4], urgency: 0)
    before = pry(bilal, medicine)
    expect before.last() == [5, 2, 0, 0, 0, 20]

    post_all([medicine])
    expect pry(bilal, medicine) == before
    for addressee in [chand, 4] {
      // Nor does he learn anything by saying that he holds it.
      expect phone(bilal).list([medicine]) == noted
      expect phone(addressee).inbox() == [medicine]
      expect phone(addressee).list([medicine]) == noted
      expect pry(bilal, medicine) == before
    }

    expect phone(amina).receipts(medicine).size == 3 + 2 * 6
  })
}

test "no reply to an addressee changes when another one confirms" {
  is_removed = each(false, true)
  with_server(() => {
    // These tie in the queue, whose order mustn't change either.
    notices = List.filled_by(5, i => notice_bytes("rice {i}", to: [bilal, chand]))
    post_all(notices)
    if is_removed { expect phone(bilal).list([notices[2]]) == noted }
    (before, report) = (pry(bilal, notices[2]), phone(amina).receipts(notices[2]))

    expect phone(chand).list([notices[2]]) == noted
    expect pry(bilal, notices[2]) == before
    expect phone(amina).receipts(notices[2]) != report
  })
}

// ## Expiry

test "expired notices stop being sent at once, and are then removed" {
  with_server(() => {
    lasting = notice_bytes("lasting", expires: samples.tomorrow + 3_600)
    for notice in List.filled_by(25, i => notice_bytes("{i}")) + [lasting] {
      expect phone(amina).post(notice) == posted(notice)
    }

    move_clock(24h)
    expect phone(bilal).inbox() == [lasting]
    expect phone(amina).post(notice_bytes("late")) == refused(6)

    wait(1m)
    expect stored_rows("notices").size == 1 and stored_rows("waiting").size == 1
    move_clock(24h * 7)
    wait(1m)
    expect stored_rows("notices").is_empty() and stored_rows("postings").size == 1
  })
}

// ## The roster

test "a new key shuts out a lost phone, and its volunteer keeps their notices and receipts" {
  with_server(() => {
    rice = numbered("rice", 2)
    post_all(rice)
    (lost, replacement) = (phone(bilal), Phone { ..phone(bilal), key: key_of(99) })
    expect lost.list(rice[..1]) == noted

    restart_with([phone(amina), replacement])
    expect lost.list(rice).is_empty()
    token = replacement.get_token()
    expect lost.send(token, listing(rice)).is_empty()
    expect replacement.inbox() == rice[1..]
  })
}

test "a notice waits for a volunteer who's taken off the roster, until it expires" {
  with_server(() => {
    rice = notice_bytes("rice", to: [bilal, chand])
    post_all([rice])
    restart_with([phone(amina), phone(bilal)])
    expect phone(chand).list([rice]).is_empty()
    expect phone(bilal).list([rice]) == noted
    expect phone(amina).receipts(rice)[..2] == [4, 1]
    expect phone(amina).post(notice_bytes("boats", to: [chand])) == refused(5)
    wait(2m)

    if each(true, false) {
      restart_with([phone(chand)])
      expect phone(chand).inbox() == [rice]
    } else {
      move_clock(24h)
      wait(1m)
      expect stored_rows("notices").is_empty() and stored_rows("waiting").is_empty()
    }
  })
}

test "a post that's repeated after an addressee has left the roster is still answered as posted" {
  with_server(() => {
    rice = notice_bytes("rice", to: [bilal, chand])
    post_all([rice])
    restart_with([phone(amina), phone(bilal)])
    expect phone(bilal).inbox() == [rice]
    expect phone(amina).post(rice) == posted(rice)
  })
}

test "a volunteer who's added to the roster can post and be posted to" {
  with_server(() => {
    boats = notice_bytes("boats", to: [9], author: 9)
    expect phone(9).post(boats).is_empty()
    restart_with([phone(9)])
    expect phone(9).post(boats) == posted(boats)
    expect phone(9).inbox() == [boats]
  })
}

test "the server won't start if two volunteers have one key, unless one is in a comment" {
  with_server(() => {
    key = codec.hex(key_of(amina))
    text = "{roster_of([phone(amina), phone(bilal)])}3 {key.upper_ascii()}\n"
    send_sigterm()
    write_file("roster", text)
    since = checkpoint()
    start([])
    expect since.exit_codes() == [2] and since.output().is_empty()
    expect since.was_logged("line 3 repeats a key")
    expect not since.log_lines().any(line => line.lower_ascii().contains(key[..8]))

    write_file("roster", "#{text}")
    start([])
    expect Phone { ..phone(chand), key: key_of(amina) }.list([]) == noted
  })
}

// ## Datagrams

test "a datagram of over 1,472 bytes is ignored, and isn't cut to size" {
  with_server(() => {
    rice = notice_bytes("rice")
    post_all([rice])
    token = phone(bilal).get_token()
    largest = phone(bilal).wrap(token, List.filled(1_439, u8(0)))
    expect largest.size == 1_472 and opened(exchange("large", largest)) == refused(1)
    expect exchange("large", largest + [0]).is_empty()
    expect phone(bilal).send(token, List.filled(1_440, u8(0))).is_empty()

    expect phone(bilal).send(token, listing(List.filled(180, rice))).is_empty()
    expect phone(bilal).inbox() == [rice]
    expect phone(bilal).list(List.filled(179, rice)) == noted
    expect phone(bilal).inbox().is_empty()
  })
}

test "a malformed request is refused, and a datagram of another protocol is ignored" {
  with_server(() => {
    expect phone(amina).ask([]) == refused(1)
    expect phone(amina).ask([99]) == refused(1)
    expect phone(amina).post(notice_bytes("")) == refused(1)
    expect exchange("stranger", [1]).is_empty()
    expect exchange("stranger", "GET / HTTP/1.1\r\nHost: example.com\r\n\r\n").is_empty()
  })
}

test "a stranger, a wrong key and a change to any byte all get no reply" {
  with_server(() => {
    rice = notice_bytes("rice")
    expect phone(9).post(rice).is_empty()
    expect Phone { ..phone(amina), key: key_of(bilal) }.post(rice).is_empty()

    datagram = phone(amina).wrap(no_token, posting(rice))
    for at in 0..datagram.size {
      var changed = copy datagram
      changed[at] ^= 2
      expect exchange("forger", changed).is_empty()
    }

    expect not exchange("forger", datagram).is_empty()
  })
}

test "without a live token, a request does nothing, and its reply is shorter than it was" {
  with_server(() => {
    shortest = phone(amina).wrap(no_token, [])
    expect 0 < exchange("victim", shortest).size < shortest.size

    token = phone(amina).get_token()
    move_clock(2h)
    expect phone(amina).send(token, posting(notice_bytes("rice")))[0] == 7
    expect phone(bilal).inbox().is_empty()
  })
}

test "a volunteer who floods the server is told to wait, and the others are still served" {
  with_server(() => {
    // These take about 2.5 seconds, which earns back 250 requests.
    refusals =
      ask_in_waves(bilal, List.filled(2_500, listing([]))).count(reply => reply == refused(2))
    expect 200 <= refusals <= 500
    expect phone(amina).list([]) == noted
    wait(1s)
    expect phone(bilal).list([]) == noted
  })
}

type Stage = waiting | confirmed | expired

test "a volunteer's summaries may cover a million notices at once, and then 100,000 a second" {
  set_time_limit(120s)
  stage = each(Stage.all)
  with_server(() => {
    rice = numbered("rice", 2_000)
    post_all(rice)
    if stage is not :waiting { expect phone(bilal).ask(summary_bytes(rice, 4)) == [2] }
    if stage is :expired { move_clock(48h) }

    // They count whether or not they decode, and only for the notices in their span.
    for (held, first) in [(rice[..0], u8(0)), (rice[..], u8(32))] {
      covered = rice.count(notice => id_of(notice) >> 56 >= first)
      began = checkpoint().at
      summaries = List.filled(800, summary_bytes(held, 4, first: first))
      answered = ask_in_waves(bilal, summaries).count(reply => is_answer(reply))
      expect answered * covered <= 1_000_000 + 100 * (checkpoint().at - began)
      expect answered >= 1_000_000 / covered

      expect phone(bilal).list([]) == noted
      expect phone(chand).ask(summary_bytes([], 4)) == [2]
      wait(10s)
    }
  })
}

test "the server stops cleanly when it's told to" {
  with_server(() => {
    since = checkpoint()
    send_sigterm()
    expect since.exit_codes() == [0]
  })
}
