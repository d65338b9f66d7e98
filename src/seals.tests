// Notices that one volunteer seals, and another brings to the server.
import codec
import tasks
import server/scenarios { kill, move_clock, power_loss, set_disk_fault, start, stored_rows, wait }
import ./phones {
  Phone, carrying, key_of, no_token, noted, numbered, phone, post_all, posted, refused,
  restart_with, run_clock_fast, wanted, with_server,
}
import ./samples { amina, bilal, chand, colliding_notices, dawood, notice_bytes, tomorrow }
import ./waves { ask_in_waves }

with scenarios

// Has a volunteer carry one of Amina's notices, with her seal.
fn carry(carrier: Volunteer, notice: [u8]) -> List<u8> {
  phone(carrier).carry(phone(amina).seal(notice), notice)
}

// Has Dawood offer some of Amina's notices, with her seals.
fn offer(notices: [List<u8>]) -> List<u8> {
  phone(dawood).offer(notices.map(notice => phone(amina).pair(notice)))
}

// ## Carrying

test "a carried notice is its author's, and is one notice whoever brings it" {
  with_server(() => {
    boats = notice_bytes("Boats needed at Johi", to: [bilal, chand], urgency: 0)
    expect phone(dawood).post(boats) == refused(3)
    expect carry(dawood, boats) == posted(boats)
    expect phone(dawood).inbox().is_empty() and phone(dawood).receipts(boats) == refused(8)
    expect carry(bilal, boats) == posted(boats)

    kill()
    start([])
    expect phone(amina).receipts(boats) == [4, 2, 0]
    expect phone(bilal).inbox() == [boats]

    for addressee in [bilal, chand] { expect phone(addressee).list([boats]) == noted }
    expect carry(5, boats) == posted(boats) and phone(amina).post(boats) == posted(boats)
    expect phone(bilal).inbox().is_empty() and phone(chand).inbox().is_empty()
  })
}

fn from_hex(digits: Str) -> List<u8> { codec.from_hex(digits) else panic("it's hex") }

test "a carry is checked for its form, then its seal, and then its expiry" {
  with_server(() => {
    restart_with([Phone { ..phone(amina), key: List.filled(32, u8(1)) }, phone(2), phone(4)])
    boats = from_hex("00010000000001010002426f617473")
    seal = from_hex("e1a2502b9525ed1fa8f2e5bb2b04157b")
    expect samples.id_of(boats) == 0xbb19c1fc560c85c3
    expect phone(dawood).carry(seal, boats) == refused(6)
    expect phone(dawood).carry(seal[..15] + [0x7a], boats) == refused(9)

    request = carrying(seal, boats)
    for kept in 1..=request.size - 5 { expect phone(dawood).ask(request[..kept]) == refused(1) }
  })
}

test "a seal is only good for the very notice that its author sealed" {
  with_server(() => {
    rice = notice_bytes("rice")
    seal = phone(amina).seal(rice)
    forgeries = [
      notice_bytes("rice", author: chand),
      notice_bytes("rice", urgency: 0),
      notice_bytes("rice", expires: tomorrow + 1),
      notice_bytes("rice", to: [chand]),
      notice_bytes("mice"),
    ]
    for forged in forgeries { expect phone(dawood).carry(seal, forged) == refused(9) }
    expect phone(dawood).carry(phone(dawood).seal(rice), rice) == refused(9)
    expect stored_rows("postings").is_empty() and stored_rows("waiting").is_empty()
    expect phone(dawood).carry(seal, rice) == posted(rice)

    // Every byte counts, even once the notice is on record.
    for at in 0..16 {
      var damaged = copy seal
      damaged[at] ^= 1
      expect phone(dawood).carry(damaged, rice) == refused(9)
    }
  })
}

test "a seal is no good for another notice that has the same id" {
  with_server(() => {
    (first, second) = colliding_notices()
    expect phone(dawood).carry(phone(amina).seal(first), second) == refused(9)
    expect carry(dawood, first) == posted(first)
    expect carry(dawood, second) == refused(4) and offer([first, second]) == wanted([0x40])
    expect phone(bilal).inbox() == [first]
  })
}

test "a seal is void once its author leaves the roster or has a new key" {
  has_new_key = each(false, true)
  with_server(() => {
    rice = notice_bytes("rice")
    expect carry(dawood, rice) == posted(rice)

    var remaining: List<Phone> = [phone(bilal), phone(dawood)]
    if has_new_key { remaining.push(Phone { ..phone(amina), key: key_of(99) }) }
    restart_with(remaining)
    expect carry(dawood, rice) == refused(9) and offer([rice]) == wanted([0x80])
    expect phone(bilal).inbox() == [rice]
  })
}

test "a carried notice's addressees must be on the roster, unless it's on record" {
  with_server(() => {
    rice = numbered("rice", 2)
    expect carry(dawood, rice[0]) == posted(rice[0])
    restart_with([phone(amina), phone(dawood)])
    expect carry(dawood, rice[0]) == posted(rice[0])
    expect carry(dawood, rice[1]) == refused(5)
  })
}

test "carrying spends the carrier's allowance of requests, and not the author's" {
  set_time_limit(120s)
  with_server(() => {
    rice = List.filled_by(100, i => notice_bytes("rice {i}", author: chand))
    carries = rice.map(each => carrying(phone(chand).seal(each), each))
    var wave_count = 0
    while wave_count < 30 and not ask_in_waves(dawood, carries).has(refused(2)) { wave_count += 1 }
    expect 20 <= wave_count < 30

    boats = notice_bytes("boats", author: chand)
    expect phone(chand).post(boats) == posted(boats)
    for _ in 0..19 {
      expect ask_in_waves(chand, carries) == rice.map(each => posted(each))
    }
  })
}

test "the largest notice can be carried, at the smallest limit" {
  with_server(() => {
    addressees = List.filled_by(200, i => u16(101 + i))
    restart_with((addressees + [amina, dawood]).map(each => phone(each)))
    largest = notice_bytes("x".repeat(1_000), to: addressees)
    request = carrying(phone(amina).seal(largest), largest)
    expect phone(dawood).wrap(no_token, request).size == 1_458
    expect phone(dawood, limit: 64).ask(request) == posted(largest)
    expect phone(300, limit: 1_472).inbox() == [largest]
  })
}

test "a carry puts back a notice that a fast clock removed, for those who haven't confirmed it" {
  with_server(() => {
    boats = notice_bytes("boats", to: [bilal, chand])
    expect carry(dawood, boats) == posted(boats) and phone(bilal).list([boats]) == noted
    run_clock_fast()

    expect carry(dawood, boats) == posted(boats)
    expect phone(chand).inbox() == [boats] and phone(bilal).inbox().is_empty()
  })
}

test "when carriers and the author bring a notice at once, it's delivered once" {
  with_server(() => {
    rice = notice_bytes("rice")
    replies = simulate(only: [], () => tasks.map([amina, bilal, dawood], each => {
      if each == amina { phone(each).post(rice) } else { carry(each, rice) }
    }))

    expect replies == List.filled(3, posted(rice))
    expect phone(bilal).inbox() == [rice] and phone(amina).receipts(rice) == [4, 1, 0]
  })
}

test "a carry that can't be saved is refused, and can be made later" {
  with_server(() => {
    rice = notice_bytes("rice")
    set_disk_fault(:full)
    expect carry(dawood, rice) == refused(2)
    set_disk_fault(:ok)
    expect carry(dawood, rice) == posted(rice)
  })
}

// This runs many times, with a crash, a power loss or a bad disk at each write in turn.
test "whatever fails, a carry that was answered is kept" {
  with_server(() => {
    rice = notice_bytes("rice")
    reply = simulate(() => carry(dawood, rice))
    power_loss()
    start([])

    if reply == posted(rice) { expect phone(bilal).inbox() == [rice] }
    expect carry(chand, rice) == posted(rice)
    expect phone(bilal).inbox() == [rice]
  })
}

// ## Offering

test "a notice is wanted unless it's on record and its seal is right" {
  with_server(() => {
    rice = numbered("rice", 10)
    post_all([rice[0]] + rice[2..5])
    for notice in rice[5..9] { expect carry(chand, notice) == posted(notice) }
    expect phone(bilal).list([rice[6]]) == noted

    var pairs = rice.map(notice => phone(amina).pair(notice))
    pairs[2][23] ^= 1
    expect phone(dawood).offer(pairs) == wanted([0x60, 0x40])

    // An addressee's offer confirms nothing.
    expect phone(bilal).offer(pairs) == wanted([0x60, 0x40])
    expect stored_rows("receipts").size == 1 and stored_rows("waiting").size == 7
  })
}

test "an offer has one or more whole pairs, and the longest is answered at the smallest limit" {
  with_server(() => {
    pairs = numbered("rice", 59).map(notice => phone(amina).pair(notice))
    expect phone(dawood, limit: 64).offer(pairs) == wanted(concat([[0xff; 7], [0xe0]]))
    expect phone(dawood).offer(pairs[..8]) == wanted([0xff])
    for body_size in [0, 8, 23, 25, 47] {
      expect phone(dawood).offer([List.filled(body_size, u8(0))]) == refused(1)
    }
  })
}

test "each pair in an offer has its own bit" (first: Bool, rest: List<Bool>) {
  with_server(() => {
    (known, unknown) = (notice_bytes("rice"), notice_bytes("boats"))
    post_all([known])
    are_new: List<Bool> = [first] + rest.first_items(58)
    reply = offer(are_new.map(is_new => if is_new { unknown } else { known }))

    expected = are_new.map(is_new => if is_new { "1" } else { "0" }).join("")
    expect reply[1..].map(byte => byte.to_radix(2, 8)).join("")
      == expected.pad_end(are_new.size.round_up(8), '0')
  })
}

test "an expired notice isn't wanted until its record is cleared away" {
  with_server(() => {
    rice = notice_bytes("rice")
    post_all([rice])
    move_clock(48h)
    wait(1m)
    expect offer([rice]) == wanted([0]) and carry(dawood, rice) == posted(rice)

    move_clock(24h * 7)
    expect stored_rows("postings").size == 1 and offer([rice]) == wanted([0])
    wait(1m)
    expect offer([rice]) == wanted([0x80]) and carry(dawood, rice) == refused(6)
  })
}

test "no reply to a carrier changes as a notice is confirmed, even on a full disk" {
  with_server(() => {
    rice = notice_bytes("rice", to: [bilal, chand])
    post_all([rice])
    for volunteer in [dawood, bilal, chand] {
      expect phone(volunteer).list([rice]) == noted
      for is_full in [true, false] {
        // Nothing need be written.
        set_disk_fault(if is_full { :full } else { :ok }, optional: true)
        expect carry(dawood, rice) == posted(rice) and offer([rice]) == wanted([0])
        expect phone(dawood).receipts(rice) == refused(8)
      }
    }
  })
}

test "failing to put back a notice doesn't show a carrier that it's unconfirmed" {
  with_server(() => {
    (confirmed, unconfirmed) = (notice_bytes("rice"), notice_bytes("boats"))
    post_all([confirmed, unconfirmed])
    expect phone(bilal).list([confirmed]) == noted
    run_clock_fast()

    set_disk_fault(:full)
    for notice in [confirmed, unconfirmed] { expect carry(dawood, notice) == posted(notice) }
    expect carry(amina, unconfirmed) == refused(2) and phone(amina).post(unconfirmed) == refused(2)
  })
}
