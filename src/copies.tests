// Datagrams that arrive again, from an eavesdropper or from a phone whose reply was lost.
import tasks
import server/scenarios { checkpoint, move_clock, wait }
import ./notice { Volunteer }
import ./phones {
  carrying, exchange, fetching, listing, noted, notices_in, numbered, offering, opened, phone,
  post_all, posted, posting, refused, summary_bytes, with_server,
}
import ./samples { amina, bilal, chand, id_of, notice_bytes }
import ./waves { count_answered, is_answer, wave, wrap_all }

with scenarios

// Returns different datagrams that each have this request and a good token.
fn datagrams(volunteer: Volunteer, request: [u8], count: Int) -> List<List<u8>> {
  wrap_all(volunteer, List.filled(count, copy request))
}

fn datagram(volunteer: Volunteer, request: [u8]) -> List<u8> { datagrams(volunteer, request, 1)[0] }

fn flood(overheard: List<u8>, per_second: Int, seconds: Int) {
  for _ in 0..10 * seconds { _ = wave(List.filled(per_second / 10, overheard)) }
}

test "a volunteer can post emergencies while their list is copied 1,000 times a second" {
  set_time_limit(120s)
  with_server(() => {
    overheard = datagram(amina, listing([]))
    expect opened(exchange("phone", overheard)) == noted
    boats = List.filled_by(10, i => notice_bytes("boats {i}", urgency: 0))
    flood(overheard, 1_000, 4)
    _ = tasks.all(() => flood(overheard, 1_000, 2), () => post_all(boats))
    expect phone(bilal).inbox().sorted() == boats.sorted()
  })
}

test "a volunteer can summarize 2,000 notices while their summary is copied 90 times a second" {
  set_time_limit(120s)
  with_server(() => {
    rice = numbered("rice", 2_000)
    post_all(rice)
    overheard = datagram(bilal, summary_bytes(rice, 4))
    expect opened(exchange("phone", overheard)) == [2]
    flood(overheard, 90, 16)
    _ = tasks.all(
      () => flood(overheard, 90, 4),
      () => {
        for seed in u32(10)..20 {
          expect phone(bilal).ask(summary_bytes(rice, 4, seed: seed)) == [2]
        }

        boats = notice_bytes("boats", to: [amina], author: chand)
        expect phone(chand).post(boats) == posted(boats)
      },
    )
  })
}

test "the same post is answered twenty times, two seconds apart, and delivered once" {
  with_server(() => {
    rice = notice_bytes("rice")
    post = datagram(amina, posting(rice))
    for _ in 0..20 {
      expect wave([post]) == [posted(rice)]
      wait(1.9s)
    }

    expect phone(bilal).inbox() == [rice]
  })
}

test "a copy of a fetch doesn't bring a notice that has since been confirmed" {
  with_server(() => {
    rice = notice_bytes("Rice at the school")
    post_all([rice])
    fetch = datagram(bilal, fetching())
    expect notices_in(opened(exchange("phone", fetch))) == [rice]
    expect phone(bilal).list([rice]) == noted
    wait(2s)
    expect opened(exchange("phone", fetch)) == [2]
  })
}

fn copies_of(overheard: [List<u8>], count: Int) -> List<List<u8>> {
  List.filled_by(count, i => overheard[i % overheard.size])
}

// Returns one of Bilal's requests of each kind, and a malformed one.
fn every_kind() -> List<List<u8>> {
  boats = notice_bytes("boats", to: [chand], author: bilal)
  tents = notice_bytes("tents", to: [chand])
  [
    posting(boats),
    fetching(),
    listing([]),
    concat([[4], id_of(boats).be_bytes(), [0, 0]]),
    summary_bytes([], 4),
    carrying(phone(amina).seal(tents), tents),
    offering([phone(amina).pair(tents)]),
    [99],
  ]
}

// Returns different datagrams from Bilal, which take each kind of request in turn.
fn mixed_datagrams(count: Int) -> List<List<u8>> {
  requests = every_kind()
  wrap_all(bilal, List.filled_by(count, i => requests[i % requests.size]))
}

test "copies of any of the latest 2,000 requests leave the whole allowance for new ones" {
  set_time_limit(120s)
  sent_count = each(every_kind().size, 2_000, 4_000)  // Of 4,000, most of the latest are refused.
  with_server(() => {
    sent = mixed_datagrams(sent_count)
    _ = count_answered(sent)
    wait(20s)

    _ = count_answered(copies_of(sent.last_items(2_000), 2_500))
    expect count_answered(mixed_datagrams(2_000)) == 2_000
  })
}

test "copies of summaries cover a bounded number of notices, and leave new ones a million" {
  set_time_limit(120s)
  with_server(() => {
    post_all(numbered("rice", 2_000))
    overheard = datagrams(bilal, summary_bytes([], 4), 400)
    expect count_answered(overheard) == 400
    wait(10s)

    began = checkpoint().at
    answered = count_answered(copies_of(overheard, 1_200))
    expect answered * 2_000 <= 2 * (1_000_000 + 100 * (checkpoint().at - began))

    fresh = datagrams(bilal, summary_bytes([], 4), 500)
    expect count_answered(fresh) == 500
  })
}

test "a volunteer can't escape the allowance by sending each request twice" {
  set_time_limit(120s)
  with_server(() => {
    twice = datagrams(bilal, listing([]), 5_000).flat_map(each => List.filled(2, each))
    began = checkpoint().at
    answered = count_answered(twice)
    expect answered <= 2 * (2_000 + (checkpoint().at - began) / 10)
  })
}

test "each kind of request is answered twenty times, while earlier ones are being copied" {
  set_time_limit(120s)
  with_server(() => {
    overheard = mixed_datagrams(1_000)
    _ = count_answered(copies_of(overheard, 4_000))
    retried = mixed_datagrams(every_kind().size)
    for _ in 0..20 {
      _ = wave(overheard[..250])
      expect wave(overheard[250..300] + retried)[50..].all(reply => is_answer(reply))
      wait(1.8s)
    }
  })
}

test "a datagram is answered three times at once, then once a second, and 50 times in all" {
  with_server(() => {
    list = datagram(amina, listing([]))
    expect wave(List.filled(5, list)).sorted() == [[], [], noted, noted, noted]
    for answers in 3..52 {
      wait(0.9s)
      expect count_answered([list, list]) == if answers < 50 { 1 } else { 0 }
    }
  })
}

test "a request that was told to try later is answered when the same datagram comes again" {
  with_server(() => {
    expect count_answered(datagrams(amina, listing([]), 2_000)) == 2_000
    extra = datagrams(amina, listing([]), 200)
    expect wave(extra).has(refused(2))
    wait(2s)
    expect wave(extra).all(reply => reply == noted)
  })
}

test "datagrams whose token has ended don't make the server forget later ones" {
  with_server(() => {
    stale = datagrams(amina, listing([]), 2_000)
    move_clock(2h)
    list = datagram(amina, listing([]))
    flood(list, 10, 50)
    expect stale.chunks(250).all(batch => wave(batch).all(reply => reply.first() == 7))
    expect count_answered([list]) == 0
  })
}

test "each volunteer's latest 2,000 requests are known, or fewer when memory is short" {
  (room, known) = each((Size(100_000), 2_000), (Size(90_000), 32))
  var histories = Histories()
  now = Clock.monotonic()
  for id in u64(1)..=3_000 { expect histories.record(amina, id, now) == :new }
  expect histories.record(bilal, 3_000, now) == :new
  histories.fit_in(room)

  for age in 0..known {
    expected: Arrival = if age < 32 { :copy_of_recent } else { :copy_of_older }
    expect histories.record(amina, u64(3_000 - age), now) == expected
  }

  expect histories.record(amina, u64(3_000 - known), now) == :new
}

test "when too many volunteers have called, those who called last are still known" {
  var histories = Histories()
  start = Clock.monotonic()
  for volunteer in u16(0)..100 {
    for id in u64(0)..40 { _ = histories.record(volunteer, id, start + 1s * volunteer) }
  }

  _ = histories.record(0, 40, start + 100s)
  histories.fit_in(68_000)
  expect histories.size() <= 34_000
  expect histories.by_volunteer.keys() == [91, 92, 93, 94, 95, 96, 97, 98, 99, 0]
}

test "the size of the record is counted rightly" (calls: List<(u8, u8, Bool)>, room: u16) {
  var histories = Histories()
  for (volunteer, id, can_grow) in calls {
    histories.fit_in(room)
    expect histories.size() <= room
    _ = histories.record(volunteer, id, Clock.monotonic(), can_grow)
    expect histories.seen_count == histories.by_volunteer.values().sum(each => each.seen.size)
  }
}

test "a record that can't grow still knows its volunteers' latest 64 requests" {
  var histories = Histories()
  now = Clock.monotonic()
  _ = histories.record(amina, 0, now)
  for id in u64(1)..=100 { expect histories.record(amina, id, now, false) == :new }
  for id in u64(37)..=100 {
    expect histories.record(amina, id, now, false) is some(:copy_of_recent | :copy_of_older)
  }

  expect histories.record(amina, 36, now, false) == :new
  expect histories.record(bilal, 0, now, false) == :new and histories.by_volunteer.size == 1
}
