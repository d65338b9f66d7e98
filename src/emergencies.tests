// Emergencies that are sent as soon as a first summary fails.
import tasks
import server/scenarios { checkpoint, move_clock, power_loss, set_disk_fault, start, stored_rows }
import ./notice { Volunteer }
import ./phones {
  fetching, noted, phone, post_all, posted, summary_bytes, use_lists, whole_piece, with_server,
}
import ./samples { amina, bilal, chand, dawood, id_of, notice_bytes }

with scenarios

const in_two_hours = samples.tomorrow - 22 * 3_600
const larger: List<u8> = [5, 2, 0, 0, 0, 0x20]

fn rice() -> List<List<u8>> {
  List.filled_by(100, i => notice_bytes("rice {i}", expires: in_two_hours))
}

fn boats() -> List<u8> {
  notice_bytes("Boats needed at Johi", urgency: 0, expires: in_two_hours)
}

fn boats_piece() -> List<u8> {
  concat([id_of(boats()).be_bytes(), [0, 0x1e, 0, 0, 0, 0x1e], boats()])
}

fn emergency(text: Str, lifetime: Duration, author: Volunteer = amina) -> List<u8> {
  notice_bytes(text, [bilal], 0, u32(checkpoint().at / 1_000 + lifetime.seconds()), author)
}

fn with_full_inbox(scene: fn()) {
  with_server(() => {
    post_all(rice() + [notice_bytes("Road closed", urgency: 1, expires: in_two_hours), boats()])
    scene()
  })
}

// Its fingerprint, its seed and its 16 cells are zeros.
fn failing_summary(attempt: u8 = 1, count: u32 = 100, first: u8 = 0, last: u8 = 255) -> List<u8> {
  concat([[5, attempt, first, last], count.be_bytes(), List.filled(16 + 4 + 16 * 11, u8(0))])
}

test "a failed first summary brings an emergency, which keeps waiting" {
  with_full_inbox(() => {
    for _ in 0..2 {
      expect phone(bilal).ask(failing_summary()) == larger + boats_piece()
    }

    if each(false, true) {
      power_loss()
      start([])
    }

    expect phone(amina).receipts(boats()) == [4, 1, 0]
    expect phone(bilal).ask(fetching()).starts_with(concat([[2], boats_piece()]))
  })
}

test "`lists` brings emergencies too, whatever the span" {
  with_full_inbox(() => {
    other = u8(id_of(boats()) >> 56) ^ 1
    for request in [
      failing_summary(count: 0),
      failing_summary(count: 0, first: other, last: other),
    ] {
      expect phone(bilal).ask(request) == use_lists + boats_piece()
    }
  })
}

test "nothing is added for a later attempt, for someone else, or once it's confirmed" {
  with_full_inbox(() => {
    expect phone(bilal).ask(failing_summary(attempt: 2)) == [5, 3, 0, 0, 0, 0x20]
    expect phone(bilal).ask(failing_summary(attempt: 3)) == use_lists
    expect phone(chand).ask(failing_summary()) == use_lists
    expect phone(bilal).list([boats()]) == noted
    expect phone(bilal).ask(failing_summary()) == larger
  })
}

test "live emergencies come by expiry, whoever brought them" {
  with_full_inbox(() => {
    bund = emergency("Bund breached", 1h, author: 5)
    expect phone(dawood).carry(phone(5).seal(bund), bund) == posted(bund)
    post_all([emergency("Leave now", 5s)])
    move_clock(5s)

    bund_piece = concat([id_of(bund).be_bytes(), [0, 0x17, 0, 0, 0, 0x17], bund])
    expect phone(bilal).ask(failing_summary()) == larger + bund_piece + boats_piece()
  })
}

test "a summary of one span that decodes brings no emergency" {
  with_full_inbox(() => {
    expect phone(bilal).ask(summary_bytes(rice(), 16, last: 127)) == noted
  })
}

test "an emergency is only added if all of it fits the caller's limit" {
  with_full_inbox(() => {
    expect phone(bilal, limit: 64).ask(failing_summary(count: 0)) == use_lists
    expect phone(bilal, limit: 65).ask(failing_summary(count: 0)) == use_lists + boats_piece()
    expect phone(bilal, limit: 69).ask(failing_summary()) == larger
    expect phone(bilal, limit: 70).ask(failing_summary()) == larger + boats_piece()
  })
}

test "a short emergency doesn't go ahead of one that's too long" {
  with_full_inbox(() => {
    long = emergency("x".repeat(463), 1h)
    post_all([long])
    expect phone(bilal).ask(failing_summary()) == larger
    expect phone(bilal, limit: 513).ask(failing_summary()) == larger + whole_piece(long)
    expect phone(bilal, limit: 557).ask(failing_summary())
      == larger + whole_piece(long) + boats_piece()
  })
}

test "the shortest emergencies fill the largest reply, and tie just as in a fetch" {
  with_server(() => {
    post_all(List.filled_by(60, i => notice_bytes("{Char(u8(48 + i))}", urgency: 0)))
    receiver = phone(bilal, limit: 65_535)
    fetched = receiver.inbox()[..58].flat_map(notice => whole_piece(notice))
    expect receiver.ask(failing_summary(count: 0)) == use_lists + fetched
  })
}

test "emergencies are sent early even when nothing can be saved" {
  with_full_inbox(() => {
    set_disk_fault(:full, optional: true)  // A failed summary should never run into it.
    expect phone(bilal).ask(failing_summary()) == larger + boats_piece()
  })
}

test "an emergency that's posted while a summary fails comes whole or not yet, and keeps waiting" {
  with_server(() => {
    (reply, _) = simulate(
      only: [],
      () => tasks.all(
        () => phone(bilal).ask(failing_summary(count: 0)),
        () => phone(amina).post(boats()),
      ),
    )
    expect reply == use_lists or reply == use_lists + boats_piece()
    expect phone(bilal).inbox() == [boats()] and stored_rows("receipts").is_empty()
  })
}
