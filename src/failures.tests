// Fetches, lists and summaries on a disk that fails.
import tasks
import server/scenarios { power_loss, set_disk_fault, start, stored_rows }
import ./phones {
  exchange, fetching, listing, notices_in, numbered, opened, phone, post_all, refused,
  summary_bytes, with_server,
}
import ./samples { bilal, chand, id_of, notice_bytes }

with scenarios

type Way = fetch | list | summary | summary_of_span

// Returns a request which says that one notice is held.
fn holding(notice: List<u8>, way: Way) -> List<u8> {
  first_byte = u8(id_of(notice) >> 56)
  match way {
    :fetch => fetching(held: [notice])
    :list => listing([notice])
    :summary => summary_bytes([notice], 12)
    :summary_of_span => summary_bytes([notice], 12, first: first_byte, last: first_byte)
  }
}

fn acknowledges(reply: [u8]) -> Bool { reply.first() is some(2 | 3) }

test "a confirmation that can't be saved is refused, brings no notices, and can be made later" {
  way = each(Way.all)
  with_server(() => {
    rice = numbered("rice", 2)
    post_all(rice)
    set_disk_fault(:full)
    for _ in 0..2 { expect phone(bilal).ask(holding(rice[0], way)) == refused(2) }
    expect stored_rows("receipts").is_empty()

    // A request that confirms nothing doesn't need the disk.
    expect phone(bilal).inbox() == rice
    expect notices_in(phone(bilal).ask(summary_bytes([], 12))) == rice

    set_disk_fault(:ok)
    expect acknowledges(phone(bilal).ask(holding(rice[0], way)))
    power_loss()
    start([])
    expect phone(bilal).inbox() == rice[1..]
  })
}

test "if a sync fails, no copy of the request that arrived with it is acknowledged" {
  way = each(Way.all)
  with_server(() => {
    rice = notice_bytes("rice")
    post_all([rice])
    token = phone(bilal).get_token()
    datagram = phone(bilal).wrap(token, holding(rice, way))
    set_disk_fault(:error)
    replies = tasks.map_index(3, i => exchange("copy-{i}", datagram))
    expect replies.all(reply => opened(reply) == refused(2))
  })
}

// This runs many times, with a crash, a power loss or a bad disk at each write in turn.
test "whatever fails, an acknowledged confirmation is kept, and no other notice is lost" {
  way = each(Way.all)
  with_server(() => {
    (rice, boats) = (notice_bytes("rice", to: [bilal, chand]), notice_bytes("boats", urgency: 0))
    post_all([rice, boats])
    reply = simulate(() => phone(bilal).ask(holding(rice, way)))
    power_loss()
    start([])

    receipt_count = stored_rows("receipts").size
    expect receipt_count == 1 or (receipt_count == 0 and not acknowledges(reply))
    expect phone(bilal).inbox() == [boats, rice][..2 - receipt_count]
    expect phone(chand).inbox() == [rice]

    expect acknowledges(phone(bilal).ask(holding(rice, way)))
    expect phone(bilal).inbox() == [boats]
  })
}

test "a summary of over 500 notices that fails partway brings nothing, and its repeat finishes it" {
  // Each of these hits the sync of the last of the summary's 11 changes.
  (fault, reply) = each(
    ("error(Disk.sync_yielding, 11, failed(full))", refused(2)),
    ("crash(Disk.sync_yielding, 11), power_loss(crash, 1)", List<u8>()),
  )
  with_server(() => {
    rice = numbered("rice", 505)
    post_all(rice)
    summary = summary_bytes(rice[3..], 24)
    expect simulate(replay: fault, () => phone(bilal).ask(summary)) == reply

    expect stored_rows("receipts").size == 500
    inbox = phone(bilal).inbox()
    expect inbox.size == 5 and inbox[..3] == rice[..3]

    expect notices_in(phone(bilal).ask(summary)) == rice[..3]
    expect stored_rows("receipts").size == 502
  })
}
