// What the server stores, and the only code that changes it.
import server/saved_state
import server/store
import ./notice { Notice, NoticeId, Urgency, Volunteer }
import ./refusal { Refusal }

// A notice and one of its addressees.
type Delivery = (NoticeId, Volunteer)

// A delivery that hasn't been confirmed. It has what decides its place in the addressee's queue.
data Waiting { urgency: Urgency, expires: Moment }
data WaitingIndexes { queue: store.Index<(Volunteer, u8, Moment)> }

WaitingIndexes is store.Indexes<Delivery, Waiting> {
  fn add_keys(edit self, delivery: Delivery, waiting: Waiting) {
    @queue.add((delivery.1, waiting.urgency.rank, waiting.expires))
  }
}

data Receipt { confirmed: Moment }

// This outlasts its notice, so that a late copy of the post doesn't deliver the notice again.
data Posting { digest: [u8; 32] }

pub type Mailbox {
  postings: store.Table<NoticeId, Posting> = store.Table(),
  notices: store.Table<NoticeId, Notice> = store.Table(),
  waiting: store.Table<Delivery, Waiting, store.InMemory, WaitingIndexes> = store.Table(),
  receipts: store.Table<Delivery, Receipt> = store.Table(),
}

pub Mailbox is store.Tables

pub const database = saved_state.Database<Mailbox>.new()

pub Mailbox is saved_state.Stored {
  // This runs after every change, and nothing is saved if a rule is broken.
  fn rules(before: Mailbox, after: Mailbox, edit tx: saved_state.Tx) {
    notices_remain = after.notices.all_changes(before.notices, (id, was, becomes) => {
      notice = was else return true
      becomes is none and notice.addressees.all(each => after.receipts.has((id, each)))
    })

    tx.guard_rule("a notice remains until all its addressees confirm it", notices_remain)

    waits_remain = after.waiting.all_changes(
      before.waiting,
      (delivery, was, _) => was is none or after.receipts.has(delivery),
    )
    tx.guard_rule("a notice stays in a queue until it's confirmed", waits_remain)

    receipts_remain = after.receipts.all_old_rows(before.receipts, _ => false)
    tx.guard_rule("a receipt is never changed", receipts_remain)
  }
}

// Posting a notice again changes nothing, so a phone can retry.
pub fn Mailbox.post(edit self, notice: Notice) fails Refusal {
  id = notice.id()
  if @postings.get(id) is some(earlier) {
    if earlier.digest != notice.digest { fail :id_taken }
    return
  }

  @postings.insert(id, Posting { digest: notice.digest })
  @notices.insert(id, notice)
  for addressee in notice.addressees {
    @waiting.put((id, addressee), Waiting { urgency: notice.urgency, expires: notice.expires })
  }
}

pub fn Mailbox.awaits(self, volunteer: Volunteer, id: NoticeId, now: Moment) -> Bool {
  @waiting.get((id, volunteer)) is some(waiting) and now < waiting.expires
}

// Records that a volunteer holds a notice, if it was waiting for them. The last addressee to
// confirm a notice removes it.
pub fn Mailbox.confirm(edit self, volunteer: Volunteer, id: NoticeId, now: Moment) {
  if not @awaits(volunteer, id, now) { return }
  @waiting.remove((id, volunteer))
  @receipts.insert((id, volunteer), Receipt { confirmed: now })
  if @waiting.count_under(id) == 0 { @notices.remove(id) }
}

// Returns the first `count` notices that wait for a volunteer and haven't expired. The most urgent
// come first, and among those, the ones that expire soonest.
pub fn Mailbox.queue(self, volunteer: Volunteer, now: Moment, count: Size) -> List<Notice> {
  var queue = List<Notice>()
  for urgency in Urgency.all {
    lane = (volunteer, urgency.rank)
    unexpired = @waiting.all_by(it => it.queue).under(lane).after((volunteer, urgency.rank, now))
    for (id, _) in unexpired.limit(count - queue.size).keys() {
      queue.push(@notices.get(id) else panic("a notice is kept while anyone waits for it"))
    }
  }

  queue
}
