// What the server stores, and the only code that changes it.
import server/saved_state
import server/store
import ./notice { Notice, NoticeId, Urgency, Volunteer }
import ./refusal { Refusal }

// A notice and one of its addressees.
type Delivery = (NoticeId, Volunteer)

// A delivery that hasn't been confirmed. It has what decides its place in the addressee's queue.
data Waiting { urgency: Urgency, expires: Moment }
data WaitingIndexes { queue: store.Index<(Volunteer, u8, Moment)> }

WaitingIndexes is store.Indexes<Delivery, Waiting> {
  fn add_keys(edit self, delivery: Delivery, waiting: Waiting) {
    @queue.add((delivery.1, waiting.urgency.rank, waiting.expires))
  }
}

pub type Mailbox {
  notices: store.Table<NoticeId, Notice> = store.Table(),
  waiting: store.Table<Delivery, Waiting, store.InMemory, WaitingIndexes> = store.Table(),
}

pub Mailbox is store.Tables

pub const database = saved_state.Database<Mailbox>.new()

pub Mailbox is saved_state.Stored {
  fn rules(_before: Mailbox, _after: Mailbox, edit _tx: saved_state.Tx) {}
}

// Posting a notice again changes nothing, so a phone can retry.
pub fn Mailbox.post(edit self, notice: Notice) fails Refusal {
  id = notice.id()
  if @notices.get(id) is some(earlier) {
    if earlier.digest != notice.digest { fail :id_taken }
    return
  }

  @notices.insert(id, notice)
  for addressee in notice.addressees {
    @waiting.put((id, addressee), Waiting { urgency: notice.urgency, expires: notice.expires })
  }
}

// Returns the first `count` notices that wait for a volunteer and haven't expired. The most urgent
// come first, and among those, the ones that expire soonest.
pub fn Mailbox.queue(self, volunteer: Volunteer, now: Moment, count: Size) -> List<Notice> {
  var queue = List<Notice>()
  for urgency in Urgency.all {
    lane = (volunteer, urgency.rank)
    unexpired = @waiting.all_by(it => it.queue).under(lane).after((volunteer, urgency.rank, now))
    for (id, _) in unexpired.limit(count - queue.size).keys() {
      queue.push(@notices.get(id) else panic("a notice is kept while anyone waits for it"))
    }
  }

  queue
}
