// What the server stores, and the only code that changes it.
part privacy, queue

import server/saved_state
import server/store
import ./notice { Notice, NoticeId, Urgency, Volunteer }
import ./pieces { Piece, Resume }
import ./refusal { Refusal }
import ./roster { Roster }
import ./seals { Offered }
import ./summary { Span }

const max_lifetime = 24h * 366
const max_postings_per_author = 10_000

// An author who was out of coverage when a notice expired can still learn who got it.
const receipts_outlast_expiry = 24h * 7

// A notice and one of its addressees.
type Delivery = (NoticeId, Volunteer)

// A delivery that hasn't been confirmed. It has what decides its place in the addressee's queue.
data Waiting { urgency: Urgency, expires: Moment }

// One volunteer's waits of one urgency. It's a single number, since a proof can't follow a walk of
// an index whose keys have three parts.
type Lane = u32

fn lane_of(volunteer: Volunteer, urgency: Urgency) -> Lane { u32(volunteer) * 256 + urgency.rank }

data WaitingIndexes { addressee: store.Index<Volunteer>, queue: store.Index<(Lane, Moment)> }

WaitingIndexes is store.Indexes<Delivery, Waiting> {
  fn add_keys(edit self, delivery: Delivery, waiting: Waiting) {
    @addressee.add(delivery.1)
    @queue.add((lane_of(delivery.1, waiting.urgency), waiting.expires))
  }
}

type Waits = store.Table<Delivery, Waiting, store.InMemory, WaitingIndexes>

data Receipt { confirmed: Moment, expires: Moment }
data ReceiptIndexes { addressee: store.Index<Volunteer> }

ReceiptIndexes is store.Indexes<Delivery, Receipt> {
  fn add_keys(edit self, delivery: Delivery, _receipt: Receipt) { @addressee.add(delivery.1) }
}

// This outlasts its notice, so that a late copy of the post doesn't deliver the notice again.
data Posting { author: Volunteer, expires: Moment, addressee_count: u8, digest: [u8; 32] }
data PostingIndexes { author: store.Index<Volunteer>, kept_until: store.Index<Moment> }

fn Posting.kept_until(self) -> Moment { @expires + receipts_outlast_expiry }

PostingIndexes is store.Indexes<NoticeId, Posting> {
  fn add_keys(edit self, _id: NoticeId, posting: Posting) {
    @author.add(posting.author)
    @kept_until.add(posting.kept_until())
  }
}

data NoticeIndexes { expires: store.Index<Moment> }

NoticeIndexes is store.Indexes<NoticeId, Notice> {
  fn add_keys(edit self, _id: NoticeId, notice: Notice) { @expires.add(notice.expires) }
}

pub type Mailbox {
  postings: store.Table<NoticeId, Posting, store.InMemory, PostingIndexes> = store.Table(),
  notices: store.Table<NoticeId, Notice, store.InMemory, NoticeIndexes> = store.Table(),
  waiting: Waits = store.Table(),
  receipts: store.Table<Delivery, Receipt, store.InMemory, ReceiptIndexes> = store.Table(),
}

pub Mailbox is store.Tables

pub const database = saved_state.Database<Mailbox>.new()

pub Mailbox is saved_state.Stored {
  // This runs after every change, and nothing is saved if a rule is broken.
  fn rules(before: Mailbox, after: Mailbox, edit tx: saved_state.Tx) {
    now = tx.now
    notices_remain = after.notices.all_changes(before.notices, (id, was, becomes) => {
      notice = was else return true
      becomes is none
        and (notice.expires <= now or notice.addressees.all(each => after.receipts.has((id, each))))
    })

    tx.guard_rule(
      "a notice remains until all its addressees confirm it or it expires",
      notices_remain,
    )

    waits_remain = after.waiting.all_changes(before.waiting, (delivery, was, becomes) => {
      waiting = was else return true
      becomes is none and (waiting.expires <= now or after.receipts.has(delivery))
    })

    tx.guard_rule("a notice stays in a queue until it's confirmed or expires", waits_remain)

    receipts_remain = after.receipts.all_changes(before.receipts, (delivery, was, becomes) => {
      was is none or (becomes is none and not after.postings.has(delivery.0))
    })

    kept_receipts_remain =
      tx.keeps_rule("a receipt remains as long as its posting", receipts_remain)
    proved require kept_receipts_remain

    receipts_end_waits = after.receipts.all_changes(before.receipts, (delivery, _, becomes) => {
      receipt = becomes else return true
      waiting = before.waiting.get(delivery) else return false
      now < waiting.expires
        and receipt == Receipt { confirmed: now, expires: waiting.expires }
        and not after.waiting.has(delivery)
    })

    kept_receipts_end_waits = tx.keeps_rule(
      "a new receipt takes the place of a wait that hadn't expired",
      receipts_end_waits,
    )
    proved require kept_receipts_end_waits

    postings_remain = after.postings.all_old_rows(before.postings, each => each.kept_until() <= now)
    kept_postings_remain =
      tx.keeps_rule("a posting remains for a week after its notice expires", postings_remain)
    proved require kept_postings_remain

    if not tx.skips_proof {
      proved require if before.is_valid() { after.is_valid() }
      proved require if before.is_valid() { notices_remain and waits_remain }
    }
  }
}

pub spec fn Mailbox.is_waiting(self, volunteer: Volunteer, id: NoticeId, now: Moment) -> Bool {
  @waiting.row((id, volunteer)) is some(waiting) and now < waiting.expires
}

// This is true even of a notice that has expired, until it's removed.
pub spec fn Mailbox.is_queued(self, volunteer: Volunteer, id: NoticeId) -> Bool {
  @waiting.row((id, volunteer)) is not none
}

pub spec fn Mailbox.has_receipt(self, volunteer: Volunteer, id: NoticeId) -> Bool {
  @receipts.row((id, volunteer)) is not none
}

pub spec fn Mailbox.has_only_receipts_of(self, before: Mailbox) -> Bool {
  every delivery: Delivery {
    if before.receipts.row(delivery) is none { @receipts.row(delivery) is none }
  }
}

// The tables agree: whatever is waited for is there to send, and each addressee of a notice either
// waits for it or has confirmed it.
pub spec fn Mailbox.is_valid(self) -> Bool {
  waits_have_notices = every id: NoticeId {
    every addressee: Volunteer {
      if @waiting.row((id, addressee)) is some(waiting) {
        @notices.row(id) is some(notice)
          and notice.expires == waiting.expires
          and notice.urgency == waiting.urgency
          and notice.addressees.has(addressee)
          and not @has_receipt(addressee, id)
      }
    }
  }

  addressees_are_tracked = every id: NoticeId {
    if @notices.row(id) is some(notice) {
      @postings.row(id) is some(posting)
        and posting.expires == notice.expires
        and notice.id() == id
        and every addressee in notice.addressees {
          @waiting.row((id, addressee)) is not none or @receipts.row((id, addressee)) is not none
        }
    }
  }

  receipts_have_postings = every delivery: Delivery {
    if @receipts.row(delivery) is not none { @postings.row(delivery.0) is not none }
  }

  waits_have_notices and addressees_are_tracked and receipts_have_postings
}

pub proof fn new_mailbox_is_valid() { claim Mailbox {}.is_valid() }

// A phone can retry, since posting a notice again normally changes nothing. But if a fast clock has
// removed it too soon, it's put back for those who haven't confirmed it.
pub fn Mailbox.post(edit self, notice: Notice, now: Moment, has_room: Bool = true) fails Refusal {
  claim if succeeds and not (old @postings).has(notice.id()) {
    @notices.row(notice.id()) == notice
      and every addressee in notice.addressees { @awaits(addressee, notice.id(), now) }
  }

  // Even a repeated post only succeeds if every addressee has the notice or can still get it. For a
  // notice that's already here, `is_valid` says so.
  claim if succeeds and now < notice.expires and not (old @notices).has(notice.id()) {
    every addressee in notice.addressees {
      @is_waiting(addressee, notice.id(), now) or @has_receipt(addressee, notice.id())
    }
  }

  // No notice but this very one is stored.
  claim every other: NoticeId {
    @notices.row(other) == (old @notices).row(other) or @notices.row(other) == notice
  }

  // A new notice is accepted if its expiry, its author's quota and the room in memory allow.
  claim if not (old @postings).has(notice.id()) {
    succeeds
      == (now < notice.expires <= now + 24h * 366
        and (old @postings).count_by(it => it.author, notice.author) < 10_000
        and has_room)
  }

  id = notice.id()
  posting = Posting {
    author: notice.author,
    expires: notice.expires,
    addressee_count: u8(notice.addressees.size),
    digest: notice.digest,
  }

  if @postings.get(id) is some(earlier) {
    if earlier != posting { fail :id_taken }
    if notice.expires <= now or @notices.has(id) { return }
    unconfirmed = notice.addressees.filter(each => not @receipts.has((id, each)))
    if not unconfirmed.is_empty() { @enqueue(notice, unconfirmed) }
    return
  }

  if not (now < notice.expires <= now + max_lifetime) { fail :bad_expiry }
  if @postings.count_by(it => it.author, notice.author) >= max_postings_per_author {
    fail :over_quota
  }

  if not has_room { fail :try_later }  // This is last, since waiting wouldn't mend the others.

  @postings.insert(id, posting)
  @enqueue(notice, notice.addressees)
}

fn Mailbox.enqueue(edit self, notice: Notice, addressees: [Volunteer]) {
  claim every delivery: Delivery {
    @waiting.row(delivery)
      == if delivery.0 == notice.id() and addressees.has(delivery.1) {
        Waiting { urgency: notice.urgency, expires: notice.expires }
      } else {
        (old @waiting).row(delivery)
      }
  }

  claim @notices.row(notice.id()) == notice and @notices.differs_only_at(old @notices, notice.id())
  claim identical(@postings, old @postings) and identical(@receipts, old @receipts)

  id = notice.id()
  @notices.insert(id, notice)
  for addressee in addressees {
    @waiting.put((id, addressee), Waiting { urgency: notice.urgency, expires: notice.expires })
  }
}

pub fn Mailbox.has_posted(self, notice: Notice) -> Bool {
  @postings.get(notice.id())?.digest == notice.digest
}

// A notice whose seal is wrong is wanted like an unknown one, so a guess doesn't show that it's
// here.
pub fn Mailbox.wants(self, offered: Offered, roster: Roster) -> Bool {
  claim result
    != (@postings.row(offered.id) is some(kept)
      and seals.is_made_by(offered.seal, roster, kept.author, kept.digest))

  posting = @postings.get(offered.id) else return true
  not seals.is_right(offered.seal, roster, posting.author, posting.digest)
}

pub fn Mailbox.awaits(self, volunteer: Volunteer, id: NoticeId, now: Moment) -> Bool {
  claim result == @is_waiting(volunteer, id, now)

  @waiting.get((id, volunteer)) is some(waiting) and now < waiting.expires
}

// Records that a volunteer holds a notice, if it was waiting for them. The last addressee to
// confirm a notice removes it.
pub fn Mailbox.confirm(edit self, volunteer: Volunteer, id: NoticeId, now: Moment) {
  claim @receipts.differs_only_at(old @receipts, (id, volunteer))
  claim @waiting.differs_only_at(old @waiting, (id, volunteer))
  claim if (old self).awaits(volunteer, id, now) { @receipts.has((id, volunteer)) }

  waiting = @waiting.get((id, volunteer)) else return
  if waiting.expires <= now { return }
  @waiting.remove((id, volunteer))
  @receipts.insert((id, volunteer), Receipt { confirmed: now, expires: waiting.expires })
  if @waiting.count_under(id) == 0 { @notices.remove(id) }
}

// Removes those of these notices that have expired but are still in a volunteer's queue.
pub fn Mailbox.remove_expired(edit self, volunteer: Volunteer, ids: [NoticeId], now: Moment) {
  claim every id in ids {
    @is_queued(volunteer, id) == (old self).is_waiting(volunteer, id, now)
  }

  claim if (old self).is_valid() { @is_valid() and @keeps_unexpired(old self, now) }
  claim identical(@postings, old @postings) and identical(@receipts, old @receipts)

  for id in ids {
    invariant if (old self).is_valid() { @is_valid() and @keeps_unexpired(old self, now) }
    invariant every delivery: Delivery {
      @waiting.row(delivery) is none or @waiting.row(delivery) == (old @waiting).row(delivery)
    }

    invariant every each: NoticeId {
      @is_waiting(volunteer, each, now) == (old self).is_waiting(volunteer, each, now)
    }

    waiting = @waiting.get((id, volunteer)) else continue
    if waiting.expires <= now { @remove_notice(id) }
  }
}

// Removes up to `count` notices that have expired, and up to that many postings that are no longer
// kept. Returns how many of the two it removed.
pub fn Mailbox.sweep(edit self, now: Moment, count: Size) -> Size {
  claim if (old self).is_valid() { @is_valid() and @keeps_unexpired(old self, now) }

  expired = @notices.all_by(it => it.expires).through(now).limit(count).keys()
  for id in expired {
    invariant if (old self).is_valid() { @is_valid() and @keeps_unexpired(old self, now) }

    @remove_notice(id)
  }

  forgotten = @postings.all_by(it => it.kept_until).through(now).limit(count).keys()
  for id in forgotten {
    invariant if (old self).is_valid() { @is_valid() and @keeps_unexpired(old self, now) }

    @remove_notice(id)  // It has normally gone already, but must never outlast its posting.
    _ = @receipts.remove_range(:under(id))
    @postings.remove(id)
  }

  expired.size + forgotten.size
}

fn Mailbox.remove_notice(edit self, id: NoticeId) {
  claim every delivery: Delivery {
    @waiting.row(delivery) == if delivery.0 == id { none } else { (old @waiting).row(delivery) }
  }

  claim @notices.row(id) is none and @notices.differs_only_at(old @notices, id)
  claim identical(@postings, old @postings) and identical(@receipts, old @receipts)

  _ = @waiting.remove_range(:under(id))
  @notices.remove(id)
}

// Whether notices and waits have only been removed since `before`, and only expired ones.
spec fn Mailbox.keeps_unexpired(self, before: Mailbox, now: Moment) -> Bool {
  notices_kept = every id: NoticeId {
    was = before.notices.row(id)
    @notices.row(id) == was or (@notices.row(id) is none and was is some(n) and n.expires <= now)
  }

  waits_kept = every delivery: Delivery {
    was = before.waiting.row(delivery)
    @waiting.row(delivery) == was
      or (@waiting.row(delivery) is none and was is some(w) and w.expires <= now)
  }

  notices_kept and waits_kept
}

// Returns the ids in a span that an up-to-date phone would hold. Those are of the notices for its
// volunteer that haven't expired, whether or not they've been confirmed.
pub fn Mailbox.addressed_to(self, volunteer: Volunteer, span: Span, now: Moment) -> List<NoticeId> {
  @waiting_ids(volunteer, span, now) + @confirmed_ids(volunteer, span, now)
}

// Returns how many rows `addressed_to` would visit, expired or not, without visiting them.
pub fn Mailbox.count_deliveries(self, volunteer: Volunteer, span: Span) -> Int {
  first = (span.first_id(), volunteer)
  last = (span.last_id(), volunteer)
  @waiting.all_with_key(it => it.addressee, volunteer).from(first).through(last).count()
    + @receipts.all_with_key(it => it.addressee, volunteer).from(first).through(last).count()
}

fn Mailbox.waiting_ids(self, volunteer: Volunteer, span: Span, now: Moment) -> List<NoticeId> {
  claim every id: NoticeId {
    result.has(id) == (span.has(id) and @is_waiting(volunteer, id, now))
  }

  claim result.strictly_sorted((a, b) => a < b)

  first = (span.first_id(), volunteer)
  last = (span.last_id(), volunteer)
  var ids = List<NoticeId>()
  for row in @waiting.all_with_key(it => it.addressee, volunteer).from(first).through(last) {
    invariant ids.strictly_sorted((a, b) => a < b)
    invariant every id: NoticeId {
      is_done = _rest.rows_left().get((id, volunteer)) is none
      ids.has(id) == (is_done and span.has(id) and @is_waiting(volunteer, id, now))
    }

    invariant every later: NoticeId {
      _rest.rows_left().get((later, volunteer)) is none or every id in ids { id < later }
    }

    if now < row.value().expires { ids.push(row.key().0) }
  }

  ids
}

spec fn Mailbox.has_live_receipt(self, volunteer: Volunteer, id: NoticeId, now: Moment) -> Bool {
  @receipts.row((id, volunteer)) is some(receipt) and now < receipt.expires
}

fn Mailbox.confirmed_ids(self, volunteer: Volunteer, span: Span, now: Moment) -> List<NoticeId> {
  claim every id: NoticeId {
    result.has(id) == (span.has(id) and @has_live_receipt(volunteer, id, now))
  }

  claim result.strictly_sorted((a, b) => a < b)

  first = (span.first_id(), volunteer)
  last = (span.last_id(), volunteer)
  var ids = List<NoticeId>()
  for row in @receipts.all_with_key(it => it.addressee, volunteer).from(first).through(last) {
    invariant ids.strictly_sorted((a, b) => a < b)
    invariant every id: NoticeId {
      is_done = _rest.rows_left().get((id, volunteer)) is none
      ids.has(id) == (is_done and span.has(id) and @has_live_receipt(volunteer, id, now))
    }

    invariant every later: NoticeId {
      _rest.rows_left().get((later, volunteer)) is none or every id in ids { id < later }
    }

    if now < row.value().expires { ids.push(row.key().0) }
  }

  ids
}

// One page of a notice's receipts, in the order of the volunteers' numbers.
pub data Report { unconfirmed: u8, has_more: Bool, receipts: List<(Volunteer, Moment)> }

// Tells a notice's author who has confirmed it, in a page of at most `count` receipts that starts
// at the volunteer `first`. Anyone else is told that there's no such notice.
pub fn Mailbox.report(
  self,
  caller: Volunteer,
  id: NoticeId,
  first: Volunteer,
  count: Size,
  now: Moment,
) -> Report fails Refusal {
  claim if succeeds { result.receipts.size <= count }
  claim succeeds
    == (@postings.row(id) is some(kept) and kept.author == caller and now < kept.expires + 24h * 7)
  claim if fails { fails :unknown_notice }
  claim if succeeds {
    every (volunteer, time) in result.receipts { @receipts.row((id, volunteer))?.confirmed == time }
  }

  claim if succeeds and not result.has_more {
    every volunteer: Volunteer {
      if volunteer >= first and @receipts.row((id, volunteer)) is some(receipt) {
        result.receipts.has((volunteer, receipt.confirmed))
      }
    }
  }

  posting = @postings.get(id) else fail :unknown_notice
  if posting.author != caller or posting.kept_until() <= now { fail :unknown_notice }
  receipts = @receipts_for(id)
  rest = receipts.filter(((delivery, _)) => delivery.1 >= first)
  Report {
    unconfirmed: u8(posting.addressee_count - receipts.size),
    has_more: rest.size > count,
    receipts: rest.first_items(count).map(((delivery, receipt)) => (delivery.1, receipt.confirmed)),
  }
}

fn Mailbox.receipts_for(self, id: NoticeId) -> List<(Delivery, Receipt)> {
  claim every (delivery, receipt) in result {
    delivery.0 == id and @receipts.row(delivery) == receipt
  }

  claim every volunteer: Volunteer {
    if @receipts.row((id, volunteer)) is some(receipt) { result.has(((id, volunteer), receipt)) }
  }

  claim result.strictly_sorted((a, b) => a.0 < b.0)

  @receipts.all().under(id).to_list()
}
