// Proves that what a volunteer can get from the mailbox doesn't depend on other people's notices or
// receipts. There's a lemma for each way in which answers.stet reads it, so add one for a new way.
part of mailbox

// Whether two mailboxes agree on all that a volunteer may know: their own waits and receipts, the
// notices that wait for them, and the postings that they wrote, with all of their receipts.
pub spec fn look_alike(a: Mailbox, b: Mailbox, viewer: Volunteer) -> Bool {
  every id: NoticeId {
    is_author = a.postings.row(id)?.author == viewer or b.postings.row(id)?.author == viewer
    a.waiting.row((id, viewer)) == b.waiting.row((id, viewer))
      and a.receipts.row((id, viewer)) == b.receipts.row((id, viewer))
      and (a.waiting.row((id, viewer)) is none or a.notices.row(id) == b.notices.row(id))
      and if is_author {
        a.postings.row(id) == b.postings.row(id) and every holder: Volunteer {
          a.receipts.row((id, holder)) == b.receipts.row((id, holder))
        }
      }
  }
}

// A proof doesn't know how an index orders ties, so this needs other people's waits to agree too.
pub proof fn pieces_reveal_nothing(
  a: Mailbox,
  b: Mailbox,
  viewer: Volunteer,
  resume: Resume,
  room: u16,
  now: Moment,
) {
  require look_alike(a, b, viewer), identical(a.waiting, b.waiting)
  claim if a.next_pieces(viewer, resume, room, now) returns sent
      and b.next_pieces(viewer, resume, room, now) returns other {
    sent == other
  }

  waits = first_waits(a.waiting, viewer, now, room / pieces.header_size)
  same_count_to_fill(a, b, waits, resume, room)
}

// This needs other people's waits to agree for the same reason.
pub proof fn emergencies_reveal_nothing(
  a: Mailbox,
  b: Mailbox,
  viewer: Volunteer,
  room: u16,
  now: Moment,
) {
  require look_alike(a, b, viewer), identical(a.waiting, b.waiting)
  claim if a.emergency_pieces(viewer, room, now) returns sent
      and b.emergency_pieces(viewer, room, now) returns other {
    sent == other
  }

  waits = first_in_lane(a.waiting, lane_of(viewer, :emergency), now, room / pieces.header_size)
  same_count_to_fill(a, b, waits, pieces.from_start, room)
}

proof fn same_count_to_fill(a: Mailbox, b: Mailbox, waits: [Delivery], resume: Resume, room: u16) {
  require every wait in waits { a.notices.row(wait.0) == b.notices.row(wait.0) }
  claim if a.count_to_fill(waits, resume, room) returns count
      and b.count_to_fill(waits, resume, room) returns other {
    count == other
  }
}

pub proof fn summaries_reveal_nothing(
  a: Mailbox,
  b: Mailbox,
  viewer: Volunteer,
  span: Span,
  now: Moment,
) {
  require look_alike(a, b, viewer)
  claim a.addressed_to(viewer, span, now) == b.addressed_to(viewer, span, now)

  same_members_sorted(
    a.waiting_ids(viewer, span, now),
    b.waiting_ids(viewer, span, now),
    (x, y) => x < y,
  )
  same_members_sorted(
    a.confirmed_ids(viewer, span, now),
    b.confirmed_ids(viewer, span, now),
    (x, y) => x < y,
  )
}

pub proof fn counts_reveal_nothing(a: Mailbox, b: Mailbox, viewer: Volunteer, span: Span) {
  require look_alike(a, b, viewer)
  claim a.count_deliveries(viewer, span) == b.count_deliveries(viewer, span)

  same_size(a.waits_in(viewer, span), b.waits_in(viewer, span))
  same_size(a.receipts_in(viewer, span), b.receipts_in(viewer, span))
}

// These two are the rows that `count_deliveries` counts.
spec fn Mailbox.waits_in(self, viewer: Volunteer, span: Span) -> SpecMap<Delivery, Waiting> {
  claim every delivery: Delivery {
    is_counted = delivery.1 == viewer and span.has(delivery.0)
    result.get(delivery) == if is_counted { @waiting.row((delivery.0, viewer)) } else { none }
  }

  (first, last) = ((span.first_id(), viewer), (span.last_id(), viewer))
  rows = @waiting.all_with_key(it => it.addressee, viewer).from(first).through(last).rows_left()
  prove every id: NoticeId { span.has(id) == (span.first_id() <= id <= span.last_id()) }
  prove every id: NoticeId {
    rows.get((id, viewer)) == if span.has(id) { @waiting.row((id, viewer)) } else { none }
  }

  prove every other: Delivery {
    if other.1 != viewer {
      @waiting.rows_with(it => it.addressee, viewer).get(other) is none
    }
  }

  prove every other: Delivery {
    if other.1 != viewer { rows.get(other) is none }
  }

  rows
}

spec fn Mailbox.receipts_in(self, viewer: Volunteer, span: Span) -> SpecMap<Delivery, Receipt> {
  claim every delivery: Delivery {
    is_counted = delivery.1 == viewer and span.has(delivery.0)
    result.get(delivery) == if is_counted { @receipts.row((delivery.0, viewer)) } else { none }
  }

  (first, last) = ((span.first_id(), viewer), (span.last_id(), viewer))
  rows = @receipts.all_with_key(it => it.addressee, viewer).from(first).through(last).rows_left()
  prove every id: NoticeId { span.has(id) == (span.first_id() <= id <= span.last_id()) }
  prove every id: NoticeId {
    rows.get((id, viewer)) == if span.has(id) { @receipts.row((id, viewer)) } else { none }
  }

  prove every other: Delivery {
    if other.1 != viewer {
      @receipts.rows_with(it => it.addressee, viewer).get(other) is none
    }
  }

  prove every other: Delivery {
    if other.1 != viewer { rows.get(other) is none }
  }

  rows
}

proof fn same_size<V: Equal>(a: SpecMap<Delivery, V>, b: SpecMap<Delivery, V>) {
  require every delivery: Delivery { a.get(delivery) == b.get(delivery) }
  claim a.size() == b.size()
  decreases a.size()

  if a.keys().first() is some(delivery) { same_size(a.without(delivery), b.without(delivery)) }
}

pub proof fn lists_reveal_nothing(
  a: Mailbox,
  b: Mailbox,
  viewer: Volunteer,
  id: NoticeId,
  now: Moment,
) {
  require look_alike(a, b, viewer)
  claim a.awaits(viewer, id, now) == b.awaits(viewer, id, now)
}

pub proof fn reports_reveal_nothing(
  a: Mailbox,
  b: Mailbox,
  viewer: Volunteer,
  id: NoticeId,
  first: Volunteer,
  count: Size,
  now: Moment,
) {
  require look_alike(a, b, viewer)
  claim if a.report(viewer, id, first, count, now) returns report
      and b.report(viewer, id, first, count, now) returns other {
    report == other
  }

  claim if a.report(viewer, id, first, count, now) fails reason {
    b.report(viewer, id, first, count, now) fails reason
  }

  if a.postings.row(id)?.author == viewer {
    same_members_sorted(a.receipts_for(id), b.receipts_for(id), (x, y) => x.0 < y.0)
  }
}

// An offer is answered from the postings alone, which hold no text and no receipts.
pub proof fn offers_reveal_nothing(a: Mailbox, b: Mailbox, offered: Offered, roster: Roster) {
  require a.postings.row(offered.id) == b.postings.row(offered.id)
  claim a.wants(offered, roster) == b.wants(offered, roster)
}

// A post or a carry is refused or not by the room in memory and the postings alone, which hold no
// text and no receipts.
pub fn posts_reveal_nothing(
  edit a: Mailbox,
  edit b: Mailbox,
  notice: Notice,
  now: Moment,
  has_room: Bool,
) -> Bool fails nothing {
  claim if identical(old a.postings, old b.postings) { result }

  a.has_posted(notice) == b.has_posted(notice)
    and refusal_of_post(edit a, notice, now, has_room)
      == refusal_of_post(edit b, notice, now, has_room)
}

fn refusal_of_post(edit mailbox: Mailbox, notice: Notice, now: Moment, has_room: Bool) -> Refusal? {
  mailbox.post(notice, now, has_room) catch reason { return reason }
  none
}
