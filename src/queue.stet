// The order in which a volunteer is sent their notices.
part of mailbox

// Whether a notice is for this volunteer, hasn't expired, and has no receipt from them.
spec fn Mailbox.is_missing(self, volunteer: Volunteer, id: NoticeId, now: Moment) -> Bool {
  @notices.row(id) is some(notice)
    and notice.addressees.has(volunteer)
    and now < notice.expires
    and not @has_receipt(volunteer, id)
}

// Whether each piece is the next of a notice that this volunteer is missing, and comes after the
// end of every missing notice that's more urgent. There are none only if nothing is missing.
pub spec fn Mailbox.should_send(
  self,
  sent: [Piece],
  volunteer: Volunteer,
  resume: Resume,
  now: Moment,
) -> Bool {
  are_theirs = every piece in sent {
    @is_missing(volunteer, piece.id, now)
      and @notices.row(piece.id) is some(notice)
      and piece.is_next_of(notice, resume)
  }

  none_is_passed_over = every id: NoticeId {
    if @is_missing(volunteer, id, now) {
      sent.size > 0 and every j in 0..sent.size {
        if @is_more_urgent(id, sent[j].id) {
          any i in 0..j { sent[i].id == id and sent[i].reaches_end() }
        }
      }
    }
  }

  are_theirs and none_is_passed_over
}

// This doesn't use `rank`, or a mistake there would change the claim along with the code.
spec fn Mailbox.is_more_urgent(self, id: NoticeId, other: NoticeId) -> Bool {
  match (@notices.row(id)?.urgency, @notices.row(other)?.urgency) {
    (some(:emergency), some(:urgent | :routine)) | (some(:urgent), some(:routine)) => true
    else => false
  }
}

// Returns the pieces to send next, which with their headers take at most `room` bytes.
pub fn Mailbox.next_pieces(
  self,
  volunteer: Volunteer,
  resume: Resume,
  room: u16,
  now: Moment,
) -> List<Piece> {
  claim pieces.total_size(result) <= room
  claim if @is_valid() and room > pieces.header_size {
    @should_send(result, volunteer, resume, now)
  }

  pieces.pack(@queue(volunteer, resume, room, now), resume, room)
}

// Returns how many of these notices a reply could need. When memory is full, a request can't hold
// them all.
fn Mailbox.count_to_fill(self, waits: [Delivery], resume: Resume, room: u16) -> u16 {
  claim result <= waits.size
  claim result == waits.size or @room_for(waits[..result], resume) > room
  claim every fewer in 0..result { @room_for(waits[..fewer], resume) <= room }

  var total = 0
  for count, wait in waits {
    invariant total == @room_for(waits[..count], resume)

    if total > room { return u16(count) }
    total += resume.room_for(@notice_of(wait))
  }

  u16(waits.size)
}

spec fn Mailbox.room_for(self, waits: [Delivery], resume: Resume) -> Int {
  waits.sum(wait => if @notices.row(wait.0) is some(notice) { resume.room_for(notice) } else { 0 })
}

spec fn Mailbox.is_missing_emergency(
  self,
  volunteer: Volunteer,
  id: NoticeId,
  now: Moment,
) -> Bool {
  @is_missing(volunteer, id, now) and @notices.row(id)?.urgency is some(:emergency)
}

// Whether each piece is the whole of an emergency that this volunteer is missing, they go by
// expiry, and none is left out unless the rest of `room` is too small for some missing emergency.
pub spec fn Mailbox.should_send_early(
  self,
  sent: [Piece],
  volunteer: Volunteer,
  room: Int,
  now: Moment,
) -> Bool {
  are_theirs = every piece in sent {
    @is_missing_emergency(volunteer, piece.id, now)
      and @notices.row(piece.id) is some(notice)
      and piece.is_all_of(notice)
  }

  are_in_order = every j in 0..sent.size {
    every i in 0..j {
      @notices.row(sent[i].id) is some(a)
        and @notices.row(sent[j].id) is some(b)
        and a.expires <= b.expires
    }
  }

  are_all_sent = every id: NoticeId {
    if @is_missing_emergency(volunteer, id, now) {
      any piece in sent { piece.id == id }
    }
  }

  is_out_of_room = any id: NoticeId {
    @is_missing_emergency(volunteer, id, now)
      and @notices.row(id) is some(notice)
      and pieces.total_size(sent) + 14 + notice.bytes.size > room
  }

  are_theirs and are_in_order and (are_all_sent or is_out_of_room)
}

// Returns the first emergencies that wait for a volunteer, as many as fit whole in `room` bytes.
pub fn Mailbox.emergency_pieces(self, volunteer: Volunteer, room: u16, now: Moment) -> List<Piece> {
  claim pieces.total_size(result) <= room
  claim if @is_valid() and room > pieces.header_size {
    @should_send_early(result, volunteer, room, now)
  }

  waits = first_in_lane(@waiting, lane_of(volunteer, :emergency), now, room / pieces.header_size)
  count = @count_to_fill(waits, pieces.from_start, room)
  pieces.pack_whole(@notices_of(waits[..count]), room)
}

// Whether `queue` is the most urgent `count` of the notices that a volunteer is missing, in order.
// It doesn't say which are left out of several that are equally urgent.
spec fn Mailbox.has_queue(
  self,
  queue: [Notice],
  volunteer: Volunteer,
  now: Moment,
  count: Int,
) -> Bool {
  are_missing = every notice in queue {
    id = notice.id()
    @notices.row(id) == notice and @is_missing(volunteer, id, now)
  }

  are_in_order = every j in 0..queue.size {
    every i in 0..j { place_of(queue[i]) <= place_of(queue[j]) }
  }

  none_is_passed_over = every id: NoticeId {
    if @is_missing(volunteer, id, now) and @notices.row(id) is some(notice) {
      queue.has(notice)
        or (queue.size == count
          and every each in queue { each.urgency.rank <= notice.urgency.rank })
    }
  }

  are_missing and are_in_order and none_is_passed_over
}

spec fn place_of(notice: Notice) -> (u8, Moment) { (notice.urgency.rank, notice.expires) }

// Returns the first notices that wait for a volunteer and haven't expired, as many as a reply could
// need. The most urgent come first, and among those, the ones that expire soonest.
fn Mailbox.queue(
  self,
  volunteer: Volunteer,
  resume: Resume,
  room: u16,
  now: Moment,
) -> List<Notice> {
  claim if @is_valid() { @has_queue(result, volunteer, now, result.size) }
  claim if @is_valid() and room > pieces.header_size and result.is_empty() {
    every id: NoticeId { not @is_missing(volunteer, id, now) }
  }

  waits = first_waits(@waiting, volunteer, now, room / pieces.header_size)
  @notices_of(waits[..@count_to_fill(waits, resume, room)])
}

fn Mailbox.notices_of(self, waits: [Delivery]) -> List<Notice> {
  waits.map(wait => @notice_of(wait))
}

fn Mailbox.notice_of(self, wait: Delivery) -> Notice {
  @notices.get(wait.0) else panic("a notice is kept while anyone waits for it")
}

fn first_waits(waits: Waits, volunteer: Volunteer, now: Moment, count: u16) -> List<Delivery> {
  claim are_first_waits(result, waits, volunteer, now, count, 3)

  var queue = List<Delivery>()
  for done, urgency in Urgency.all {
    // A lane only gets room once the more urgent ones have been taken whole.
    invariant are_first_waits(queue, waits, volunteer, now, count, done)

    queue.append(first_in_lane(waits, lane_of(volunteer, urgency), now, u16(count - queue.size)))
  }

  queue
}

// This is `has_queue` for the waits alone, and only those whose rank is under `ranks`.
spec fn are_first_waits(
  queue: [Delivery],
  waits: Waits,
  volunteer: Volunteer,
  now: Moment,
  count: Int,
  ranks: Int,
) -> Bool {
  are_live = every delivery in queue {
    delivery.1 == volunteer
      and waits.row(delivery) is some(w)
      and now < w.expires
      and w.urgency.rank < ranks
  }

  are_in_order = every j in 0..queue.size {
    every i in 0..j {
      waits.row(queue[i]) is some(a)
        and waits.row(queue[j]) is some(b)
        and (a.urgency.rank, a.expires) <= (b.urgency.rank, b.expires)
    }
  }

  none_is_passed_over = every id: NoticeId {
    if waits.row((id, volunteer)) is some(w) and now < w.expires and w.urgency.rank < ranks {
      queue.has((id, volunteer))
        or (queue.size == count and every each in queue {
          waits.row(each) is some(a) and a.urgency.rank <= w.urgency.rank
        })
    }
  }

  queue.size <= count and are_live and are_in_order and none_is_passed_over
}

fn first_in_lane(waits: Waits, lane: Lane, now: Moment, count: u16) -> List<Delivery> {
  claim result.size <= count
  claim every delivery in result { is_live_in(waits, delivery, lane, now) }
  claim every delivery: Delivery {
    if is_live_in(waits, delivery, lane, now) { result.has(delivery) or result.size == count }
  }

  claim every j in 0..result.size {
    every i in 0..j {
      waits.row(result[i]) is some(a) and waits.row(result[j]) is some(b) and a.expires <= b.expires
    }
  }

  waits.all_by(it => it.queue).under(lane).after((lane, now)).limit(count).keys()
}

spec fn is_live_in(waits: Waits, delivery: Delivery, lane: Lane, now: Moment) -> Bool {
  waits.row(delivery) is some(w) and lane_of(delivery.1, w.urgency) == lane and now < w.expires
}
