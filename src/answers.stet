// Performs each request. A reply is only made once the request's change is on disk.
import error
import sha256
import server/rate
import server/saved_state
import ./changes
import ./copies { Arrival }
import ./mailbox { database, Mailbox }
import ./memory
import ./notice { Notice, NoticeId, Volunteer }
import ./pieces { Piece, Resume }
import ./refusal { Refusal }
import ./roster { Roster }
import ./seals { Seal }
import ./summary { Retry, Summary }
import ./wire { Reply, Room }

// However short a summary is, decoding it takes about 0.5 us for each notice that it covers.
const max_covered_at_once = 1_000_000
const covered_per_volunteer = rate.Rate { name: "covered", n: 100_000, burst: max_covered_at_once }

// Whether a request lists this id, or is a summary that has been decoded to a set which has it.
pub spec fn says_held(request: [u8], id: NoticeId) -> Bool {
  any ids: List<NoticeId> { wire.lists(request, ids) and ids.has(id) }
    or any Summary.decode(_, _) returned some(ids) { wire.summarizes(request, ids) and ids.has(id) }
}

// Whether a confirmation has been saved, or the saved mailbox showed that none was needed.
spec fn is_settled(caller: Volunteer, id: NoticeId) -> Bool {
  any changes.save_confirmations(volunteer, ids) returned _ { volunteer == caller and ids.has(id) }
    or any saved_state.Database<Mailbox>.state(_) returned saved {
      any Clock.now() returned now { not saved.is_waiting(caller, id, now) }
    }
}

// Whether every id in a request's list, or in the set that its summary stands for, is settled.
pub spec fn has_settled_all(caller: Volunteer, request: [u8]) -> Bool {
  any held: List<NoticeId> {
    (wire.lists(request, held)
        or (Summary.decode returned some(held) and wire.summarizes(request, held)))
      and every id in held { is_settled(caller, id) }
  }
}

// Whether these are the pieces that the saved mailbox should send, as it stood when it was read.
spec fn are_next_pieces(sent: [Piece], caller: Volunteer, resume: Resume) -> Bool {
  last saved_state.Database<Mailbox>.state returned saved
    and any Clock.now() returned now {
      if saved.is_valid() { saved.should_send(sent, caller, resume, now) }
    }
}

// The same for the emergencies in a reply that has `spare` bytes of room left after them.
spec fn are_early_pieces(sent: [Piece], caller: Volunteer, spare: Int) -> Bool {
  last saved_state.Database<Mailbox>.state returned saved
    and any Clock.now() returned now {
      if saved.is_valid() {
        saved.should_send_early(sent, caller, pieces.total_size(sent) + spare, now)
      }
    }
}

// Whether a request is a notice's `post` by its author, or its `carry` with its author's seal.
pub spec fn is_from_author(
  notice: Notice,
  roster: Roster,
  caller: Volunteer,
  request: [u8],
) -> Bool {
  is_own_post = request.size >= 1
    and request[0] == 1
    and request[1..] == notice.bytes
    and notice.author == caller
  is_sealed = request.size >= 17
    and request[0] == 6
    and request[17..] == notice.bytes
    and seals.is_made_by(request[1..17], roster, notice.author, sha256.sha256_of(notice.bytes))
  notice.bytes.be16(0) == notice.author and (is_own_post or is_sealed)
}

pub fn answer(
  roster: Roster,
  caller: Volunteer,
  request: [u8],
  room: Room,
  arrival: Arrival,
) -> Reply {
  claim result.size() <= room
  claim before changes.save_confirmations(volunteer, ids) {
    volunteer == caller and every id in ids { says_held(request, id) }
  }

  claim if request.first() is some(6 | 7) { changes.save_confirmations never called }
  claim if result is :noted | :notices(_) { has_settled_all(caller, request) }
  claim if result is :notices(sent) { are_next_pieces(sent, caller, wire.resume_in(request)) }

  // A failed summary brings emergencies just if it's a first attempt, and they keep waiting.
  claim if result is :retry(_, sent) {
    if request.get(1) == 1 {
      are_early_pieces(sent, caller, room - result.size())
    } else {
      sent.is_empty()
    }
  }

  claim if result is :retry(_, _) { saved_state.Database.change never called }

  // The mailbox is only read as the caller.
  claim before Mailbox.report(_, viewer, _, _, _, _) { viewer == caller }
  claim before Mailbox.addressed_to(_, viewer, _, _) { viewer == caller }
  claim before Mailbox.count_deliveries(_, viewer, _) { viewer == caller }
  claim before Mailbox.awaits(_, viewer, _, _) { viewer == caller }
  claim before Mailbox.next_pieces(_, viewer, _, _, _) { viewer == caller }
  claim before Mailbox.emergency_pieces(_, viewer, _, _) { viewer == caller }

  // A notice is only looked up or posted on its author's word.
  claim before Mailbox.has_posted(_, notice) { is_from_author(notice, roster, caller, request) }
  claim before Mailbox.post(_, notice, _, _) { is_from_author(notice, roster, caller, request) }

  perform(roster, caller, request, room, arrival) catch e {
    match e {
      Refusal(reason) => :refused(reason)
      error.Error(failure) => {
        Log.line("can't save a change: {failure}")
        :refused(:try_later)
      }
    }
  }
}

fn perform(
  roster: Roster,
  caller: Volunteer,
  request: [u8],
  room: Room,
  arrival: Arrival,
) -> Reply {
  // Whatever the request, a notice is only confirmed for the caller, who said that it's held.
  claim before confirm(volunteer, ids) {
    volunteer == caller and any wire.parse(bytes) returned some(parsed) {
      bytes == request and match parsed {
        :fetch(_, held) | :list(held) => ids == held
        :summary(summary) => Summary.decode(summary, _) returned some(ids)
        :post(_) | :receipts(_, _) | :carry(_, _) | :offer(_) => false
      }
    }
  }

  claim never uses Mailbox.confirm except [confirm]

  match wire.parse(request) else fail Refusal.malformed {
    :post(notice) => {
      if notice.author != caller { fail Refusal.not_author }
      post(roster, notice)
    }
    :carry(seal, notice) => carry(roster, caller, seal, notice)
    :offer(offer) => {
      mailbox = database.state()
      :wanted(offer.map(offered => mailbox.wants(offered, roster)))
    }
    :fetch(resume, held) => {
      confirm(caller, held)
      next_notices(caller, resume, room)
    }
    :list(held) => {
      confirm(caller, held)
      :noted
    }
    :receipts(id, first) => {
      count = (room - wire.report_header_size) / wire.receipt_size
      :report(database.state().report(caller, id, first, count, Clock.now()))
    }
    :summary(summary) => reconcile(caller, summary, room, arrival)
  }
}

fn post(roster: Roster, notice: Notice) -> Reply {
  claim if succeeds { saved_state.Database.change returned _ }

  // The roster may have changed since a post whose reply was lost.
  if not notice.addressees.all(each => roster.has(each))
      and not database.state().has_posted(notice) {
    fail Refusal.unknown_addressee
  }

  has_room = memory.has_room_for_post(copies.Requests.size())
  changes.save((mailbox, tx) => mailbox.post(notice, tx.now, has_room))
  :posted(notice.id())
}

fn carry(roster: Roster, caller: Volunteer, seal: Seal, notice: Notice) -> Reply {
  if not seals.is_right(seal, roster, notice.author, notice.digest) { fail Refusal.bad_seal }
  post(roster, notice) catch error.Error(failure) {
    if caller == notice.author or not database.state().has_posted(notice) { fail failure }

    // A notice on record only needs saving again if it's unconfirmed, which a refusal would show.
    Log.line("can't save a notice again: {failure}")
    :posted(notice.id())
  }
}

fn reconcile(caller: Volunteer, summary: Summary, room: Room, arrival: Arrival) -> Reply {
  // A summary that fails to decode never acknowledges anything, and changes nothing else either.
  claim before confirm(volunteer, ids) {
    volunteer == caller
      and any Summary.decode(given, _) returned some(decoded) {
        given == summary and decoded == ids
      }
  }

  claim never uses saved_state.Database.change except [confirm]

  // Repeated failures fall back to lists.
  claim if succeeds and result is :retry(:larger(_, cells), _) {
    summary.attempt < 3 and cells >= 2 * summary.sketch.cells.size
  }

  // Lists take little memory, however many notices the phone holds.
  covered = database.state().count_deliveries(caller, summary.span)
  if not memory.can_decode_summary(covered) { return ask_again(caller, summary, :lists, room) }

  charge_for_summary(caller, covered, arrival)
  addressed = database.state().addressed_to(caller, summary.span, Clock.now())
  held = summary.decode(addressed)
    else return ask_again(caller, summary, summary.retry(addressed.size), room)

  // This is what the phone holds, so it's right even if the mailbox has changed since it was read.
  confirm(caller, held)

  // After just one span, the queue may still have notices that the phone holds.
  if summary.span.is_everything() { next_notices(caller, pieces.from_start, room) } else { :noted }
}

// Settling a summary can take longer than the phone has signal, so emergencies don't wait for that.
fn ask_again(caller: Volunteer, failed: Summary, retry: Retry, room: Room) -> Reply {
  if failed.attempt != 1 { return :retry(retry, []) }
  left = u16(room - wire.retry_header_size(retry))
  :retry(retry, database.state().emergency_pieces(caller, left, Clock.now()))
}

fn charge_for_summary(caller: Volunteer, covered: Int, arrival: Arrival) {
  // No inbox is so large that waiting doesn't help.
  cost = min(covered, max_covered_at_once)
  if not rate.spend(covered_per_volunteer, arrival.account(caller), cost) { fail Refusal.try_later }
}

fn confirm(caller: Volunteer, held: [NoticeId]) {
  claim before Mailbox.confirm(_, volunteer, id, _) { volunteer == caller and held.has(id) }
  claim if succeeds {
    every id in held { is_settled(caller, id) }
  }

  ids = unconfirmed(caller, held)
  for batch in ids.chunks(memory.confirmations_per_change()) {
    invariant every id in ids {
      is_settled(caller, id) or _rest.remaining().any(later => later.has(id))
    }

    changes.save_confirmations(caller, batch)
  }
}

// Most of what a phone holds was confirmed earlier, and needs no change.
fn unconfirmed(caller: Volunteer, held: [NoticeId]) -> List<NoticeId> {
  claim every id in held { result.has(id) or is_settled(caller, id) }

  (mailbox, now) = (database.state(), Clock.now())
  held.filter(id => mailbox.awaits(caller, id, now))
}

fn next_notices(caller: Volunteer, resume: Resume, room: Room) -> Reply {
  claim result is :notices(sent) and are_next_pieces(sent, caller, resume)

  // The reply's kind takes one byte.
  :notices(database.state().next_pieces(caller, resume, u16(room - 1), Clock.now()))
}
