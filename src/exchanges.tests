// Whole exchanges, in which a phone follows PROTOCOL.md from its first summary to its last fetch,
// while the world changes between its requests. The receipts on disk are checked after each one.
import random
import server/scenarios { checkpoint, move_clock, power_loss, start, stored_rows, wait }
import ./notice { NoticeId }
import ./phones {
  Phone, fetching, listing, noted, phone, pieces_in, post_all, summary_bytes, use_lists,
  whole_piece, with_server,
}
import ./samples { bilal, chand, id_of, notice_bytes }

with scenarios

// Something that happens while one of Bilal's requests is on its way.
type Event =
  | nothing
  | new_notice
  | held_notice_is_posted
  | hour_passes
  | sweep
  | chand_confirms
  | reply_is_lost
  | power_fails

type Events = List<Event> where it.size <= 12

// Where a notice is when Bilal comes back to coverage.
type Place = server | phone | both

data Modeled {
  bytes: List<u8>,
  id: NoticeId,
  urgency: u8,
  expires: u32,
  is_posted: Bool,
  is_held: Bool,
  is_confirmed: Bool = false,
  is_confirmed_by_chand: Bool = false,
}

data World {
  phone: Phone,
  max_cells: Int,  // the most that Bilal's phone puts in one summary
  events: List<Event>,
  rng: random.Rng,
  notices: List<Modeled> = [],
  hours_passed: Int = 0,
  summary_replies: List<(u8, u8)> = [],  // each one's attempt, and the kind of its reply
}

// Notices expire on the half hour, so that none does so in the time that the requests take.
fn World.now(self) -> u32 { u32(samples.tomorrow + (@hours_passed - 24) * 3_600) }

fn World.add_notice(edit self, place: Place) {
  (urgency, expires) = (u8(@rng.below(3)), u32(@now() + 1_800 + 3_600 * @rng.below(6)))
  text = "{@notices.size} {"rice ".repeat(@rng.below(12))}"
  bytes = notice_bytes(text, [bilal, chand], urgency, expires)
  (is_posted, is_held) = (place is not :phone, place is not :server)
  if is_posted { post_all([bytes]) }
  @notices.push(Modeled { bytes, id: id_of(bytes), urgency, expires, is_posted, is_held })
}

fn World.missing(self) -> List<Modeled> {
  @notices
    .filter(each => each.is_posted and not each.is_confirmed and @now() < each.expires)
    .sorted_by(each => (each.urgency, each.expires, each.id))
}

// What a failed summary's reply has after its first `header_size` bytes.
fn World.early_pieces(self, attempt: u8, header_size: Int) -> List<u8> {
  if attempt > 1 { return [] }
  var bytes = List<u8>()
  for emergency in @missing().filter(each => each.urgency == 0) {
    piece = whole_piece(emergency.bytes)
    if 20 + header_size + bytes.size + piece.size > @phone.limit { break }
    bytes.extend(piece)
  }

  bytes
}

fn World.happen(edit self, event: Event) {
  now = @now()
  match event {
    :nothing | :reply_is_lost => {}
    :new_notice => @add_notice(:server)
    :held_notice_is_posted => {
      edit held =
        @notices.first_where(each => not each.is_posted and now < each.expires) else return
      post_all([held.bytes])
      held.is_posted = true
    }
    :hour_passes => {
      move_clock(1h)
      @hours_passed += 1
    }
    :sweep => wait(1m)
    :chand_confirms => {
      expect phone(chand).list(@notices.map(each => each.bytes)) == noted
      for edit each in @notices {
        if each.is_posted and now < each.expires { each.is_confirmed_by_chand = true }
      }
    }
    :power_fails => {
      power_loss()
      start([])
    }
  }
}

// Sends a request which says that `held` are held, and returns its reply.
fn World.ask(edit self, request: [u8], held: [List<u8>]) -> List<u8> {
  event = if @events.is_empty() { Event.nothing } else { @events.remove(0) }
  @happen(event)
  if event is :reply_is_lost { _ = @phone.ask(request) }
  reply = @phone.ask(request)

  now = @now()
  expect checkpoint().at / 1_000 < now + 1_800
  var receipts = List<Text>()
  for edit each in @notices {
    if reply[0] is 2 | 3 and held.has(each.bytes) and each.is_posted and now < each.expires {
      each.is_confirmed = true
    }

    if each.is_confirmed { receipts.push("{each.id}, {bilal}") }
    if each.is_confirmed_by_chand { receipts.push("{each.id}, {chand}") }
  }

  expect stored_rows("receipts").map(row => row.key).sorted() == receipts.sorted()
  if reply[0] == 2 {
    (sent, missing) = (pieces_in(reply).map(piece => piece.id), @missing().map(each => each.id))
    expect sent == missing.first_items(max(sent.size, 1))
  }

  reply
}

// Tells the server what's held of the ids that begin with a byte from `first` to `last`.
fn World.settle(edit self, first: u8, last: u8, attempt: u8, cells: Int) {
  if cells > @max_cells and first < last {
    middle = u8((Int(first) + last) / 2)
    @settle(first, middle, attempt, (cells / 2).round_up(4))
    @settle(middle + 1, last, attempt, (cells / 2).round_up(4))
    return
  }

  held = @notices
    .filter(each => each.is_held and @now() < each.expires and first <= each.id >> 56 <= last)
    .map(each => each.bytes)
  reply = @ask(summary_bytes(held, cells, attempt, first, last), held)
  @summary_replies.push((attempt, reply[0]))
  if reply[0] == 6 {
    expect reply == use_lists + @early_pieces(attempt, header_size: 1)
    for batch in held.chunks(10) { expect @ask(listing(batch), batch) == noted }
  } else if reply[0] == 5 {
    more_cells = reply.be32(2) else panic("`larger` has a count of cells")
    expect attempt < 3 and reply[1] == attempt + 1 and more_cells >= 2 * cells
    expect reply[6..] == @early_pieces(attempt, header_size: 6)
    @settle(first, last, attempt + 1, more_cells)
  } else {
    expect reply[0] == if first == 0 and last == 255 { 2 } else { 3 }
  }
}

fn World.fetch_all(edit self) {
  var partial_id: NoticeId = 0, partial = List<u8>(), arrived = List<List<u8>>()
  for _ in 0..1_000 {
    pieces = pieces_in(@ask(fetching(partial_id, u16(partial.size), arrived), arrived))
    if pieces.is_empty() { return }

    arrived.clear()
    for piece in pieces {
      expect piece.offset == if piece.id == partial_id { partial.size } else { 0 }
      bytes = partial[..piece.offset] + piece.bytes
      if bytes.size < piece.notice_size {
        (partial_id, partial) = (piece.id, bytes)
        continue
      }

      edit notice =
        @notices.first_where(each => each.bytes == bytes) else panic("it was never posted")
      notice.is_held = true
      arrived.push(bytes)
    }
  }

  panic("the fetches never end")
}

fn World.exchange(edit self, places: [Place], cells: Int) {
  for place in places { @add_notice(place) }
  @settle(0, 255, attempt: 1, cells)
  @fetch_all()

  // Bilal has every live notice, and no receipt for one that he doesn't.
  for each in @notices {
    if each.is_posted and @now() < each.expires { expect each.is_held and each.is_confirmed }
    if each.is_confirmed { expect each.is_held }
  }
}

fn scattered(both: Size, on_server: Size, on_phone: Size) -> List<Place> {
  List.filled(both, Place.both)
    + List.filled(on_server, Place.server)
    + List.filled(on_phone, Place.phone)
}

test "an exchange ends with just the right receipts" (seed: u32, events: Events) {
  with_server(() => {
    var rng = random.new(seed)
    places = scattered(rng.below(50), rng.below(12), rng.below(8))
    (limit, max_cells, cells) =
      ([u16(64), 200, 1_472][rng.below(3)], 8 << rng.below(3), 4 << rng.below(3))
    var world = World { phone: phone(bilal, limit), max_cells, events, rng }
    world.exchange(places, cells)
  })
}

test "an exchange ends well when one half of a span decodes, and the other falls back to lists" {
  with_server(() => {
    var world = World {
      phone: phone(bilal, 64),
      max_cells: 8,
      events: Event.all,
      rng: random.new(2),
    }

    world.exchange(scattered(60, 6, 4), cells: 4)
    expect world.summary_replies.sorted() == [(1, 5), (2, 5), (3, 3), (3, 6)]
  })
}
