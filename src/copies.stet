// Tells new requests from copies. A copy may come from a phone whose reply was lost, or from an
// eavesdropper, and nothing shows which. So copies are answered, but only at about a phone's pace.
must only panic explicitly

import ./envelope { RequestId }
import ./memory
import ./notice { Volunteer }

const max_remembered = 2_000  // for each volunteer

// A phone only waits for replies to its last few requests.
const recent_count = 32

// A phone may try 20 times, two seconds apart. These leave room for the network to bunch and repeat
// its tries.
const answer_interval = 1s
const answers_at_once = 3
const max_answers = 50

// Smaller histories would give back only part of their memory when they're freed.
const reserved_count = 64

// A history that can't grow may still fill the room that was reserved for it.
const max_remembered_without_growing = reserved_count

// The most bytes that each takes, with the spare room in its collection.
const seen_size = 48
const history_size = 1_792

pub type Arrival = new | copy_of_recent | copy_of_older

// The key under which a request is charged to an allowance. Each kind of arrival has its own, so no
// copy spends what new requests need, and a hoard of older ones can't crowd out a phone's retry.
pub fn Arrival.account(self, caller: Volunteer) -> Text { "{caller} {@name}" }

// From `rested_at`, the request may again be answered `answers_at_once` times.
data Seen { id: RequestId, answers: Int, rested_at: MonotonicTime }

fn Seen.try_answer(edit self, now: MonotonicTime) -> Bool {
  rested_at = max(@rested_at, now) + answer_interval
  if @answers >= max_answers or rested_at > now + answer_interval * answers_at_once { return false }
  @answers += 1
  @rested_at = rested_at
  true
}

// One volunteer's latest requests, oldest first. A search of them all is quick, and an index would
// take as much memory again.
type History { seen: Deque<Seen> = Deque() }
  claim @seen.size <= 2_000

fn History.look_up_or_add(
  edit self,
  id: RequestId,
  now: MonotonicTime,
  can_grow: Bool,
) -> Arrival? {
  // Only a request that isn't known counts as new, and it always does.
  claim (result == :new) == every at in 0..(old @seen).size { (old @seen)[at].id != id }

  // A copy never changes which requests are known.
  claim if result != :new {
    @seen.size == (old @seen).size
      and every at in 0..@seen.size { @seen[at].id == (old @seen)[at].id }
  }

  // A new one goes last, and at most the oldest is forgotten.
  claim if result == :new {
    forgotten = (old @seen).size + 1 - @seen.size
    forgotten == (if (old @seen).size < (if can_grow { 2_000 } else { 64 }) { 0 } else { 1 })
      and @seen[@seen.size - 1].id == id
      and every at in 0..@seen.size - 1 { @seen[at].id == (old @seen)[at + forgotten].id }
  }

  for at in reverse 0..@seen.size {
    if @seen[at].id != id { continue }
    if not @seen[at].try_answer(now) { return none }
    return if at >= @seen.size - recent_count { :copy_of_recent } else { :copy_of_older }
  }

  @add(Seen { id, answers: 1, rested_at: now + answer_interval }, can_grow)
  :new
}

fn History.add(edit self, latest: Seen, can_grow: Bool = true) {
  if @seen.is_empty() { @seen.reserve(reserved_count) }
  most = if can_grow { max_remembered } else { max_remembered_without_growing }
  if @seen.size >= most { @seen.pop_front() }
  @seen.push_back(latest)
}

pub type Histories { by_volunteer: Map<Volunteer, History>, seen_count: Size }

pub shared port Requests = Histories { record, fit_in, size }

pub fn Histories.new() -> Histories { Histories { by_volunteer: Map(), seen_count: 0 } }

// Returns the most bytes that they take.
pub fn Histories.size(self) -> Int {
  caller_count = u32.of(@by_volunteer.size) else panic("a volunteer's number has 16 bits")
  seen_size * @seen_count + history_size * Int(caller_count)
}

pub fn Histories.record(
  edit self,
  caller: Volunteer,
  id: RequestId,
  now: MonotonicTime,
  can_grow: Bool = true,
) -> Arrival? {
  claim every other: Volunteer {
    other == caller or identical(@by_volunteer.get(other), (old @by_volunteer).get(other))
  }

  if not can_grow and not @by_volunteer.has(caller) { return :new }
  edit history = @by_volunteer.get_or_insert(caller, History {})
  count = history.seen.size
  arrival = history.look_up_or_add(id, now, can_grow)
  if history.seen.size > count { @seen_count += 1 }
  arrival
}

// If they take over `room` bytes, this keeps just the recent requests of the volunteers who called
// last. It frees at least half of the room, so that it's seldom needed.
pub fn Histories.fit_in(edit self, room: Size) {
  claim if (old self).size() <= room { identical(self, old self) }

  if @size() <= room { return }
  callers = @by_volunteer
    .filter_map((volunteer, history) => (try history.seen.last()?.rested_at, volunteer))
    .sorted()
  kept_count = room / 2 / (history_size + recent_count * seen_size)
  var kept = List<(Volunteer, Seen)>()
  for (_, volunteer) in callers.last_items(kept_count) {
    history = @by_volunteer.get(volunteer) else panic("each caller has a history")
    for at in max(history.seen.size - recent_count, 0)..history.seen.size {
      kept.push((volunteer, history.seen[at]))
    }
  }

  // All are freed first, or the few that were left could each hold on to a page.
  self = Histories()
  for (volunteer, seen) in kept { @by_volunteer.get_or_insert(volunteer, History {}).add(seen) }
  @seen_count = kept.size
}

// Records that a request has arrived. Returns none for a copy that isn't to be answered.
pub fn admit(caller: Volunteer, id: RequestId) -> Arrival? {
  if memory.room_for_recent_requests() is some(room) { Requests.fit_in(room) }
  Requests.record(caller, id, Clock.monotonic(), memory.can_recent_requests_grow())
}
