// Tells new requests from copies. A copy may come from a phone whose reply was lost, or from an
// eavesdropper, and nothing shows which. So copies are answered, but only at about a phone's pace.
must only panic explicitly

import serving
import ./envelope { RequestId }
import ./notice { Volunteer }

const max_remembered = 2_000  // for each volunteer

// A phone only waits for replies to its last few requests.
const recent_count = 32

// A phone may try 20 times, two seconds apart. These leave room for the network to bunch and repeat
// its tries.
const answer_interval = 1s
const answers_at_once = 3
const max_answers = 50

// Posts may fill 75% of memory, and the store keeps only a few percent more for confirmations. If
// the histories took all of that, no phone could confirm.
const max_memory_percent = 76

pub type Arrival = new | copy_of_recent | copy_of_older

// The key under which a request is charged to an allowance. Each kind of arrival has its own, so no
// copy spends what new requests need, and a hoard of older ones can't crowd out a phone's retry.
pub fn Arrival.account(self, caller: Volunteer) -> Text { "{caller} {@name}" }

// From `rested_at`, the request may again be answered `answers_at_once` times.
data Seen { id: RequestId, answers: Int, rested_at: MonotonicTime }

fn Seen.try_answer(edit self, now: MonotonicTime) -> Bool {
  rested_at = max(@rested_at, now) + answer_interval
  if @answers >= max_answers or rested_at > now + answer_interval * answers_at_once { return false }
  @answers += 1
  @rested_at = rested_at
  true
}

// One volunteer's latest requests, oldest first. A search of them all is quick, and an index would
// take as much memory again.
type History { seen: Deque<Seen> = Deque() }
  claim @seen.size <= 2_000

fn History.admit(edit self, id: RequestId, now: MonotonicTime, has_room: Bool) -> Arrival? {
  // Only a request that isn't known counts as new, and it always does.
  claim (result == :new) == every at in 0..(old @seen).size { (old @seen)[at].id != id }

  // A copy never changes which requests are known.
  claim if result != :new {
    @seen.size == (old @seen).size
      and every at in 0..@seen.size { @seen[at].id == (old @seen)[at].id }
  }

  // A new one goes last, and at most the oldest is forgotten.
  claim if result == :new {
    forgotten = (old @seen).size + 1 - @seen.size
    forgotten == (if (old @seen).size < (if has_room { 2_000 } else { 32 }) { 0 } else { 1 })
      and @seen[@seen.size - 1].id == id
      and every at in 0..@seen.size - 1 { @seen[at].id == (old @seen)[at + forgotten].id }
  }

  for at in reverse 0..@seen.size {
    if @seen[at].id != id { continue }
    if not @seen[at].try_answer(now) { return none }
    return if at >= @seen.size - recent_count { :copy_of_recent } else { :copy_of_older }
  }

  capacity = if has_room { max_remembered } else { recent_count }
  if @seen.size >= capacity { @seen.pop_front() }
  @seen.push_back(Seen { id, answers: 1, rested_at: now + answer_interval })
  :new
}

pub type Histories { by_volunteer: Map<Volunteer, History> }

pub shared port Requests = Histories { admit }

pub fn Histories.new() -> Histories { Histories { by_volunteer: Map() } }

pub fn Histories.admit(
  edit self,
  caller: Volunteer,
  id: RequestId,
  now: MonotonicTime,
  has_room: Bool,
) -> Arrival? {
  claim every other: Volunteer {
    other == caller or identical(@by_volunteer.get(other), (old @by_volunteer).get(other))
  }

  @by_volunteer.get_or_insert(caller, History {}).admit(id, now, has_room)
}

// Records that a request has arrived. Returns none for a copy that isn't to be answered.
pub fn admit(caller: Volunteer, id: RequestId) -> Arrival? {
  has_room = not serving.lasts_past(max_memory_percent, 0)
  Requests.admit(caller, id, Clock.monotonic(), has_room)
}
