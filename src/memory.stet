// How the memory limit is shared out. The store refuses additions from 75%, and the runtime stops
// all but the smallest requests from 87%.
import runtime
import serving

const page_size = 4_096

// From here, the record of recent requests is held to its share.
const short_percent = 60
const recent_requests_percent = 2

// Posts stop here, so that they have the same room however much of that share is in use.
const max_mailbox_percent = 70

// Returns the most bytes that the record of recent requests may take, if there's a most just now.
pub fn room_for_recent_requests() -> Size? {
  if not serving.lasts_past(short_percent, 0) { return none }
  Size.of(try runtime.read(:memory_limit) / 100 * recent_requests_percent)
}

pub fn has_room_for_post(recent_requests_size: Size) -> Bool {
  not serving.lasts_past(max_mailbox_percent, -recent_requests_size / page_size)
}
