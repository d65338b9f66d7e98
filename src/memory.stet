// How the memory limit is shared out. The store refuses additions from 75%, and the runtime stops
// large requests from 75%, all but small ones from about 86%, and any of them from 90%.
import runtime
import serving

const page_size = 4_096

// What a restart and the store's own work can add, whatever the limit.
const overhead = 4 << 20

// From here, the record of recent requests is held to its share.
const short_percent = 60
const recent_requests_percent = 2

// Posts stop here, since confirming what they hold can take a third as much memory again.
const max_mailbox_percent = 66

// Returns the most bytes that the record of recent requests may take, if there's a most just now.
pub fn room_for_recent_requests() -> Size? {
  if not serving.lasts_past(short_percent, overhead / page_size) { return none }
  Size.of(try runtime.read(:memory_limit) / 100 * recent_requests_percent)
}

// That record isn't counted, so that posts have the same room whatever it holds.
pub fn has_room_for_post(recent_requests_size: Size) -> Bool {
  not serving.lasts_past(max_mailbox_percent, (overhead - recent_requests_size) / page_size)
}

// From 84%, the runtime stops a request that adds to a shared value, such as that record.
pub fn can_shared_values_grow() -> Bool { not serving.lasts_past(80, 0) }

// Whether only the smallest changes are sure to be saved. The store goes by the memory that lasts,
// and the runtime by all of it.
pub fn is_nearly_full() -> Bool { serving.lasts_past(75, 0) or not can_spare(256 << 10) }

// Whether a request can take this many bytes more without being stopped.
pub fn can_spare(size: Int) -> Bool {
  (some(limit), some(used)) = (runtime.read(:memory_limit), runtime.read(:memory)) else return true
  size <= serving.may_hold(used + size, limit)
}
