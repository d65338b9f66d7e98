// How the memory limit is shared out. Each percentage is of that limit.
//
// The store refuses additions from 75%, and the runtime stops large requests from 75%, all but
// small ones from about 86%, and any of them from 90%.
import runtime
import serving

// From here, the record of recent requests is held to its share.
const short_percent = 60
const recent_requests_percent = 2

// Posts stop here, since confirming what they hold can take a third as much memory again.
const max_mailbox_percent = 66

// From here, the store only allows small changes.
const nearly_full_percent = 75

// From 84%, the runtime stops a request that adds to a shared value, so those stop growing sooner.
const max_growth_percent = 80

// What a restart and the store's own work can add, whatever the limit.
const overhead = 4 << 20

// The store allows about 40 confirmations in a small change, and a request may not have the memory
// for that many.
const confirmations_per_full_change = 50
const confirmations_per_small_change = 20

// What a request has to be able to spare before it makes a full change.
const bytes_per_full_change = 256 << 10

// The most that decoding a summary takes, for each notice that it covers.
const bytes_per_covered = 128

const page_size = 4_096

// Returns the most bytes that the record of recent requests may take, if there's a most just now.
pub fn room_for_recent_requests() -> Size? {
  if not is_over(short_percent, adding: overhead) { return none }
  Size.of(try runtime.read(:memory_limit) / 100 * recent_requests_percent)
}

pub fn can_recent_requests_grow() -> Bool { not is_over(max_growth_percent) }

// That record isn't counted, so that posts have the same room whatever it holds.
pub fn has_room_for_post(recent_requests_size: Size) -> Bool {
  not is_over(max_mailbox_percent, adding: overhead, leaving_out: recent_requests_size)
}

pub fn can_decode_summary(covered: Int) -> Bool { can_spare(covered * bytes_per_covered) }

// Returns how many confirmations are sure to be saved in one change. The store goes by the memory
// that lasts, and the runtime by all of it.
pub fn confirmations_per_change() -> Size {
  is_nearly_full = is_over(nearly_full_percent) or not can_spare(bytes_per_full_change)
  if is_nearly_full { confirmations_per_small_change } else { confirmations_per_full_change }
}

// Whether the memory that outlasts requests is over `percent` of the limit, once so many bytes have
// been added to it and left out of it.
fn is_over(percent: Int, adding: Size = 0, leaving_out: Size = 0) -> Bool {
  extra_pages = (adding - leaving_out) / page_size  // This may be negative.
  serving.lasts_past(percent, extra_pages)
}

// Whether a request can take this many bytes more without being stopped.
fn can_spare(size: Int) -> Bool {
  (some(limit), some(used)) = (runtime.read(:memory_limit), runtime.read(:memory)) else return true
  size <= serving.may_hold(used + size, limit)
}
