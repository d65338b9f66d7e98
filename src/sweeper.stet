// Frees the room that expired notices take. Requests check expiry for themselves, so only the
// reply to a post depends on how soon this runs: a posting counts until it's removed.
import tasks
import ./changes

const interval = 1m

// Other writers wait for a change, and each notice may have a row for 200 addressees.
const notices_per_change = 10

// Runs until it's canceled.
pub fn run() {
  while tasks.sleep(interval) is :woke {
    sweep() catch e { Log.line("can't remove expired notices: {e}") }
  }
}

fn sweep() {
  loop {
    removed = changes.save((mailbox, tx) => {
      tx.allow_when_full()
      mailbox.sweep(tx.now, notices_per_change)
    })

    if removed == 0 { return }
  }
}
