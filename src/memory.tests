// Requests that arrive when memory is nearly full. A scene stops no task, so the rest are in
// test/room_for_posts.py and test/syncing_when_full.py.
import runtime
import server/scenarios
import ./phones { phone, post_all, posted, refused, with_server }
import ./samples { amina, bilal, notice_bytes }

with scenarios

test "with memory full, only a new notice that's otherwise sound is told to try later" {
  with_server(() => {
    (rice, boats) = (notice_bytes("rice"), notice_bytes("boats"))
    post_all([rice])
    runtime.simulate_memory_shortage(true)
    expect phone(amina).post(boats) == refused(2)
    expect phone(amina).post(rice) == posted(rice)
    expect phone(amina).post(notice_bytes("expired", expires: 1)) == refused(6)
    expect phone(bilal).inbox() == [rice]

    runtime.simulate_memory_shortage(false)
    expect phone(amina).post(boats) == posted(boats)
  })
}
