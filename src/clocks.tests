// Posts and confirmations while the server's clock is set forward and back.
import server/scenarios { checkpoint, move_clock }
import ./phones { noted, phone, post_all, posted, run_clock_fast, with_server }
import ./samples { amina, bilal, chand, notice_bytes }

with scenarios

test "a post that's repeated after a fast clock removed its notice delivers it to the rest" {
  with_server(() => {
    boats = notice_bytes("boats", to: [bilal, chand])
    post_all([boats])
    expect phone(bilal).list([boats]) == noted
    run_clock_fast()

    expect phone(amina).post(boats) == posted(boats)
    expect phone(chand).inbox() == [boats]
    expect phone(bilal).inbox().is_empty()
  })
}

test "a fetch doesn't bring the notice that it confirms, when the clock has just been set back" {
  with_server(() => {
    boats = notice_bytes("boats", expires: u32(checkpoint().at / 1_000 + 30))
    post_all([boats])
    move_clock(40s)
    post_all([notice_bytes("rice", to: [chand])])
    move_clock(-40s)

    expect phone(bilal).fetch(held: [boats]).is_empty()
  })
}
