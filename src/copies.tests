// Datagrams that arrive again, from an eavesdropper or from a phone whose reply was lost.
import tasks
import server/scenarios { udp_connect_to, wait, write_bytes }
import ./notice { Volunteer }
import ./phones {
  exchange, no_token, noted, notices_in, numbered, phone, post_all, posted, summary_bytes,
  with_server,
}
import ./samples { amina, bilal, chand, notice_bytes }

with scenarios

// Returns different datagrams that each have this request and a good token.
fn datagrams(volunteer: Volunteer, request: [u8], count: Int) -> List<List<u8>> {
  token = phone(volunteer).send(no_token, [])[1..]
  List.filled_by(count, _ => phone(volunteer).wrap(token, request))
}

fn datagram(volunteer: Volunteer, request: [u8]) -> List<u8> { datagrams(volunteer, request, 1)[0] }

// Returns a reply's kind and body, or nothing if there was no reply.
fn opened(reply: [u8]) -> List<u8> {
  if reply.is_empty() { [] } else { reply[4..reply.size - 16] }
}

// Sends datagrams all at once, and returns their replies a tenth of a second later.
fn wave(sent: [List<u8>]) -> List<List<u8>> {
  (replies, _) = tasks.all(
    () => tasks.map_index(sent.size, i => {
      udp_connect_to("wave-{i}", 8090)
      opened(write_bytes("wave-{i}", sent[i], 100ms).bytes())
    }),
    () => tasks.sleep(100ms),
  )
  replies
}

fn flood(overheard: List<u8>, per_second: Int, seconds: Int) {
  for _ in 0..10 * seconds { _ = wave(List.filled(per_second / 10, overheard)) }
}

test "a volunteer can post emergencies while their list is copied 1,000 times a second" {
  set_time_limit(120s)
  with_server(() => {
    overheard = datagram(amina, [3])
    expect opened(exchange("phone", overheard)) == noted
    boats = List.filled_by(10, i => notice_bytes("boats {i}", urgency: 0))
    flood(overheard, 1_000, 4)
    _ = tasks.all(() => flood(overheard, 1_000, 2), () => post_all(boats))
    expect phone(bilal).inbox().sorted() == boats.sorted()
  })
}

test "a volunteer can summarize 2,000 notices while their summary is copied 90 times a second" {
  set_time_limit(120s)
  with_server(() => {
    rice = numbered("rice", 2_000)
    post_all(rice)
    overheard = datagram(bilal, summary_bytes(rice, 4))
    expect opened(exchange("phone", overheard)) == [2]
    flood(overheard, 90, 16)
    _ = tasks.all(
      () => flood(overheard, 90, 4),
      () => {
        for seed in u32(10)..20 {
          expect phone(bilal).ask(summary_bytes(rice, 4, seed: seed)) == [2]
        }

        boats = notice_bytes("boats", to: [amina], author: chand)
        expect phone(chand).post(boats) == posted(boats)
      },
    )
  })
}

test "the same post is answered twenty times, two seconds apart, and delivered once" {
  with_server(() => {
    rice = notice_bytes("rice")
    post = datagram(amina, concat([[1], rice]))
    for _ in 0..20 {
      expect wave([post]) == [posted(rice)]
      wait(1.9s)
    }

    expect phone(bilal).inbox() == [rice]
  })
}

test "a copy of a fetch doesn't bring a notice that has since been confirmed" {
  with_server(() => {
    rice = notice_bytes("Rice at the school")
    post_all([rice])
    fetch = datagram(bilal, concat([[2], [0; 10]]))
    expect notices_in(opened(exchange("phone", fetch))) == [rice]
    expect phone(bilal).list([rice]) == noted
    wait(2s)
    expect opened(exchange("phone", fetch)) == [2]
  })
}
