// Decides which datagrams are answered: those that are signed, that come from the address that they
// claim, and that aren't part of a flood.
import addr
import server/rate
import ./answers
import ./copies { Arrival }
import ./envelope { Envelope }
import ./roster { Roster }
import ./tokens { Issuer }
import ./wire { Reply }

const per_volunteer = rate.Rate { name: "requests", n: 100, burst: 2_000 }

pub type Gate { pub readonly roster: Roster, issuer: Issuer }

pub fn Gate.new(roster: Roster) -> Gate { Gate { roster, issuer: Issuer() } }

// Returns the datagram to send back, if any.
pub fn Gate.respond(self, datagram: [u8], sender: addr.Addr) -> List<u8>? {
  call = try envelope.open(datagram, @roster)
  now = Clock.now()
  if not @issuer.accepts(call.token, sender, now) {
    return call.wrap_reply(:token(@issuer.issue(sender, now)))
  }

  // This comes after the token, so that old datagrams can't push a volunteer's latest out of mind,
  // and copies from another address cost them nothing. A surplus copy isn't told to try later,
  // since that could reach the phone ahead of its real answer.
  arrival = try copies.admit(call.caller, call.id())
  call.wrap_reply(@reply_to(call, arrival))
}

fn Gate.reply_to(self, call: Envelope, arrival: Arrival) -> Reply {
  if not rate.spend(per_volunteer, arrival.account(call.caller), 1) { return :refused(:try_later) }
  answers.answer(@roster, call.caller, call.request, call.room, arrival)
}
