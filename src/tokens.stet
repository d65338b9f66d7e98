// Tokens show that a caller really receives at the address that its datagrams claim. Without them,
// anyone who copied a signed request could have our larger replies sent to a victim.
import addr
import sha256

pub const size = 8

// A token works in the period that it was issued in, and in the next.
const period = 1h

pub type Token = List<u8> where it.size == size

pub type Issuer { secret: List<u8> } where secret.size == 32

// After a restart, each phone is given a new token by its next request.
pub fn Issuer.new() -> Issuer { Issuer { secret: Random.bytes(32) } }

// The port is left out, since mobile networks change it often.
pub fn Issuer.issue(self, address: addr.Addr, now: Moment) -> Token {
  sha256.hmac(@secret, "{address} {now.round_down(period)}").to_send()[..size]
}

pub fn Issuer.accepts(self, token: Token, address: addr.Addr, now: Moment) -> Bool {
  [now, now - period].any(issued => sha256.constant_time_eq(token, @issue(address, issued)))
}
