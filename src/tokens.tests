fn address(text: Str) -> addr.Addr { addr.parse(text) else panic("it's an address") }

test "a token works only for its address and its issuer, for one to two hours" {
  (issuer, home, noon) = (Issuer(), address("192.0.2.1"), Moment.epoch() + 12h)
  token = issuer.issue(home, each(noon, noon + 59m))
  expect issuer.accepts(token, home, each(noon + 59m, noon + 119m))
  expect not issuer.accepts(token, home, noon + 2h)
  expect not issuer.accepts(token, address("192.0.2.2"), noon + 59m)
  expect not Issuer().accepts(token, home, noon + 59m)
}
