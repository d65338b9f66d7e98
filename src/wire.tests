test "no request makes the parser panic" (kind: u8, body: List<u8>) {
  request = parse(concat([[kind % 9], body]))
  if kind % 9 is 0 | 8 { expect request is none }
}

test "a summary of arbitrary cells doesn't decode" (noise: List<u8>, addressed: Set<u64>) {
  var bytes: List<u8> = [5, 1, 0, 255]
  bytes.put_be32(u32(addressed.size))
  bytes.extend("a false fingerprint".first_bytes(16))
  bytes.extend(noise)
  bytes.grow_to(28 + 44 * (1 + noise.size / 44), 0)

  some(:summary(parsed)) = parse(bytes) else panic("it's well formed")
  expect parsed.decode(addressed.keys()) is none
  _ = parsed.retry(addressed.size)
}
