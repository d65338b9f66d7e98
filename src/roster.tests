test "a roster has a number and a key on each line, and may have comments" {
  roster = parse("# Dadu\n\n7 {"ab".repeat(32)}  # Amina\r\n65535\t{"0C".repeat(32)}")
  expect roster.key_of(7) == List.filled(32, u8(0xab))
  expect roster.has(65535) and not roster.has(8)
}

test "a bad line is reported by its number" {
  key = "ab".repeat(32)
  line = each("8", "8 abcd", "65536 {key}", "-1 {key}", "8 {key} Amina", "8 {"zz".repeat(32)}")
  expect parse("7 {key}\n{line}") fails BadLine { number: 2, fault: :malformed }
  expect parse("7 {key}\n7 {key}") fails BadLine { number: 2, fault: :repeated_volunteer }
}

test "the first line that repeats a key is reported, however it's spelled" {
  (ab, cd) = ("ab".repeat(32), "cd".repeat(32))
  text = "1 {ab}  # not {cd}\n\n2 {cd}\n# 3 {ab}\n4 {"cD".repeat(32)}\n5 {ab}"
  expect parse(text) fails BadLine { number: 5, fault: :repeated_key }
}
