test "only a CR that comes before LF is left out" {
  expect with_lf("a\r\nb\nc\rd\r\r\n\r") == "a\nb\nc\rd\r\n\r".bytes
}

test "a stored start has all of a line ending or none of it" {
  expect stored_start("a\r\nb", 1) == "a".bytes
  expect stored_start("a\r\nb", 2) == "a\r\n".bytes
}

table Symbol | byte: u8 {
  cr         | '\r'
  lf         | '\n'
  letter     | 'a'
}

test "each start of the counted bytes leads back to the stored ones" (symbols: List<Symbol>) {
  stored = symbols.map(symbol => symbol.byte)
  counted = with_lf(stored)
  for size in 0..=counted.size {
    expect with_lf(stored_start(stored, size)) == counted[..size]
  }

  expect stored_start(stored, counted.size) == stored
}
