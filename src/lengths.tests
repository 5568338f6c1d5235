import ./samples { monday }

fn lengths_in(message: Str) -> List<Length> { find_lengths("{monday}{message}") }

test "a length fits if it ends at its copy's end, or at the empty line there" {
  size = each(0..=12)
  expect lengths_in("Content-Length: {size}\n\n>From me\n\n")
    == [Length { size, fits: size is 9 | 10 }]
  expect lengths_in("Content-Length: {size}\r\n\r\nhello\r\n\r\n")
    == [Length { size, fits: size is 7..=9, is_crlf: true }]
}

test "only a number in the header is a length" {
  value = each("", "lots", "-1", "+3", "1 2", "3.0")
  expect lengths_in("Content-Length: {value}\n\nContent-Length: 3\n") == []
}

test "a length may be huge, repeated, or after an old From line" {
  start = each("", ">{monday}", ">>{monday} more\n>{monday}")
  lengths = lengths_in("{start}Content-Length: {"9".repeat(30)}\nContent-Length: 20 \n\nhi\n\n")
  expect lengths.size == 2 and lengths[0].size > 1 << 40 and lengths[1].size == 20
}

test "a length may be cut only if nothing of its copy comes after it" {
  expect lengths_in("Content-Length: 2{each("", "\n", "\n\n", "\r\n\r\n", "\n\nFr")}")[0].may_be_cut
  expect not lengths_in("Content-Length: 2{each("\nTo: c", "\n\n\n", "\n\nh")}")[0].may_be_cut
}

test "the smallest length counts, unless one fits" {
  expect not shows_cut([], 9)
  expect shows_cut([Length { size: 10 }, Length { size: 900 }], 9)
  expect not shows_cut([Length { size: 900 }, Length { size: each(0, 9) }], 9)
  expect not shows_cut([Length { size: 20 }, Length { size: 900, fits: true }], 9)
}

test "a length that may be cut shows a cut, but never hides one" {
  expect shows_cut([Length { size: 20, may_be_cut: true }], 9)
  expect not shows_cut([Length { size: 2, may_be_cut: true }], 9)
  expect shows_cut([Length { size: 20 }, Length { size: 0, fits: true, may_be_cut: true }], 9)
}
