const multipart = "Content-Type: multipart/mixed; boundary=b\n\n--b\n\none\n--b\n\ntwo\n--b--\n"
const base64_header = "Content-Transfer-Encoding: base64\n\n"

test "a whole message has no flaws" {
  message = each(multipart, "To: a\n\nhi\n", "To: a\r\n\r\n", "{base64_header}aGVsbG8=\n")
  expect find_flaws(message, is_disputed: false) == []
  expect find_flaws(message, is_disputed: true) == [:disputed]
}

test "a multipart message is incomplete wherever it's cut, even if the line is then ended" {
  for size in 0..multipart.size - 1 {
    expect find_flaws(multipart[..size], is_disputed: false) != []
    expect find_flaws("{multipart[..size]}\n", is_disputed: false) != []
  }
}

test "a message with no parts is incomplete if it shows any sign of a cut" {
  expect find_flaws("", is_disputed: false) == [:cut(:in_header)]
  expect find_flaws("To: a\n", is_disputed: false) == [:cut(:in_header)]
  expect find_flaws(each("To: a\nSubj", "To: a\r\nSubj\r\n\r"), is_disputed: false)
    == [:cut(:in_header), :malformed(:stray_line)]
  expect find_flaws("To: a\n\nh", is_disputed: false) == [:cut(:in_line)]
  body = each("aGVsb", "aGVsbG", "aGVsbG8")
  expect find_flaws("{base64_header}{body}\n", is_disputed: false) == [:cut(:in_base64)]
}

const uuencoded = "Content-Transfer-Encoding: x-uuencode\n\nbegin 644 a\n#86)C\n`\nend\n"
const quoted_header = "Content-Transfer-Encoding: quoted-printable\n\n"

test "a cut shows in uuencode and quoted-printable too" {
  message = each(uuencoded.trim_suffix("`\nend\n"), "{quoted_header}caf=C\n")
  expect find_flaws(message, is_disputed: false) != []
}

test "wherever an encoded body is cut, it's complete only if it can still be decoded" {
  whole = each(uuencoded, "{base64_header}aGVs\nbG8=\n", "{quoted_header}caf=C3=A9=\n =3D\n")
    .replace("\n", each("\n", "\r\n"))
  for size in mime.Headers.parse(whole).raw.size + 1..=whole.size {
    message = "{whole[..size].trim_end()}\n"
    part = mime.parse(message, parse_limits).0
    is_decoded = {
      _ = part.decoded_body_strict()
      true
    } catch _ {
      false
    }

    expect find_flaws(message, is_disputed: false).is_empty() == is_decoded
  }
}

test "a stray = in quoted-printable is no sign of a cut" {
  expect find_flaws("{quoted_header}{each("a=1\nb\n", "a=x\n")}", is_disputed: false) == []
}

test "a multipart's own body is never taken for Base64" {
  expect find_flaws("Content-Transfer-Encoding: base64\n{multipart}", is_disputed: false) == []
}

test "a malformed message is incomplete" {
  expect find_flaws("To: a\nDear Ann,\n\nhi\n", is_disputed: false) == [:malformed(:stray_line)]
}

test "a message may have more parts than the parser allows by default" {
  message = multipart.replace("--b--", "{"--b\n\nx\n".repeat(10_001)}--b--")
  expect find_flaws(message, is_disputed: false) == []
}

test "a length only counts against a message with no parts that would be complete" {
  lengths = [Length { size: 900 }]
  expect find_flaws("To: a\n\n{each("", "hi\n")}", is_disputed: false, lengths) == [:cut(:in_body)]

  message = each(multipart, "To: a\n\nh", "To: a\n", "To: a\nDear Ann,\n\nhi\n")
  is_disputed = each(false, true)
  expect find_flaws(message, is_disputed, lengths) == find_flaws(message, is_disputed)
}
