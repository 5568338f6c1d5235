import ./samples { crlf, monday, tuesday }

const plain = "{monday}Message-ID: <1>\n"
const multipart = "{plain}Content-Type: multipart/mixed; boundary=b\n"
const second = "{tuesday}Message-ID: <2>\n\ntwo\n"
const patch = "From 1a2b Mon Sep 17 00:00:00 2001\nSubject: [PATCH]\n\n+two\n"

fn with_length(header: Str, body: Str) -> Text { "{header}Content-Length: {body.size}\n\n{body}\n" }

// Returns the first line of each hidden message, and "?" if there may be more.
fn hidden_in(stored: Str, others: [Text] = []) -> List<Text> {
  copies = (others + [stored]).map(one => readings.read(one) else panic("it's one message"))
  hidden = find_hidden(stored, 0, id => copies.filter(one => Identity.of(one[0].bytes) == id))
  lines: List<Text> = hidden.starts.map(start => "{stored[start.offset..].cut('\n').0}\n")
  if hidden.may_be_more { lines + ["?"] } else { lines }
}

test "another copy that goes on differently shows where a copy was cut" {
  stored = with_length(plain, "on\n\n{second}")
  expect hidden_in(stored, ["{plain}\n{each("one\n", "on\nand on\n", "on\n\nFrom me\n")}\n"])
    == [tuesday]
}

test "so does a closing boundary that never comes" {
  expect hidden_in(with_length(multipart, "--b\n\non\n\n{second}")) == [tuesday]

  same_boundary = "{multipart.replace(monday, tuesday).replace("<1>", "<2>")}\n--b\n\ntwo\n--b--\n"
  expect hidden_in(with_length(multipart, "--b\n\non\n\n{same_boundary}")) == [tuesday]
}

test "a length that's too long doesn't add a message after the closing boundary" {
  expect hidden_in(with_length(multipart, "--b\n\none\n--b--\n\n{second}")) == [tuesday]
}

test "a patch stays in its message, even one that's cut" {
  expect hidden_in(with_length(each(plain, multipart), "--b\n\n{patch}\n{patch}")) == []
}

test "an attached mbox stays in its message, even with a cut message in it" {
  cut = "{tuesday}Message-ID: <3>\nContent-Type: multipart/mixed; boundary=c\n\n--c\n\nth\n"
  text = each("", "> {tuesday}--b\n\n")
  expect hidden_in(with_length(multipart, "--b\n\n{text}{cut}\n{second}--b--\n")) == []
}

test "a message that's pasted into plain text stays there, but in doubt" {
  stored = with_length(plain, "Look:\n\n{second}")
  expect hidden_in(stored) == ["?"]

  // Other copies of it show nothing, wherever they're cut, and nor does one that's disputed.
  quoted = "{plain}\nLook:\n\n>{second}"
  for size in plain.size..=quoted.size {
    expect hidden_in(stored, [quoted[..size], "{quoted[..size]}\n\n"]) == ["?"]
  }

  expect hidden_in(stored, ["{plain}\nSee this.\n\n"]) == ["?"]
}

test "a separator in mid-line counts on the same signs" {
  expect hidden_in("{plain}\n>From me and y{second}\n", ["{plain}\n>From me and you\n\n"])
    == [tuesday]
  expect hidden_in("{multipart}\n--b\n\non{second}\n") == [tuesday]
  expect hidden_in("{plain}\non{second}\n") == ["?"]
  expect hidden_in("{multipart}\n--b\n\nmail = '''{second}'''\n--b--\n\n", [second]) == []
}

test "a copy that's cut before its Message-ID ends where another copy of the next message starts" {
  stored = "{monday}Received: by exa{second}\n"
  expect hidden_in(stored, [second]) == [tuesday]
  expect hidden_in(stored, [stored]) == ["?"]
}

test "ordinary text isn't taken for a separator in mid-line, even in a cut copy" {
  text = each(
    "Subject: Mail From bob@example.com\nMessage-ID: <2>\n\ntwo\n",
    "> {second.replace("\n", "\n> ")}",
    ">{second}",
    "It began with {tuesday}and went on.\n",
  )
  expect hidden_in("{multipart}\n--b\n\n{text}", [second]) == []
}

test "a separator still counts after a cut in any other field, or in such a field's value" {
  cut = each(
    "X-Mail-from: ",
    "Mail-from-X: ",
    "Mail-from: x",
    "Mail-from: From a",
    "Mail-from:\n\n ",
  )
  expect hidden_in("{multipart}{cut}{second}\n") == [tuesday]
}

test "another program's copy shows nothing unless --by-body would line it up" {
  stored = "{plain}To: c\n\non{second}\n"
  expect hidden_in(stored, ["{plain}Lines: 1\nTo: c\n\none\n\n"]) == [tuesday]

  other = each("To: d\n\none\n\n", "To: c\n\nfour\n\n", "To: c\n\no", "To: c\n\non{second}\n", "To")
  expect hidden_in(stored, ["{plain}Lines: 1\n{other}"]) == ["?"]
}

test "it also shows where a message starts, unless it has the same doubtful header" {
  stored = "{monday}Received: by exa{second}\n"
  expect hidden_in(stored, [crlf(second)]) == [tuesday]
  expect hidden_in(stored, [crlf(stored)]) == ["?"]

  after_id = "{plain}Received: by exa{second}\n"
  expect hidden_in(after_id, [crlf(after_id)]) == ["?"]
}
