// Mail that follows a cut, where the mbox reader takes it for more of the cut copy.
import extra/mbox
import server/scenarios { CommandResult, read_file, run_command, write_file }
import ../samples {
  archive_of, cut_noon_mail, monday, noon_mail, parts_mail, second_mail, sent, tuesday,
}
import ./helpers {
  expect_run, hiding_problem, hiding_warning, take_archive, take_saved, with_archives,
}
import ./letters { Letter, Offset }

// ## Finding it

test "a cut copy's Content-Length doesn't take in the next message" with scenarios {
  second = "{tuesday}Message-ID: <2>\n\ntwo\n"
  body = "one\n{"x".repeat(second.size)}\n"
  start = "{monday}Message-ID: <1>\nContent-Length: {body.size}\n\n"
  expect_run(
    ["{start}one\n\n{second}\n", "{start}{body}\n"],
    saved: "{monday}Message-ID: <1>\n\n{body}\n{second}\n",
  )
}

test "mail that's added straight after a cut isn't part of the cut line" with scenarios {
  first = "{monday}Message-ID: <1>\n\nhello\n\n"
  second = "{tuesday}Message-ID: <2>\n\ntwo\n\n"
  expect_run(["{first.cut_text("lo").0}{second}", first], saved: "{first}{second}")
}

test "a whole copy from another program shows a cut, with or without the option" with scenarios {
  gmail = "X-GM-THRID: 7\n{noon_mail}"
  found = """
    <2@x>: complete, 40 bytes
      a #2: contributed 40 of its 40 bytes

    """
  joined = """
    <1@x>: complete, 69 bytes
      a #1: contributed 14 of its 14 body bytes
      b #1: contributed 24 of its 24 body bytes, 10 found in no other copy
      lined up by body, with the header and line endings of b #1

    {found}
    2 messages: 2 complete, 0 incomplete

    """
  disputed = """
    <1@x>: incomplete, 0 bytes
      a #1: contributed 0 of its 45 bytes
      b #1: contributed 0 of its 69 bytes
      disputed at offset 0, after "":
        a #1 has "Message-ID: <1@x>\\nSubjec"
        b #1 has "X-GM-THRID: 7\\nMessage-ID"
      missing: the rest of the header
      missing: part 1 (text/plain)

    {found}
    2 messages: 1 complete, 1 incomplete

    """
  with_archives("{monday}{cut_noon_mail}{monday}{second_mail}\n", archive_of([gmail]), () => {
    expect run_command("a b --out new --by-body") == CommandResult { stdout: joined }
    expect take_saved() == [gmail, second_mail]
    expect run_command("a b --out new") == CommandResult { exit_code: 1, stdout: disputed }
    expect take_saved() == ["", second_mail]
  })
}

// The copy is cut at each byte after its Message-ID, and either program's may have the extra field.
test "wherever a copy is cut, the next message is saved if any program has it whole"
    with scenarios {
  (line_end, whole_end) = each(("\n", "\n"), ("\n", "\r\n"), ("\r\n", "\n"))
  (field, whole_field) = each(("", "X-Mailbox-Line: {sent}"), ("Received: by one\n", ""))
  message = each(noon_mail, parts_mail.replace("<3@x>", "<1@x>"), "Message-ID: <1@x>\nTo: c\n\n")
  cut = "{field}{message}".replace("\n", line_end)
  whole = "{whole_field}{message}".replace("\n", whole_end)
  with_archives("", "{sent}{whole}{whole_end}", () => {
    for size in cut.cut('>').0.size + 1..cut.trim_end().size {
      write_file("a", "{sent}{cut[..size]}{sent}{second_mail}\n")
      expect run_command("a b -o new").stderr == ""
      expect take_saved()[1..] == [second_mail]
      expect run_command("a b -o new --by-body").exit_code == 0
      expect take_saved() == [whole, second_mail]
    }
  })
}

// Generated offsets are mostly small, so this tries each one, even before the Message-ID.
test "wherever a copy is cut, the message that's joined to it is saved whole" with scenarios {
  line_end = each("\n", "\r\n")
  first = "To: c\nMessage-ID: <1>\nX-UID: 4\n\nhi\n> bye\n".replace("\n", line_end)
  second = "Message-ID: <2>\n\ntwo\n".replace("\n", line_end)
  with_archives("{monday}{first}{line_end}{tuesday}{second}{line_end}", "", () => {
    for size in 0..first.trim_end().size {
      if first[..size].ends_with("\n>") { continue }

      write_file("b", "{monday}{first[..size]}{tuesday}{second}{line_end}")
      report = run_command("a b -o new{size}").stdout
      expect report.contains("<1>: complete, {first.size - "X-UID: 4{line_end}".size} bytes")
      expect report.contains("<2>: complete, {second.size} bytes")
      expect report.contains("  b #2: contributed {second.size} of its {second.size} bytes\n")
    }
  })
}

test "a copy that's cut before its Message-ID ends where a known message starts" with scenarios {
  report = """
    (no Message-ID): incomplete, 16 bytes
      a #1: contributed 16 of its 16 bytes
      problem: it ends in its header
      missing: the rest of the header
      missing: the body

    <2@x>: complete, 40 bytes
      a #2: contributed 40 of its 40 bytes
      b #1: contributed 40 of its 40 bytes

    2 messages: 1 complete, 1 incomplete

    """
  next = "{tuesday}{second_mail}\n"
  expect_run(
    ["{monday}Received: by exa{next}", next],
    saved: "{monday}Received: by exa\n\n{next}",
    result: CommandResult { exit_code: 1, stdout: report },
  )
}

test "a closing boundary ends a copy whose length fits, unless text comes after it" with scenarios {
  start = "Content-Type: multipart/mixed; boundary=b\n"
  parts = "--b\n\none\n--b--\n"
  also = "Also:\n{sent}Message-ID: <4@x>\n\nFourth.\n"
  report = """
    <1@x>: complete, 76 bytes
      a #1: contributed 76 of its 76 bytes

    <2@x>: complete, 40 bytes
      a #2: contributed 40 of its 40 bytes

    <3@x>: incomplete, 143 bytes
      b #1: contributed 143 of its 143 bytes
    {hiding_problem}
    3 messages: 2 complete, 1 incomplete

    """
  expect_run(
    [
      "{sent}Message-ID: <1@x>\n{start}Content-Length: 90\n\n{parts}\n{sent}{second_mail}\n",
      "{sent}Message-ID: <3@x>\n{start}Content-Length: 82\n\n{parts}{also}\n",
    ],
    saved: "{sent}Message-ID: <1@x>\n{start}\n{parts}\n{sent}{second_mail}\n"
      + "{sent}Message-ID: <3@x>\n{start}\n{parts}{also.replace("From ", ">From ")}\n",
    result: CommandResult { exit_code: 1, stdout: report, stderr: hiding_warning("b #1") },
  )
}

// `overrun` is how many of the next messages a cut copy's Content-Length happens to span.
// `is_joined` means that the next message starts straight after the cut, even in mid-line.
type Filed { letter: Letter, cut: Offset? = none, overrun: Overrun = 0, is_joined: Bool = false }
type Overrun = Int where 0 <= it <= 2
type Mailbox = List<Filed> where it.size <= 5

fn Filed.whole(self, number: Int, line_end: Str) -> Text {
  "{monday}Message-ID: <{number}>\n{@letter.rest.replace("\nFrom ", "\n>From ")}\n".replace(
    "\n",
    line_end,
  )
}

// A cut always loses more than line endings, and never the Message-ID.
fn Filed.stored(self, number: Int, line_end: Str, later: [Text]) -> Text {
  whole = @whole(number, line_end)
  cut = @cut else return whole
  id_end = whole.cut('>').0.size + ">{line_end}".size
  var rest: Text = whole[id_end..id_end + cut % (whole.trim_end().size - id_end)]

  // No program could tell a separator that comes after just a ">" from a quoted line.
  if @is_joined and not rest.ends_with("\n>") { return "{whole[..id_end]}{rest}" }

  if not rest.ends_with("\n") { rest.add(line_end) }
  rest.add(line_end)

  body = "{line_end}{rest}".cut_text("{line_end}{line_end}").1 else panic("it has an empty line")
  length = body.size + later.first_items(@overrun).sum(one => one.size) - line_end.size
  "{whole[..id_end]}Content-Length: {length}{line_end}{rest}"
}

// One archive has all the mail, with some of it cut, and the other has just what was cut, but
// whole.
test "every message that an archive has whole is saved whole" (mailbox: Mailbox, is_crlf: Bool)
    with scenarios {
  line_end = if is_crlf { "\r\n" } else { "\n" }
  var damaged = List<Text>(), spares = "", all = "", false_alarms = 0, incomplete = 0
  for number, filed in reverse mailbox {
    damaged.insert(0, filed.stored(number, line_end, damaged))
    all.insert(0, filed.whole(number, line_end))
    if filed.cut is not none { spares.add(filed.whole(number, line_end)) }

    // A length that's made up to span later messages may be more than a letter's whole body.
    is_spanning = damaged[0].contains("Content-Length") and filed.overrun > 0 and damaged.size > 1
    length = damaged[0].cut_text("Content-Length: ").1?.words().first()?.to_int() else 0
    body = filed.letter.rest.cut_text("\n\n").1 else panic("it has one")
    is_alarm =
      is_spanning and filed.letter is not :nested and length > body.replace("\n", line_end).size
    if is_alarm { false_alarms += 1 }
    if is_alarm or filed.letter is :zeroed { incomplete += 1 }
  }

  with_archives(damaged.join(""), spares, () => {
    result = run_command("a b -o new")
    expect result.exit_code == if incomplete == 0 { 0 } else { 1 }
    expect result.stdout.ends_with(" complete, {incomplete} incomplete\n")
    expect result.stdout.count("shorter than its Content-Length") == false_alarms
    expect mbox.parse(take_archive()) == mbox.parse(all)
  })
}

// ## When nothing shows whether it's there

test "a message that may be hidden in another is kept there, with a warning" with scenarios {
  body = "one\n\n{tuesday}Message-ID: <2>\n\ntwo\n"
  with_archives("{monday}Message-ID: <1>\nContent-Length: {body.size}\n\n{body}\n", "", () => {
    expect run_command("a -o new").stderr == hiding_warning("a #1")
    expect read_file("new") == "{monday}Message-ID: <1>\n\n{body.replace("From ", ">From ")}\n"
  })
}

test "a message that may have another inside it is incomplete" with scenarios {
  joined =
    "Message-ID: <1@x>\n\nDear AnFrom a@x Mon Jan  6 09:00:00 2020\nMessage-ID: <2@x>\n\ntwo\n"
  report = "<1@x>: incomplete, 83 bytes\n  a #1: contributed 83 of its 83 bytes\n{hiding_problem}"
    + "\n1 message: 0 complete, 1 incomplete\n"
  expected = CommandResult { exit_code: 1, stdout: report, stderr: hiding_warning("a #1") }
  expect_run([archive_of([joined]), ""], saved: archive_of([joined]), result: expected)
}

test "the problem of another message inside comes after the others, and before what's missing"
    with scenarios {
  joined = "Dear An{tuesday}Message-ID: <2>\n\ntwo"
  (a, b, line) = each(
    ("Content-Length: 900\n\n{joined}\n", "\n", "Content-Length says"),
    ("\n{joined}", "\n", "in the middle of a line"),
    ("\n{joined}\n", "\nDear Bob\n", `b #1 has "Bob\n"`),
  )
  with_archives("{monday}Message-ID: <1>\n{a}", "{monday}Message-ID: <1>\n{b}", () => {
    expect run_command("a b -o new").stdout
      .contains("{line}\n{hiding_problem}  missing: the rest of part 1 (text/plain)\n\n")
  })
}

// No other copy has more of the cut message, though one may have as much, or less.
test "wherever a copy is cut, the next message never vanishes into a complete one" with scenarios {
  line_end = each("\n", "\r\n")
  first = "To: c\nMessage-ID: <1>\nX-UID: 4\n\nhi\n> bye\n".replace("\n", line_end)
  second = "{tuesday}Message-ID: <2>\n\ntwo\n\n".replace("\n", line_end)
  lost = each(0, 1, 100)
  with_archives("", "", () => {
    for size in 0..first.trim_end().size {
      if first[..size].ends_with("\n>") { continue }  // That makes the separator a quoted line.

      write_file("a", "{monday}{first[..max(size - lost, 0)]}")
      write_file("b", "{monday}{first[..size]}{second}")
      result = run_command("a b -o new{size}")
      if result.stdout.contains("  b #2: ") { continue }

      paragraph = result.stdout.split_text("\n\n").first_where(one => one.contains("  b #1: "))
      expect (paragraph else panic("it's reported")).contains(": incomplete, ")
      expect result.exit_code == 1
    }
  })
}
