// These tests run the real main on a simulated machine.
import extra/mime
import server/scenarios { CommandResult, read_file, run_command, start_command, write_file }
import ./model { Separator }
import ./runs/helpers {
  expect_refusal, expect_run, hiding_problem, one_complete, take_archive, take_saved, with_archives,
}
import ./runs/jumbles { Piece, jumble }
import ./samples { archive_of, monday, tuesday }

test "each message comes from the archive that has more of it, oldest first" with scenarios {
  expect_run(
    [
      "{tuesday}Message-ID: <1>\n\none\n>From me\n\n{tuesday}Message-ID: <2>\n\ntw",
      "{monday}Message-ID: <2>\nStatus: RO\n\ntwo\n\n{tuesday}Message-ID: <1>\n\non\n\n",
    ],
    saved: "{monday}Message-ID: <2>\n\ntwo\n\n{tuesday}Message-ID: <1>\n\none\n>From me\n\n",
  )
}

test "a disputed message ends at the dispute" with scenarios {
  expect_run(
    [
      "{monday}Message-ID: <1>\n\ncafe au lait\n\n",
      "{monday}Message-ID: <1>\n\ncaf=C3=A9 au lait\n\n",
    ],
    saved: "{monday}Message-ID: <1>\n\ncaf\n\n",
  )
}

test "the date that's given to an undated message doesn't replace its real one" with scenarios {
  whole = "{monday}Message-ID: <1>\n\nhello\n\n"
  expect_run(["From - Thu Jan  1 00:00:00 1970\nMessage-ID: <1>\n\nhel\n\n", whole], saved: whole)
}

test "mail with no Message-ID is kept, once" with scenarios {
  expect_run(
    ["{monday}To: c\n\none\n\n{tuesday}To: c\n\ntwo\n\n", "{monday}To: c\nStatus: O\n\none\n\n"],
    saved: "{monday}To: c\n\none\n\n{tuesday}To: c\n\ntwo\n\n",
  )
}

test "a folder's own data isn't mail, and an archive may be empty" with scenarios {
  folder_data = "X-IMAP: 1 2\nSubject: DON'T DELETE THIS MESSAGE -- FOLDER INTERNAL DATA\n\nhi\n\n"
  expect_run(["{monday}{folder_data}", ""], saved: "")

  // Anywhere else, it's a message that someone sent.
  archive = "{monday}To: c\n\nhi\n\n{tuesday}{folder_data}"
  expect_run([archive, ""], saved: archive)
}

test "mail with an X-IMAP field isn't taken for a folder's own data" with scenarios {
  archive = "{monday}Message-ID: <1>\nX-IMAP: yes\nSubject: Lunch\n\nhi\n\n"
  expect_run([archive, ""], saved: archive)
}

test "a message that starts with an old From line is matched, even with a Content-Length"
    with scenarios {
  start = "{monday}>{tuesday}Message-ID: <1>\n"
  expect_run(["{start}Content-Length: 6\n\nhello\n\n", "{start}\nhel"], saved: "{start}\nhello\n\n")
}

test "a long last line isn't taken for a separator, wherever it says From" with scenarios {
  message = "{monday}To: c\n\nxFrom {"y".repeat(each(994..=996))}"
  expect_run([message, ""], saved: "{message}\n\n")
}

test "a separator line that's cut off isn't added to the message before it" with scenarios {
  whole = "{monday}Message-ID: <1>\n\nhi\n\n"
  cut = each("From ", "From bob", "From bob@example.com Tue Jan  7 09:0")
  with_archives("{whole}{cut}", cut, () => {
    result = run_command("a b -o new")
    warning = "is cut off in the From line of a message"
    expect result.stderr == "reassemble: a {warning}\nreassemble: b {warning}\n"
    expect result.exit_code == 0
    expect read_file("new") == whole
  })
}

test "an archive that's cut at any byte takes nothing from a whole one" with scenarios {
  line_end = each("\n", "\r\n")
  first = "Message-ID: <1>\nX-UID: 4\nTo: c\n\n>From me\n\nbye\n".replace("\n", line_end)
  second = "Message-ID: <2>\n\nhi\n".replace("\n", line_end)
  whole = "{monday}{first}{line_end}{tuesday}{second}{line_end}"
  with_archives(whole, "", () => {
    expect run_command("a -o new").exit_code == 0
    expected = take_archive()
    for size in "From ".size..whole.size {
      write_file("b", whole[..size])
      report = run_command("a b -o new").stdout
      expect not report.contains("disputed")

      // A copy that's cut before its Message-ID ends is kept as a message of its own, and the first
      // bytes after a message can't be told from more of it. Otherwise the cut copy adds nothing.
      rebuilt = take_archive()
      last_line = whole[..size].cut_last('\n').1 else ""
      is_doubtful = last_line == "\r" or (last_line != "" and "From".starts_with(last_line))
      if report.contains("(no Message-ID)") or is_doubtful {
        expect rebuilt.contains(
          "To: c{line_end}{line_end}>From me{line_end}{line_end}bye{line_end}"
        )
        expect rebuilt.contains(second)
      } else {
        expect rebuilt == expected
      }
    }
  })
}

test "what an archive wrote just before a cut is no dispute once the line is ended" with scenarios {
  whole = "{monday}Message-ID: <1>\nStatus: RO\nTo: c\n\nhello\n>From me\nbye\n\n"
  cut = each(
    "{whole.cut_text("us: RO").0}\n\n",
    "{whole.cut_text("om me").0}\n\n",
    "{whole.cut_text("lo\n").0}\n\nFr",
  )
  expect_run([cut, whole], saved: whole.replace("Status: RO\n", ""))
}

test "a cut is no dispute when it decides whether a Content-Length fits" with scenarios {
  line_end = each("\n", "\r\n")
  body = each(">From me\nFrom you\nbye\n", ">From me\n\n{tuesday}bye\n").replace("\n", line_end)
  quoted = body.replace("From ", ">From ")

  // The length only fits the quoted body once that's cut, and only fits the other until it is.
  header = "Message-ID: <1>\nContent-Length: {body.size}\n\n".replace("\n", line_end)
  first = "{monday}{header}{each(body, quoted)}{line_end}"
  whole = "{first}{tuesday}Message-ID: <2>\n\nhi\n\n"
  message = "Message-ID: <1>{line_end}{line_end}{body}"
  with_archives(whole, "", () => {
    for size in monday.size + "Message-ID: <1>".size..=first.size + "From bob".size {
      write_file("b", whole[..size])
      report = run_command("a b -o new").stdout
      expect not report.contains("disputed")

      // The first bytes after a message can't be told from more of it.
      saved = take_saved()[0]
      expect saved.starts_with(message)
      is_doubtful = whole[..size] == first.trim_suffix("\n") or 0 < size - first.size < "From ".size
      if not is_doubtful {
        expect saved == message and report.starts_with("<1>: complete")
      }
    }
  })
}

test "the report says what each copy gave, what's disputed and what's missing" with scenarios {
  parts =
    "Content-Type: multipart/mixed; boundary=b\n\n--b\n\none\n--b\nContent-Type: image/png\n\nxy"
  a = "{monday}Message-ID: <1>\n\nhello\n\n{monday}Message-ID: <2>\n\ncafe\n\n{monday}Subject: Lu"
  b = "{monday}Message-ID: <2>\n\ncaf=C3=A9\n\n{monday}Message-ID: <1>\n\nhe\n\n"
    + "{monday}Message-ID: <3>\n{parts}"
  report = """
    <1>: complete, 23 bytes
      a #1: contributed 23 of its 23 bytes, 4 found in no other copy
      b #2: contributed 19 of its 19 bytes

    <2>: incomplete, 20 bytes
      a #2: contributed 20 of its 22 bytes
      b #1: contributed 20 of its 27 bytes
      disputed at offset 20, after "Message-ID: <2>\\n\\ncaf":
        a #2 has "e\\n"
        b #1 has "=C3=A9\\n"
      missing: the rest of part 1 (text/plain)

    <3>: incomplete, 99 bytes
      b #3: contributed 99 of its 99 bytes
      problem: it ends in the middle of a line
      problem: a message ends before its closing boundary, so its last part may be truncated
      missing: the rest of part 2 (image/png)
      missing: a closing boundary, and any other parts before it

    (no Message-ID): incomplete, 11 bytes
      a #3: contributed 11 of its 11 bytes
      problem: it ends in its header
      missing: the rest of the header
      missing: the body

    4 messages: 1 complete, 3 incomplete

    """
  with_archives(a, b, () => {
    expect run_command("b a -o new") == CommandResult { exit_code: 1, stdout: report }
  })
}

test "a body that's shorter than its Content-Length is incomplete" with scenarios {
  report = """
    <1@x>: incomplete, 28 bytes
      a #1: contributed 28 of its 28 bytes
      problem: its body is shorter than its Content-Length says
      missing: the rest of part 1 (text/plain)

    <2@x>: incomplete, 34 bytes
      a #2: contributed 28 of its 28 bytes
      b #1: contributed 34 of its 34 bytes, 6 found in no other copy
      problem: its body is shorter than its Content-Length says
      missing: the rest of part 1 (text/plain)

    2 messages: 0 complete, 2 incomplete

    """
  expect_run(
    [
      archive_of([
        "Message-ID: <1@x>\nContent-Length: 20\n\nDear Ann\n",
        "Message-ID: <2@x>\nContent-Length: 500\n\nDear Bob\n",
      ]),
      archive_of(["Message-ID: <2@x>\n\nDear Bob\nHello\n"]),
    ],
    saved: archive_of([
      "Message-ID: <1@x>\n\nDear Ann\n",
      "Message-ID: <2@x>\n\nDear Bob\nHello\n",
    ]),
    result: CommandResult { exit_code: 1, stdout: report },
  )
}

test "a Content-Length shows no cut if it's met, outdone, on a multipart or not a number"
    with scenarios {
  multipart = "Message-ID: <3@x>\nContent-Type: multipart/mixed; boundary=b\n"
  report = """
    <1@x>: complete, 34 bytes
      a #1: contributed 28 of its 28 bytes
      b #1: contributed 34 of its 34 bytes, 6 found in no other copy

    <2@x>: complete, 28 bytes
      a #2: contributed 28 of its 28 bytes
      b #2: contributed 28 of its 28 bytes

    <3@x>: complete, 75 bytes
      a #3: contributed 75 of its 75 bytes

    <4@x>: complete, 28 bytes
      a #4: contributed 28 of its 28 bytes

    4 messages: 4 complete, 0 incomplete

    """
  expect_run(
    [
      archive_of([
        "Message-ID: <1@x>\nContent-Length: 15\n\nDear Ann\n",
        "Message-ID: <2@x>\nContent-Length: 900\n\nDear Bob\n",
        "{multipart}Content-Length: 900\n\n--b\n\nhi\n--b--\n",
        "Message-ID: <4@x>\nContent-Length: lots\n\nDear Dee\n",
      ]),
      archive_of([
        "Message-ID: <1@x>\n\nDear Ann\nHello\n",
        "Message-ID: <2@x>\nContent-Length: 9\n\nDear Bob\n",
      ]),
    ],
    saved: archive_of([
      "Message-ID: <1@x>\n\nDear Ann\nHello\n",
      "Message-ID: <2@x>\n\nDear Bob\n",
      "{multipart}\n--b\n\nhi\n--b--\n",
      "Message-ID: <4@x>\n\nDear Dee\n",
    ]),
    result: CommandResult { stdout: report },
  )
}

test "messages whose IDs differ only in parentheses aren't merged" with scenarios {
  messages: List<Text> = [
    "Message-ID: <a(1)@b>\n\none\n",
    "Message-ID: <a(2)@b>\n\ntwo\n",
    "Message-ID: <c@b> (ours)\n\nsix\n",
  ]
  report = """
    <a(1)@b>: complete, 26 bytes
      a #1: contributed 26 of its 26 bytes

    <a(2)@b>: complete, 26 bytes
      a #2: contributed 26 of its 26 bytes

    <c@b>: complete, 30 bytes
      a #3: contributed 30 of its 30 bytes

    3 messages: 3 complete, 0 incomplete

    """
  expect_run([archive_of(messages), ""], saved: archive_of(messages), result: CommandResult {
    stdout: report,
  })
}

test "a finished last line of F is the copy's own, though a quoted one gives way" with scenarios {
  report = """
    <1@x>: incomplete, 26 bytes
      a #1: contributed 26 of its 28 bytes
      b #1: contributed 26 of its 28 bytes
      disputed at offset 26, after "ssage-ID: <1@x>\\n\\nGrade:\\n":
        a #1 has "F\\n"
        b #1 has "A\\n"
      missing: the rest of part 1 (text/plain)

    <2@x>: complete, 33 bytes
      a #2: contributed 25 of its 25 bytes
      b #2: contributed 33 of its 33 bytes, 8 found in no other copy

    2 messages: 1 complete, 1 incomplete

    """
  expect_run(
    [
      archive_of(["Message-ID: <1@x>\n\nGrade:\nF\n", "Message-ID: <2@x>\n\nHello\n>Fro\n"]),
      archive_of(["Message-ID: <1@x>\n\nGrade:\nA\n", "Message-ID: <2@x>\n\nHello\n>From me\n"]),
    ],
    saved: archive_of(["Message-ID: <1@x>\n\nGrade:\n", "Message-ID: <2@x>\n\nHello\n>From me\n"]),
    result: CommandResult { exit_code: 1, stdout: report },
  )
}

test "it exits with 0 if all is complete, and a sender can't control the terminal" with scenarios {
  report = "<\u{fffd}[2J>: complete, 20 bytes\n  a #1: contributed 20 of its 20 bytes\n"
  with_archives("{monday}Message-ID: <\u{1b}[2J>\n\n\n", "", () => {
    expect run_command("a -o new") == CommandResult { stdout: "{report}{one_complete}" }
  })
}

test "the archive is saved even if nobody reads the report" with scenarios {
  with_archives("{monday}To: c\n\nhi\n\n", "", () => {
    process = start_command("a -o new")
    process.close_output()
    expect process.wait_for_exit(1m) == 3
    expect read_file("new") == read_file("a")
  })
}

test "nothing is written unless every archive can be read" with scenarios {
  with_archives("{monday}To: c\n\n", "Dear Ann,\n", () => {
    expect_refusal("a b -o new", "\"b\": it isn't an mbox file")
    expect_refusal("a c -o new", "\"c\": no such file or folder")
    expect run_command("-o new").exit_code == 2
    expect run_command("a").exit_code == 2
    expect read_file("new") is none
  })
}

test "an archive whose lines end in CR alone doesn't pass for one cut line" with scenarios {
  with_archives("{monday}To: c\n\nhi\n".replace("\n", "\r"), "", () => {
    expect_refusal("a -o new", "\"a\": it isn't an mbox file")
  })
}

// The copy has its true length, and is cut at each byte of its body. Its archive may stop there, or
// end the line and go on. Another copy may be cut in that length's digits.
test "a plain message is complete just when its archive has all that its length counts"
    with scenarios {
  line_end = each("\n", "\r\n")
  body = "Dear Ann,\n\nhello\n".replace("\n", line_end)
  name = each("Content-Length: ", "content-length :", "Content-Length:\n\t0")
  header = "{monday}Message-ID: <1>\n{name}{body.size}\n\n".replace("\n", line_end)
  other = header[..header.trim_end().size - 1]
  next = each<Text?>(none, "", "{tuesday}Message-ID: <2>\n\ntwo\n\n")
  with_archives("", each("", other, "{other}{line_end}{line_end}"), () => {
    for size in 1..=body.size {
      var stored: Text = body[..size]
      if next is not none {
        stored.add(line_end.repeat(if stored.ends_with("\n") { 1 } else { 2 }))
      }

      write_file("a", "{header}{stored}{next else ""}")
      result = run_command("a b -o new{size}")
      expect result.stdout.starts_with("<1>: complete") == (stored.size >= body.size)
      expect result.stdout.contains("  missing: ") == (stored.size < body.size)
      expect result.exit_code == if stored.size < body.size { 1 } else { 0 }
    }
  })
}

// No field that a sender or a mail program adds makes a letter go missing, wherever it's filed.
test "a letter is saved whatever other fields it has" with scenarios {
  name = each(model.archive_fields + ["X-IMAP", "x-imap", "Subject"])
  value = each("1 2", "DON'T DELETE THIS MESSAGE -- FOLDER INTERNAL DATA")
  with_archives("{monday}Message-ID: <1>\n{name}: {value}\n\nhi\n\n", "", () => {
    expect run_command("a -o new").stdout.starts_with("<1>: complete")
    expect take_archive().ends_with("\n\nhi\n\n")
  })
}

// The copy is cut at each byte after its Message-ID. Then its archive ends the line and begins
// another message, and is cut again. What's rebuilt from that archive alone mustn't do harm either.
test "a copy that's cut twice, or rebuilt before, takes nothing from a whole one" with scenarios {
  line_end = each("\n", "\r\n")
  next = each("", "\n", "\nF", "\nFrom", "\nFrom bob").replace("\n", line_end)
  start = "{monday}Message-ID: <1>\n".replace("\n", line_end)
  rest = "X-UID: 4\nTo: c\n\n>From me\n>>From you\nbye\n".replace("\n", line_end)
  with_archives("{start}{rest}{line_end}", "", () => {
    expect run_command("a -o whole").exit_code == 0

    // The first bytes after a whole message can't be told from more of it.
    for size in 0..rest.size - if next.contains("F") { line_end.size } else { 0 } {
      cut = "{start}{rest[..size]}"
      if cut.ends_with("bye\r") { continue }  // There's no guess between two last line endings.

      write_file("b", "{cut}{if cut.ends_with("\n") { "" } else { line_end }}{next}")
      _ = run_command("b -o c{size}")
      for other in ["b", "c{size}"] {
        expect run_command("a {other} -o new").exit_code == 0
        expect take_archive() == read_file("whole")
      }
    }
  })
}

test "rebuilding in two runs gives the same archive as in one, whatever the dates" with scenarios {
  a = "{each(Separator.all).line()}\nMessage-ID: <1>\n\nhel\n\n{monday}Message-ID: <2>\n\ntwo\n\n"
  with_archives(a, "{each(Separator.all).line()}\nMessage-ID: <1>\n\nhello\n\n", () => {
    for command in ["a b -o once", "a -o c", "c b -o twice"] {
      expect run_command(command).exit_code == 0
    }

    expect read_file("twice") == read_file("once")
  })
}

test "damage after the first line never stops a run" (a: List<Piece>, b: List<Piece>)
    with scenarios {
  with_archives(monday + jumble(a), monday + jumble(b), () => {
    result = run_command("a b -o new")
    expect result.exit_code <= 1

    // The report has a paragraph for each saved message, which says truly whether it's complete.
    saved = take_saved()
    paragraphs = result.stdout.split_text("\n\n")
    expect paragraphs.size == saved.size + 1
    for index, message in saved {
      if paragraphs[index].contains(": complete, ") {
        expect paragraphs[index].contains(": complete, {message.size.with_commas()} bytes\n")
        expect mime.parse(message, mime.Limits {}).1 == []
      }

      // It says that there may be another inside just when one of its copies has that warning.
      is_warned = paragraphs[index].lines()[1..].any(line => {
        result.stderr.contains(": {line.cut(':').0.trim()} may be a cut message")
      })

      expect "{paragraphs[index]}\n".contains(hiding_problem) == is_warned
      expect not (is_warned and paragraphs[index].contains(": complete, "))
    }
  })
}
