// A cut copy takes nothing from a whole one, and its Content-Length may show the cut.
import server/scenarios { CommandResult, read_file, run_command, write_file }
import ../samples { archive_of, monday, tuesday }
import ./helpers { expect_run, take_archive, take_saved, with_archives }

// ## Beside a whole copy

test "a separator line that's cut off isn't added to the message before it" with scenarios {
  whole = "{monday}Message-ID: <1>\n\nhi\n\n"
  cut = each("From ", "From bob", "From bob@example.com Tue Jan  7 09:0")
  with_archives("{whole}{cut}", cut, () => {
    result = run_command("a b -o new")
    warning = "is cut off in the From line of a message"
    expect result.stderr == "reassemble: a {warning}\nreassemble: b {warning}\n"
    expect result.exit_code == 0
    expect read_file("new") == whole
  })
}

test "an archive that's cut at any byte takes nothing from a whole one" with scenarios {
  line_end = each("\n", "\r\n")
  first = "Message-ID: <1>\nX-UID: 4\nTo: c\n\n>From me\n\nbye\n".replace("\n", line_end)
  second = "Message-ID: <2>\n\nhi\n".replace("\n", line_end)
  whole = "{monday}{first}{line_end}{tuesday}{second}{line_end}"
  with_archives(whole, "", () => {
    expect run_command("a -o new").exit_code == 0
    expected = take_archive()
    for size in "From ".size..whole.size {
      write_file("b", whole[..size])
      report = run_command("a b -o new").stdout
      expect not report.contains("disputed")

      // A copy that's cut before its Message-ID ends is kept as a message of its own, and the first
      // bytes after a message can't be told from more of it. Otherwise the cut copy adds nothing.
      rebuilt = take_archive()
      last_line = whole[..size].cut_last('\n').1 else ""
      is_doubtful = last_line == "\r" or (last_line != "" and "From".starts_with(last_line))
      if report.contains("(no Message-ID)") or is_doubtful {
        expect rebuilt.contains(
          "To: c{line_end}{line_end}>From me{line_end}{line_end}bye{line_end}"
        )
        expect rebuilt.contains(second)
      } else {
        expect rebuilt == expected
      }
    }
  })
}

test "what an archive wrote just before a cut is no dispute once the line is ended" with scenarios {
  whole = "{monday}Message-ID: <1>\nStatus: RO\nTo: c\n\nhello\n>From me\nbye\n\n"
  cut = each(
    "{whole.cut_text("us: RO").0}\n\n",
    "{whole.cut_text("om me").0}\n\n",
    "{whole.cut_text("lo\n").0}\n\nFr",
  )
  expect_run([cut, whole], saved: whole.replace("Status: RO\n", ""))
}

test "a cut is no dispute when it decides whether a Content-Length fits" with scenarios {
  line_end = each("\n", "\r\n")
  body = each(">From me\nFrom you\nbye\n", ">From me\n\n{tuesday}bye\n").replace("\n", line_end)
  quoted = body.replace("From ", ">From ")

  // The length only fits the quoted body once that's cut, and only fits the other until it is.
  header = "Message-ID: <1>\nContent-Length: {body.size}\n\n".replace("\n", line_end)
  first = "{monday}{header}{each(body, quoted)}{line_end}"
  whole = "{first}{tuesday}Message-ID: <2>\n\nhi\n\n"
  message = "Message-ID: <1>{line_end}{line_end}{body}"
  with_archives(whole, "", () => {
    for size in monday.size + "Message-ID: <1>".size..=first.size + "From bob".size {
      write_file("b", whole[..size])
      report = run_command("a b -o new").stdout
      expect not report.contains("disputed")

      // The first bytes after a message can't be told from more of it.
      saved = take_saved()[0]
      expect saved.starts_with(message)
      is_doubtful = whole[..size] == first.trim_suffix("\n") or 0 < size - first.size < "From ".size
      if not is_doubtful {
        expect saved == message and report.starts_with("<1>: complete")
      }
    }
  })
}

// The copy is cut at each byte after its Message-ID. Then its archive ends the line and begins
// another message, and is cut again. What's rebuilt from that archive alone mustn't do harm either.
test "a copy that's cut twice, or rebuilt before, takes nothing from a whole one" with scenarios {
  line_end = each("\n", "\r\n")
  next = each("", "\n", "\nF", "\nFrom", "\nFrom bob").replace("\n", line_end)
  start = "{monday}Message-ID: <1>\n".replace("\n", line_end)
  rest = "X-UID: 4\nTo: c\n\n>From me\n>>From you\nbye\n".replace("\n", line_end)
  with_archives("{start}{rest}{line_end}", "", () => {
    expect run_command("a -o whole").exit_code == 0

    // The first bytes after a whole message can't be told from more of it.
    for size in 0..rest.size - if next.contains("F") { line_end.size } else { 0 } {
      cut = "{start}{rest[..size]}"
      if cut.ends_with("bye\r") { continue }  // There's no guess between two last line endings.

      write_file("b", "{cut}{if cut.ends_with("\n") { "" } else { line_end }}{next}")
      _ = run_command("b -o c{size}")
      for other in ["b", "c{size}"] {
        expect run_command("a {other} -o new").exit_code == 0
        expect take_archive() == read_file("whole")
      }
    }
  })
}

test "a finished last line of F is the copy's own, though a quoted one gives way" with scenarios {
  report = """
    <1@x>: incomplete, 26 bytes
      a #1: contributed 26 of its 28 bytes
      b #1: contributed 26 of its 28 bytes
      disputed at offset 26, after "ssage-ID: <1@x>\\n\\nGrade:\\n":
        a #1 has "F\\n"
        b #1 has "A\\n"
      missing: the rest of part 1 (text/plain)

    <2@x>: complete, 33 bytes
      a #2: contributed 25 of its 25 bytes
      b #2: contributed 33 of its 33 bytes, 8 found in no other copy

    2 messages: 1 complete, 1 incomplete

    """
  expect_run(
    [
      archive_of(["Message-ID: <1@x>\n\nGrade:\nF\n", "Message-ID: <2@x>\n\nHello\n>Fro\n"]),
      archive_of(["Message-ID: <1@x>\n\nGrade:\nA\n", "Message-ID: <2@x>\n\nHello\n>From me\n"]),
    ],
    saved: archive_of(["Message-ID: <1@x>\n\nGrade:\n", "Message-ID: <2@x>\n\nHello\n>From me\n"]),
    result: CommandResult { exit_code: 1, stdout: report },
  )
}

// ## Judged by its length

test "a body that's shorter than its Content-Length is incomplete" with scenarios {
  report = """
    <1@x>: incomplete, 28 bytes
      a #1: contributed 28 of its 28 bytes
      problem: its body is shorter than its Content-Length says
      missing: the rest of part 1 (text/plain)

    <2@x>: incomplete, 34 bytes
      a #2: contributed 28 of its 28 bytes
      b #1: contributed 34 of its 34 bytes, 6 found in no other copy
      problem: its body is shorter than its Content-Length says
      missing: the rest of part 1 (text/plain)

    2 messages: 0 complete, 2 incomplete

    """
  expect_run(
    [
      archive_of([
        "Message-ID: <1@x>\nContent-Length: 20\n\nDear Ann\n",
        "Message-ID: <2@x>\nContent-Length: 500\n\nDear Bob\n",
      ]),
      archive_of(["Message-ID: <2@x>\n\nDear Bob\nHello\n"]),
    ],
    saved: archive_of([
      "Message-ID: <1@x>\n\nDear Ann\n",
      "Message-ID: <2@x>\n\nDear Bob\nHello\n",
    ]),
    result: CommandResult { exit_code: 1, stdout: report },
  )
}

test "a Content-Length shows no cut if it's met, outdone, on a multipart or not a number"
    with scenarios {
  multipart = "Message-ID: <3@x>\nContent-Type: multipart/mixed; boundary=b\n"
  report = """
    <1@x>: complete, 34 bytes
      a #1: contributed 28 of its 28 bytes
      b #1: contributed 34 of its 34 bytes, 6 found in no other copy

    <2@x>: complete, 28 bytes
      a #2: contributed 28 of its 28 bytes
      b #2: contributed 28 of its 28 bytes

    <3@x>: complete, 75 bytes
      a #3: contributed 75 of its 75 bytes

    <4@x>: complete, 28 bytes
      a #4: contributed 28 of its 28 bytes

    4 messages: 4 complete, 0 incomplete

    """
  expect_run(
    [
      archive_of([
        "Message-ID: <1@x>\nContent-Length: 15\n\nDear Ann\n",
        "Message-ID: <2@x>\nContent-Length: 900\n\nDear Bob\n",
        "{multipart}Content-Length: 900\n\n--b\n\nhi\n--b--\n",
        "Message-ID: <4@x>\nContent-Length: lots\n\nDear Dee\n",
      ]),
      archive_of([
        "Message-ID: <1@x>\n\nDear Ann\nHello\n",
        "Message-ID: <2@x>\nContent-Length: 9\n\nDear Bob\n",
      ]),
    ],
    saved: archive_of([
      "Message-ID: <1@x>\n\nDear Ann\nHello\n",
      "Message-ID: <2@x>\n\nDear Bob\n",
      "{multipart}\n--b\n\nhi\n--b--\n",
      "Message-ID: <4@x>\n\nDear Dee\n",
    ]),
    result: CommandResult { stdout: report },
  )
}

test "a Content-Length counts after an earlier mailbox's From line too" with scenarios {
  start = "From b@x Tue Jan  7 09:00:00 2020\nMessage-ID: <1@x>\n"
  report = """
    <1@x>: incomplete, 65 bytes
      a #1: contributed 62 of its 62 bytes
      b #1: contributed 65 of its 65 bytes, 3 found in no other copy
      problem: its body is shorter than its Content-Length says
      missing: the rest of part 1 (text/plain)

    1 message: 0 complete, 1 incomplete

    """
  expect_run(
    [
      archive_of([">{start}Content-Length: 17\nStatus: RO\n\nDear Ann\n"]),
      archive_of([">>{start}\nDear Ann\nso\n"]),
    ],
    saved: archive_of([">{start}\nDear Ann\nso\n"]),
    result: CommandResult { exit_code: 1, stdout: report },
  )
}

// The copy has its true length, and is cut at each byte of its body. Its archive may stop there, or
// end the line and go on. Another copy may be cut in that length's digits.
test "a plain message is complete just when its archive has all that its length counts"
    with scenarios {
  line_end = each("\n", "\r\n")
  body = "Dear Ann,\n\nhello\n".replace("\n", line_end)
  name = each("Content-Length: ", "content-length :", "Content-Length:\n\t0")
  header = "{monday}Message-ID: <1>\n{name}{body.size}\n\n".replace("\n", line_end)
  other = header[..header.trim_end().size - 1]
  next = each<Text?>(none, "", "{tuesday}Message-ID: <2>\n\ntwo\n\n")
  with_archives("", each("", other, "{other}{line_end}{line_end}"), () => {
    for size in 1..=body.size {
      var stored: Text = body[..size]
      if next is not none {
        stored.add(line_end.repeat(if stored.ends_with("\n") { 1 } else { 2 }))
      }

      write_file("a", "{header}{stored}{next else ""}")
      result = run_command("a b -o new{size}")
      expect result.stdout.starts_with("<1>: complete") == (stored.size >= body.size)
      expect result.stdout.contains("  missing: ") == (stored.size < body.size)
      expect result.exit_code == if stored.size < body.size { 1 } else { 0 }
    }
  })
}
