// These tests run the real main on a simulated machine.
import server/scenarios {
  CommandResult, check_all_or_nothing, read_file, run_command, start_command, write_file,
}

const monday = "From ann@example.com Mon Jan  6 09:00:00 2020\n"
const tuesday = "From bob@example.com Tue Jan  7 09:00:00 2020\n"

// Runs a test's commands on a machine that has the archives a and b.
fn with_archives(a: Str, b: Str, scene: fn()) {
  scenarios.run(main, autostart: false, files: [("a", a.bytes), ("b", b.bytes)], scene)
}

fn expect_archive(a: Str, b: Str, expected: Str) {
  with_archives(a, b, () => {
    expect run_command("a b -o ab") == run_command("b a b -o ba")
    expect read_file("ab") == expected
    expect read_file("ba") == expected
  })
}

test "each message comes from the archive that has more of it, oldest first" with scenarios {
  expect_archive(
    "{tuesday}Message-ID: <1>\n\none\n>From me\n\n{tuesday}Message-ID: <2>\n\ntw",
    "{monday}Message-ID: <2>\nStatus: RO\n\ntwo\n\n{tuesday}Message-ID: <1>\n\non\n\n",
    "{monday}Message-ID: <2>\n\ntwo\n\n{tuesday}Message-ID: <1>\n\none\n>From me\n\n",
  )
}

test "a disputed message ends at the dispute" with scenarios {
  expect_archive(
    "{monday}Message-ID: <1>\n\ncafe au lait\n\n",
    "{monday}Message-ID: <1>\n\ncaf=C3=A9 au lait\n\n",
    "{monday}Message-ID: <1>\n\ncaf\n\n",
  )
}

test "mail with no Message-ID is kept, once" with scenarios {
  expect_archive(
    "{monday}To: c\n\none\n\n{tuesday}To: c\n\ntwo\n\n",
    "{monday}To: c\nStatus: O\n\none\n\n",
    "{monday}To: c\n\none\n\n{tuesday}To: c\n\ntwo\n\n",
  )
}

test "a folder's own data isn't mail, and an archive may be empty" with scenarios {
  folder_data = "X-IMAP: 1 2\nSubject: DON'T DELETE THIS MESSAGE -- FOLDER INTERNAL DATA\n\nhi\n\n"
  expect_archive("{monday}{folder_data}", "", "")
}

test "a separator line that's cut off isn't added to the message before it" with scenarios {
  whole = "{monday}Message-ID: <1>\n\nhi\n\n"
  cut = each("From ", "From bob", "From bob@example.com Tue Jan  7 09:0")
  with_archives("{whole}{cut}", cut, () => {
    result = run_command("a b -o new")
    warning = "is cut off in the From line of a message"
    expect result.stderr == "reassemble: a {warning}\nreassemble: b {warning}\n"
    expect result.exit_code == 0
    expect read_file("new") == whole
  })
}

test "an archive that's cut at any byte takes nothing from a whole one" with scenarios {
  line_end = each("\n", "\r\n")
  first = "Message-ID: <1>\nX-UID: 4\nTo: c\n\n>From me\n\nbye\n".replace("\n", line_end)
  second = "Message-ID: <2>\n\nhi\n".replace("\n", line_end)
  whole = "{monday}{first}{line_end}{tuesday}{second}{line_end}"
  with_archives(whole, "", () => {
    expect run_command("a -o expected").exit_code == 0
    expected = read_file("expected") else panic("it's saved")
    for size in "From ".size..whole.size {
      write_file("b", whole[..size])
      report = run_command("a b -o new{size}").stdout
      expect not report.contains("disputed")

      // A copy that's cut before its Message-ID ends is kept as a message of its own, and the first
      // bytes after a message can't be told from more of it. Otherwise the cut copy adds nothing.
      rebuilt = read_file("new{size}") else panic("it's saved")
      last_line = whole[..size].cut_last('\n').1 else ""
      is_doubtful = last_line == "\r" or (last_line != "" and "From".starts_with(last_line))
      if report.contains("(no Message-ID)") or is_doubtful {
        expect rebuilt.contains(
          "To: c{line_end}{line_end}>From me{line_end}{line_end}bye{line_end}"
        )
        expect rebuilt.contains(second)
      } else {
        expect rebuilt == expected
      }
    }
  })
}

test "the report says what each copy gave, what's disputed and what's missing" with scenarios {
  parts =
    "Content-Type: multipart/mixed; boundary=b\n\n--b\n\none\n--b\nContent-Type: image/png\n\nxy"
  a = "{monday}Message-ID: <1>\n\nhello\n\n{monday}Message-ID: <2>\n\ncafe\n\n{monday}Subject: Lu"
  b = "{monday}Message-ID: <2>\n\ncaf=C3=A9\n\n{monday}Message-ID: <1>\n\nhe\n\n"
    + "{monday}Message-ID: <3>\n{parts}"
  report = """
    <1>: complete, 23 bytes
      a #1: contributed 23 of its 23 bytes, 4 found in no other copy
      b #2: contributed 19 of its 19 bytes

    <2>: incomplete, 20 bytes
      a #2: contributed 20 of its 22 bytes
      b #1: contributed 20 of its 27 bytes
      disputed at offset 20, after "Message-ID: <2>\\n\\ncaf":
        a #2 has "e\\n"
        b #1 has "=C3=A9\\n"
      missing: the rest of part 1 (text/plain)

    <3>: incomplete, 99 bytes
      b #3: contributed 99 of its 99 bytes
      problem: it ends in the middle of a line
      problem: a message ends before its closing boundary, so its last part may be truncated
      missing: the rest of part 2 (image/png)
      missing: a closing boundary, and any other parts before it

    (no Message-ID): incomplete, 11 bytes
      a #3: contributed 11 of its 11 bytes
      problem: it ends in its header
      missing: the rest of the header
      missing: the body

    4 messages: 1 complete, 3 incomplete

    """
  with_archives(a, b, () => {
    expect run_command("b a -o new") == CommandResult { exit_code: 1, stdout: report }
  })
}

test "it exits with 0 if all is complete, and a sender can't control the terminal" with scenarios {
  report = "<\u{fffd}[2J>: complete, 20 bytes\n  a #1: contributed 20 of its 20 bytes\n\n"
  with_archives("{monday}Message-ID: <\u{1b}[2J>\n\n\n", "", () => {
    expect run_command("a -o new")
      == CommandResult { stdout: "{report}1 message: 1 complete, 0 incomplete\n" }
  })
}

test "the archive is saved even if nobody reads the report" with scenarios {
  with_archives("{monday}To: c\n\nhi\n\n", "", () => {
    process = start_command("a -o new")
    process.close_output()
    expect process.wait_for_exit(1m) == 3
    expect read_file("new") == read_file("a")
  })
}

fn expect_refusal(arguments: Str, message: Str) {
  expect run_command(arguments) == CommandResult { exit_code: 2, stderr: "reassemble: {message}\n" }
}

test "nothing is written unless every archive can be read" with scenarios {
  with_archives("{monday}To: c\n\n", "Dear Ann,\n", () => {
    expect_refusal("a b -o new", "\"b\": it isn't an mbox file")
    expect_refusal("a c -o new", "\"c\": no such file or folder")
    expect run_command("-o new").exit_code == 2
    expect run_command("a").exit_code == 2
    expect read_file("new") is none
  })
}

test "no file is replaced" with scenarios {
  with_archives("{monday}To: c\n\nhi", "notes", () => {
    expect_refusal("a -o a", "\"a\": it already exists")
    expect_refusal("a -o b", "\"b\": it already exists")
    expect read_file("a") == "{monday}To: c\n\nhi"
    expect read_file("b") == "notes"
  })
}

test "whatever fails, the new archive is whole or absent" with scenarios {
  with_archives("{monday}Message-ID: <1>\n\no", "{monday}Message-ID: <1>\n\none\n", () => {
    check_all_or_nothing("a b -o new")
  })
}
