// These tests run the real main on a simulated machine.
import extra/mbox
import extra/mime
import server/scenarios {
  CommandResult, check_all_or_nothing, read_file, run_command, start_command, write_file,
}

const monday = "From ann@example.com Mon Jan  6 09:00:00 2020\n"
const tuesday = "From bob@example.com Tue Jan  7 09:00:00 2020\n"

// Runs a test's commands on a machine that has the archives a and b.
fn with_archives(a: Str, b: Str, scene: fn()) {
  scenarios.run(main, autostart: false, files: [("a", a.bytes), ("b", b.bytes)], scene)
}

fn expect_archive(a: Str, b: Str, expected: Str) {
  with_archives(a, b, () => {
    expect run_command("a b -o ab") == run_command("b a b -o ba")
    expect read_file("ab") == expected
    expect read_file("ba") == expected
  })
}

test "each message comes from the archive that has more of it, oldest first" with scenarios {
  expect_archive(
    "{tuesday}Message-ID: <1>\n\none\n>From me\n\n{tuesday}Message-ID: <2>\n\ntw",
    "{monday}Message-ID: <2>\nStatus: RO\n\ntwo\n\n{tuesday}Message-ID: <1>\n\non\n\n",
    "{monday}Message-ID: <2>\n\ntwo\n\n{tuesday}Message-ID: <1>\n\none\n>From me\n\n",
  )
}

test "a disputed message ends at the dispute" with scenarios {
  expect_archive(
    "{monday}Message-ID: <1>\n\ncafe au lait\n\n",
    "{monday}Message-ID: <1>\n\ncaf=C3=A9 au lait\n\n",
    "{monday}Message-ID: <1>\n\ncaf\n\n",
  )
}

test "mail with no Message-ID is kept, once" with scenarios {
  expect_archive(
    "{monday}To: c\n\none\n\n{tuesday}To: c\n\ntwo\n\n",
    "{monday}To: c\nStatus: O\n\none\n\n",
    "{monday}To: c\n\none\n\n{tuesday}To: c\n\ntwo\n\n",
  )
}

test "a folder's own data isn't mail, and an archive may be empty" with scenarios {
  folder_data = "X-IMAP: 1 2\nSubject: DON'T DELETE THIS MESSAGE -- FOLDER INTERNAL DATA\n\nhi\n\n"
  expect_archive("{monday}{folder_data}", "", "")
}

test "a separator line that's cut off isn't added to the message before it" with scenarios {
  whole = "{monday}Message-ID: <1>\n\nhi\n\n"
  cut = each("From ", "From bob", "From bob@example.com Tue Jan  7 09:0")
  with_archives("{whole}{cut}", cut, () => {
    result = run_command("a b -o new")
    warning = "is cut off in the From line of a message"
    expect result.stderr == "reassemble: a {warning}\nreassemble: b {warning}\n"
    expect result.exit_code == 0
    expect read_file("new") == whole
  })
}

test "an archive that's cut at any byte takes nothing from a whole one" with scenarios {
  line_end = each("\n", "\r\n")
  first = "Message-ID: <1>\nX-UID: 4\nTo: c\n\n>From me\n\nbye\n".replace("\n", line_end)
  second = "Message-ID: <2>\n\nhi\n".replace("\n", line_end)
  whole = "{monday}{first}{line_end}{tuesday}{second}{line_end}"
  with_archives(whole, "", () => {
    expect run_command("a -o expected").exit_code == 0
    expected = read_file("expected") else panic("it's saved")
    for size in "From ".size..whole.size {
      write_file("b", whole[..size])
      report = run_command("a b -o new{size}").stdout
      expect not report.contains("disputed")

      // A copy that's cut before its Message-ID ends is kept as a message of its own, and the first
      // bytes after a message can't be told from more of it. Otherwise the cut copy adds nothing.
      rebuilt = read_file("new{size}") else panic("it's saved")
      last_line = whole[..size].cut_last('\n').1 else ""
      is_doubtful = last_line == "\r" or (last_line != "" and "From".starts_with(last_line))
      if report.contains("(no Message-ID)") or is_doubtful {
        expect rebuilt.contains(
          "To: c{line_end}{line_end}>From me{line_end}{line_end}bye{line_end}"
        )
        expect rebuilt.contains(second)
      } else {
        expect rebuilt == expected
      }
    }
  })
}

test "a cut is no dispute when it decides whether a Content-Length fits" with scenarios {
  line_end = each("\n", "\r\n")
  body = each(">From me\nFrom you\nbye\n", ">From me\n\n{tuesday}bye\n").replace("\n", line_end)
  quoted = body.replace("From ", ">From ")

  // The length only fits the quoted body once that's cut, and only fits the other until it is.
  header = "Message-ID: <1>\nContent-Length: {body.size}\n\n".replace("\n", line_end)
  first = "{monday}{header}{each(body, quoted)}{line_end}"
  whole = "{first}{tuesday}Message-ID: <2>\n\nhi\n\n"
  message = "Message-ID: <1>{line_end}{line_end}{body}"
  with_archives(whole, "", () => {
    for size in monday.size + "Message-ID: <1>".size..=first.size + "From bob".size {
      write_file("b", whole[..size])
      report = run_command("a b -o new{size}").stdout
      expect not report.contains("disputed")

      // The first bytes after a message can't be told from more of it.
      saved = mbox.parse(read_file("new{size}") else panic("it's saved"))[0].bytes
      expect saved.starts_with(message)
      is_doubtful = whole[..size] == first.trim_suffix("\n") or 0 < size - first.size < "From ".size
      if not is_doubtful {
        expect saved == message.bytes and report.starts_with("<1>: complete")
      }
    }
  })
}

test "the report says what each copy gave, what's disputed and what's missing" with scenarios {
  parts =
    "Content-Type: multipart/mixed; boundary=b\n\n--b\n\none\n--b\nContent-Type: image/png\n\nxy"
  a = "{monday}Message-ID: <1>\n\nhello\n\n{monday}Message-ID: <2>\n\ncafe\n\n{monday}Subject: Lu"
  b = "{monday}Message-ID: <2>\n\ncaf=C3=A9\n\n{monday}Message-ID: <1>\n\nhe\n\n"
    + "{monday}Message-ID: <3>\n{parts}"
  report = """
    <1>: complete, 23 bytes
      a #1: contributed 23 of its 23 bytes, 4 found in no other copy
      b #2: contributed 19 of its 19 bytes

    <2>: incomplete, 20 bytes
      a #2: contributed 20 of its 22 bytes
      b #1: contributed 20 of its 27 bytes
      disputed at offset 20, after "Message-ID: <2>\\n\\ncaf":
        a #2 has "e\\n"
        b #1 has "=C3=A9\\n"
      missing: the rest of part 1 (text/plain)

    <3>: incomplete, 99 bytes
      b #3: contributed 99 of its 99 bytes
      problem: it ends in the middle of a line
      problem: a message ends before its closing boundary, so its last part may be truncated
      missing: the rest of part 2 (image/png)
      missing: a closing boundary, and any other parts before it

    (no Message-ID): incomplete, 11 bytes
      a #3: contributed 11 of its 11 bytes
      problem: it ends in its header
      missing: the rest of the header
      missing: the body

    4 messages: 1 complete, 3 incomplete

    """
  with_archives(a, b, () => {
    expect run_command("b a -o new") == CommandResult { exit_code: 1, stdout: report }
  })
}

test "it exits with 0 if all is complete, and a sender can't control the terminal" with scenarios {
  report = "<\u{fffd}[2J>: complete, 20 bytes\n  a #1: contributed 20 of its 20 bytes\n\n"
  with_archives("{monday}Message-ID: <\u{1b}[2J>\n\n\n", "", () => {
    expect run_command("a -o new")
      == CommandResult { stdout: "{report}1 message: 1 complete, 0 incomplete\n" }
  })
}

test "the archive is saved even if nobody reads the report" with scenarios {
  with_archives("{monday}To: c\n\nhi\n\n", "", () => {
    process = start_command("a -o new")
    process.close_output()
    expect process.wait_for_exit(1m) == 3
    expect read_file("new") == read_file("a")
  })
}

fn expect_refusal(arguments: Str, message: Str) {
  expect run_command(arguments) == CommandResult { exit_code: 2, stderr: "reassemble: {message}\n" }
}

test "nothing is written unless every archive can be read" with scenarios {
  with_archives("{monday}To: c\n\n", "Dear Ann,\n", () => {
    expect_refusal("a b -o new", "\"b\": it isn't an mbox file")
    expect_refusal("a c -o new", "\"c\": no such file or folder")
    expect run_command("-o new").exit_code == 2
    expect run_command("a").exit_code == 2
    expect read_file("new") is none
  })
}

test "an archive whose lines end in CR alone doesn't pass for one cut line" with scenarios {
  with_archives("{monday}To: c\n\nhi\n".replace("\n", "\r"), "", () => {
    expect_refusal("a -o new", "\"a\": it isn't an mbox file")
  })
}

test "no file is replaced" with scenarios {
  with_archives("{monday}To: c\n\nhi", "notes", () => {
    expect_refusal("a -o a", "\"a\": it already exists")
    expect_refusal("a -o b", "\"b\": it already exists")
    expect read_file("a") == "{monday}To: c\n\nhi"
    expect read_file("b") == "notes"
  })
}

test "whatever fails, the new archive is whole or absent" with scenarios {
  with_archives("{monday}Message-ID: <1>\n\no", "{monday}Message-ID: <1>\n\none\n", () => {
    check_all_or_nothing("a b -o new")
  })
}

test "two runs that name the same new archive never mix their messages" with scenarios {
  with_archives("{monday}To: a\n\none\n\n", "{monday}To: b\n\ntwo\n\n", () => {
    first = start_command("a -o new")
    second = start_command("b -o new")
    codes = [first.wait_for_exit(1m), second.wait_for_exit(1m)]
    winner = if read_file("new") == read_file("a") { 0 } else { 1 }
    expect read_file("new") == read_file(["a", "b"][winner])
    expect codes[winner] == 0
  })
}

// ## Generated archives

table Letter | id: Str | rest: Str {
  plain      | "<1>"   | "To: c\n\nhi\n\nFrom me\n"
  nested     | "<2>"   | "Content-Type: multipart/mixed; boundary=b\n\n--b\n\none\n--b\n\ntwo\n--b--\n"
}

type Offset = Int where 0 <= it <= 80

// A copy of a letter. The offsets count from the line after its Message-ID.
type Stored { letter: Letter, is_in_a: Bool, is_read: Bool, cut_at: Offset?, changed_at: Offset? }

fn Stored.text(self) -> Text {
  var rest: Text = @letter.rest
  if @changed_at is some(at) and at < rest.size { rest = "{rest[..at]}#{rest[at + 1..]}" }
  if @cut_at is some(at) and at < rest.size { rest.truncate(at) }
  "Message-ID: {@letter.id}\n{rest}"
}

fn archive_of(copies: [Stored]) -> Text {
  var archive = ""
  for stored in copies {
    text = stored.text().replace("\nFrom ", "\n>From ")
    status = if stored.is_read { "Status: RO\n" } else { "" }
    archive.add("{monday}{status}{text.trim_suffix("\n")}\n\n")
  }

  archive
}

// Follows the spec one offset at a time. Once it's in an mbox, a copy ends with a line ending
// whether it had one or not, so that byte isn't evidence. Also returns whether there's a dispute.
fn model(copies: [Text]) -> (Text, Bool) {
  var message = ""
  loop {
    votes = Set.of(copies.filter_map(one => one.trim_suffix("\n").get(message.size))).keys()
    if votes.is_empty() { return (message + "\n", false) }
    if votes.size > 1 { return (message, true) }
    message.push(votes[0])
  }
}

test "matches a model of the spec, in either order" (copies: List<Stored>) with scenarios {
  a = archive_of(copies.filter(stored => stored.is_in_a))
  b = archive_of(copies.filter(stored => not stored.is_in_a))
  with_archives(a, b, () => {
    result = run_command("a b -o ab")
    expect run_command("b a -o ba") == result
    expect read_file("ba") == read_file("ab")

    saved = mbox.parse(read_file("ab") else panic("it's saved"))
    letters = Letter.all.filter(letter => copies.any(stored => stored.letter == letter))
    expect saved.size == letters.size
    for index, letter in letters {
      own = copies.filter(stored => stored.letter == letter).map(stored => stored.text())
      (message, is_disputed) = model(own)
      expect saved[index].bytes == "{message.trim_suffix("\n")}\n".bytes

      is_complete = result.stdout.contains("{letter.id}: complete")
      if is_complete {
        expect not is_disputed and mime.parse(saved[index].bytes, mime.Limits {}).1 == []
      } else {
        expect result.exit_code == 1
        expect is_disputed or message != "Message-ID: {letter.id}\n{letter.rest}"
      }
    }
  })
}

// The pieces that mean something to the mbox and MIME parsers.
table Piece | text: Str {
  separator | monday
  bare_from | "From - "
  quote     | ">"
  line_feed | "\n"
  cr        | "\r"
  space     | " "
  word      | "Fr"
  id        | "Message-ID: <1>\n"
  status    | "Status: R"
  length    | "Content-Length: 1\n"
  multipart | "Content-Type: multipart/mixed; boundary=b\n"
  base64    | "Content-Transfer-Encoding: base64\n"
  boundary  | "--b\n"
  closing   | "--b--"
}

test "damage after the first line never stops a run" (a: List<Piece>, b: List<Piece>)
    with scenarios {
  texts = [a, b].map(pieces => monday + pieces.map(piece => piece.text).join(""))
  with_archives(texts[0], texts[1], () => {
    result = run_command("a b -o new")
    expect result.exit_code <= 1

    // The report has a paragraph for each saved message, which says truly whether it's complete.
    saved = mbox.parse(read_file("new") else panic("it's saved"))
    paragraphs = result.stdout.split_text("\n\n")
    expect paragraphs.size == saved.size + 1
    for index, message in saved {
      if paragraphs[index].contains(": complete, ") {
        expect paragraphs[index].contains(": complete, {message.bytes.size.with_commas()} bytes\n")
        expect mime.parse(message.bytes, mime.Limits {}).1 == []
      }
    }
  })
}
