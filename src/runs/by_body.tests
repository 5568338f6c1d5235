// Joining the copies that different programs stored.
import extra/mbox
import extra/mime
import server/scenarios { CommandResult, run_command, write_file }
import ../samples { archive_of, crlf, monday, tuesday }
import ./helpers { expect_run, hiding_problem, take_archive, take_saved, with_archives }
import ./jumbles { Piece, jumble }

const from_gmail =
  "X-Gmail-Labels: Inbox,Deeds 2020\nMessage-ID: <1@x>\nSubject: hi\n\n" + "Dear Ann\nso long\n"

const three_programs: List<Text> = ["gmail", "laptop", "server"]

fn three_archives() -> List<Text> {
  from_server = "Received: by one\nReceived: by two\nMessage-ID: <1@x>\nSubject: hi\nStatus: RO\n"
    + "Lines: 2\n\nDear An\n"
  [
    crlf(archive_of([from_gmail])),
    "{monday}Return-Path: <a@x>\nMessage-ID: <1@x>\nSubj",
    archive_of([from_server]),
  ]
}

test "copies that different programs stored are joined by their bodies" with scenarios {
  report = """
    <1@x>: complete, 87 bytes
      gmail #1: contributed 17 of its 17 body bytes, 10 found in no other copy
      laptop #1: cut off in its header, and set aside
      server #1: contributed 7 of its 7 body bytes
      lined up by body, with the header and line endings of gmail #1
      not kept from server #1: Received, Lines

    1 message: 1 complete, 0 incomplete

    """
  expect_run(
    three_archives(),
    saved: archive_of([crlf(from_gmail)]),
    result: CommandResult { stdout: report },
    option: "--by-body",
    names: three_programs,
  )
}

test "without the option, they're disputed in their first lines" with scenarios {
  report = """
    <1@x>: incomplete, 0 bytes
      gmail #1: contributed 0 of its 87 bytes
      laptop #1: contributed 0 of its 41 bytes
      server #1: contributed 0 of its 82 bytes
      disputed at offset 0, after "":
        gmail #1 has "X-Gmail-Labels: Inbox,De"
        laptop #1 has "Return-Path: <a@x>\\nMessa"
        server #1 has "Received: by one\\nReceive"
      missing: the rest of the header
      missing: part 1 (text/plain)

    1 message: 0 complete, 1 incomplete

    """
  expect_run(
    three_archives(),
    saved: archive_of([""]),
    result: CommandResult { exit_code: 1, stdout: report },
    names: three_programs,
  )
}

const with_pdf =
  "Message-ID: <2@x>\nContent-Type: multipart/mixed; boundary=b\n\n--b\n\nhello\n--b\n"
    + "Content-Type: application/pdf; name=a.pdf\nContent-Transfer-Encoding: base64\n\n"
    + "QUJDREVG\nR0hJSktM\n--b--\n"

test "a copy that's cut between CR and LF is joined, and an undisputed one is left alone"
    with scenarios {
  report = """
    <0@x>: complete, 32 bytes
      gmail #1: contributed 32 of its 32 bytes

    <2@x>: complete, 177 bytes
      gmail #2: contributed 100 of its 100 body bytes
      server #1: contributed 116 of its 116 body bytes, 16 found in no other copy
      lined up by body, with the header and line endings of server #1
      not kept from gmail #2: X-GM-THRID, X-Gmail-Labels

    2 messages: 2 complete, 0 incomplete

    """
  alone = "Message-ID: <0@x>\n\nonly here\n"
  cut = "X-GM-THRID: 7\nX-Gmail-Labels: Inbox\n{with_pdf.cut_text("\nR0hJ").0}"
  expect_run(
    [crlf("{monday}{alone}\n{tuesday}{cut}") + "\r", "{tuesday}{with_pdf}\n"],
    saved: "{monday}{crlf(alone)}\n{tuesday}{with_pdf}\n",
    result: CommandResult { stdout: report },
    option: "--by-body",
    names: ["gmail", "server"],
  )
}

test "a joined message ends at its body's first disputed byte" with scenarios {
  report = """
    <2@x>: incomplete, 72 bytes
      a #1: contributed 6 of its 116 body bytes
      b #1: contributed 6 of its 107 body bytes
      lined up by body, with the header and line endings of a #1
      not kept from b #1: Received
      disputed at body offset 6, after "--b\\n\\nh":
        a #1 has "ullo\\n--b\\nContent-Type: a"
        b #1 has "ello\\n--b\\nContent-Type: a"
      problem: a message ends before its closing boundary, so its last part may be truncated
      missing: the rest of part 1 (text/plain)
      missing: part 2 (application/pdf, a.pdf)

    1 message: 0 complete, 1 incomplete

    """
  a = crlf(archive_of([with_pdf.replace("hello", "hullo")]))
  b = archive_of(["Received: by one\n{with_pdf.cut_text("ktM").0}\n"])
  expect_run(
    [a, b],
    saved: archive_of([crlf(with_pdf.cut_text("ello").0) + "\n"]),
    result: CommandResult { exit_code: 1, stdout: report },
    option: "--by-body",
  )
}

test "the first try stands if a key field differs, or if the second saves no more" with scenarios {
  report = """
    <1@x>: incomplete, 28 bytes
      a #1: contributed 28 of its 45 bytes
      b #1: contributed 28 of its 42 bytes
      not lined up: the copies differ in To
      disputed at offset 28, after "age-ID: <1@x>\\nSubject: h":
        a #1 has "i\\nTo: ann@x\\n\\nYes\\n"
        b #1 has "o\\n\\nYes\\nand no\\n"
      missing: the rest of the header
      missing: part 1 (text/plain)

    <2@x>: incomplete, 27 bytes
      a #2: contributed 27 of its 31 bytes
      b #2: contributed 27 of its 31 bytes
      disputed at offset 27, after "sage-ID: <2@x>\\n\\nMeet at ":
        a #2 has "one\\n"
        b #2 has "two\\n"
      missing: the rest of part 1 (text/plain)

    2 messages: 0 complete, 2 incomplete

    """
  first = "Message-ID: <1@x>\nSubject: h"
  second = "Message-ID: <2@x>\n\nMeet at "
  a = archive_of(["{first}i\nTo: ann@x\n\nYes\n", "{second}one\n"])
  b = archive_of(["{first}o\n\nYes\nand no\n", "{second}two\n"])
  expect_run(
    [a, b],
    saved: archive_of(["{first}\n", "{second}\n"]),
    result: CommandResult { exit_code: 1, stdout: report },
    option: "--by-body",
  )
}

test "of two equal bodies, the lead is the larger copy or the one that sorts first" with scenarios {
  report = """
    <1@x>: complete, 78 bytes
      a #1: contributed 9 of its 9 body bytes
      b #1: contributed 9 of its 9 body bytes
      lined up by body, with the header and line endings of b #1
      not kept from a #1: X-Spam

    <2@x>: complete, 31 bytes
      a #2: contributed 3 of its 3 body bytes
      b #2: contributed 3 of its 3 body bytes
      lined up by body, with the header and line endings of b #2
      not kept from a #2: X-Box

    2 messages: 2 complete, 0 incomplete

    """
  others: List<Text> = [
    "Message-ID: <1@x>\nTo: ann@x\nSubject: the deed\nX-Spam: no\n\nDear Ann\n",
    "Message-ID: <2@x>\nX-Box: 2\n\nhi\n",
  ]
  leads: List<Text> = [
    "SUBJECT: the\n deed\nMessage-ID: <1@x>\nto: ann@x\nLines: 1\nX-Spam: yes\n\nDear Ann\n",
    "Message-ID: <2@x>\nX-Box: 1\n\nhi\n",
  ]
  expect_run(
    [archive_of(others), archive_of(leads)],
    saved: archive_of(leads),
    result: CommandResult { stdout: report },
    option: "--by-body",
  )
}

test "a joined message is judged by each copy's length, with that copy's endings" with scenarios {
  report = """
    <1@x>: complete, 36 bytes
      a #1: contributed 9 of its 9 body bytes
      b #1: contributed 17 of its 17 body bytes, 8 found in no other copy
      lined up by body, with the header and line endings of b #1

    <2@x>: incomplete, 33 bytes
      a #2: contributed 8 of its 8 body bytes, 6 found in no other copy
      b #2: contributed 2 of its 2 body bytes
      lined up by body, with the header and line endings of a #2
      problem: its body is shorter than its Content-Length says
      missing: the rest of part 1 (text/plain)

    2 messages: 1 complete, 1 incomplete

    """
  first = "Message-ID: <1@x>\n\nDear Ann\nso long\n"
  second = "Message-ID: <2@x>\n\na\nb\nc\nd\n"
  a = crlf(archive_of(["Message-ID: <1@x>\nContent-Length: 19\n\nDear Ann\n", second]))
  b = archive_of([first, "Message-ID: <2@x>\nContent-Length: 10\n\na\n"])
  expect_run(
    [a, b],
    saved: archive_of([first, crlf(second)]),
    result: CommandResult { exit_code: 1, stdout: report },
    option: "--by-body",
  )
}

test "a joined message that's cut says what it lacks" with scenarios {
  report = """
    <2@x>: incomplete, 167 bytes
      a #1: contributed 8 of its 8 body bytes
      b #1: contributed 96 of its 96 body bytes, 88 found in no other copy
      lined up by body, with the header and line endings of b #1
      not kept from a #1: X-Gmail-Labels
      problem: it ends in the middle of a line
      problem: a message ends before its closing boundary, so its last part may be truncated
      missing: the rest of part 2 (application/pdf, a.pdf)
      missing: a closing boundary, and any other parts before it

    1 message: 0 complete, 1 incomplete

    """
  labels = "X-Gmail-Labels: Inbox,Deeds 2020,Important,Opened\n"
  a = archive_of(["{labels}{with_pdf.cut_text("lo\n").0}\n"])
  lead = crlf(with_pdf.cut_text("REVG").0)
  expect_run(
    [a, "{crlf(monday)}{lead}"],
    saved: archive_of(["{lead}\n"]),
    result: CommandResult { exit_code: 1, stdout: report },
    option: "--by-body",
  )
}

test "a joined message that may have another inside it is incomplete" with scenarios {
  joined = "Message-ID: <1>\n\nDear An{tuesday}Message-ID: <2>\n\ntwo\n"
  with_archives(archive_of([joined]), "{monday}Lines: 1\nMessage-ID: <1>\n\nDear", () => {
    result = run_command("a b --by-body -o new")
    expect result.stdout.contains("  not kept from b #1: Lines\n{hiding_problem}\n")
    expect result.exit_code == 1
  })
}

// ## What joining must never do

// The copy is cut at each byte after its Message-ID. Its archive may stop there, or end the line
// and go on, and may then be cut again.
test "a cut copy from another program takes nothing from a whole one" with scenarios {
  (line_end, whole_end) = each(("\n", "\r\n"), ("\r\n", "\n"))
  next = each<Text?>(none, "", "\n", "\nFr", "\nFrom bob")?.replace("\n", line_end)
  body = ">From me\n\n>>From you\nbye\n"
  whole = "X-Gmail-Labels: Inbox,Deeds\nMessage-ID: <1>\nTo: c\n\n{body}".replace("\n", whole_end)
  start = "{monday}Message-ID: <1>\n".replace("\n", line_end)
  rest = "X-UID: 4\nTo:\n c\nLines: 4\n\n{body}".replace("\n", line_end)
  with_archives("{monday}{whole}{whole_end}", "", () => {
    // The first bytes after a whole message can't be told from more of it.
    for size in 0..rest.trim_end().size {
      cut = "{start}{rest[..size]}"
      ending = if next is none or cut.ends_with("\n") { "" } else { line_end[..] }
      write_file("b", "{cut}{ending}{next else ""}")
      expect run_command("a b --by-body -o new").exit_code == 0
      expect take_archive() == archive_of([whole])
    }
  })
}

// How a header goes on after its Message-ID.
table Opening | text: Str {
  open        | ""
  ended       | "\n"
  with_field  | "Lines: 1\n\n"
}

// Each copy is the last thing in its own archive.
type Garbled { opening: Opening, pieces: List<Piece>, is_crlf: Bool }

fn Garbled.message(self) -> Text {
  // These pieces would start another message, or be left out of what's saved.
  kept =
    @pieces.filter(piece => piece is not (:separator | :joined | :bare_from | :length | :status))
  text = @opening.text + jumble(kept)
  message = "Message-ID: <1>\n{text}"
  if @is_crlf { crlf(message) } else { message }
}

// Returns a run's report, and its message without any line ending that the mbox writer gave it.
fn outcome_of(command: Str) -> (Text, Text) {
  report = run_command("{command} -o new").stdout
  size = report.cut_text("complete, ").1?.cut(' ').0.replace(",", "").to_int()
  saved = take_saved()[0]
  (report, saved[..(size else panic("it's reported"))])
}

test "what's saved is the start of one copy, and begins with all that's saved without the option" (
  copies: [Garbled; 3],
) with scenarios {
  names = ["a", "b", "c"]
  messages = copies.map(one => one.message())
  with_archives("", "", () => {
    for at, message in messages {
      write_file(names[at], "{monday}{message}{if message.ends_with("\n") { "\n" } else { "" }}")
    }

    (report, saved) = outcome_of("a b c --by-body")
    expect saved.starts_with(outcome_of("a b c").1)
    expect messages.any(message => message.starts_with(saved))

    // No copy says otherwise of a joined body, until its last few bytes.
    lead = names.find_where(name => report.contains("line endings of {name} #1")) else return
    saved_body = saved[mime.Headers.parse(messages[lead]).raw.size..].replace("\r\n", "\n")
    for at, message in messages {
      if report.contains("{names[at]} #1: cut off in its header") { continue }

      body = message[mime.Headers.parse(message).raw.size..].replace("\r\n", "\n")
      shared = body.bytes.common_prefix(saved_body).size
      expect shared == saved_body.size or body[shared..].trim_chars(may_be_archives).is_empty()
    }
  })
}

const may_be_archives = ascii_set("\r\n>Fr")

test "damage never stops a run with the option, or changes an undisputed message" (
  a: List<Piece>,
  b: List<Piece>,
) with scenarios {
  start = "{monday}Message-ID: <1>\n"
  with_archives(start + jumble(a), start + jumble(b), () => {
    plain = run_command("a b -o plain")
    result = run_command("a b --by-body -o new")
    expect result.exit_code <= plain.exit_code and result.stderr == plain.stderr

    paragraphs = result.stdout.split_text("\n\n")
    saved = mbox.parse(take_archive())
    for index, message in mbox.parse(take_archive("plain")) {
      before = plain.stdout.split_text("\n\n")[index]
      if not before.contains("  disputed at ") {
        expect paragraphs[index] == before and saved[index] == message
      } else if paragraphs[index].contains(": complete, ") {
        expect mime.parse(saved[index].bytes, mime.Limits {}).1 == []
      }
    }
  })
}
