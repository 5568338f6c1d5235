// The report and the exit code of a whole run. The tests of each other topic are in src/runs.
import extra/mime
import server/scenarios { CommandResult, read_file, run_command, start_command }
import ./runs/helpers {
  expect_refusal, expect_run, hiding_problem, one_complete, take_saved, with_archives,
}
import ./runs/jumbles { Piece, jumble }
import ./samples { archive_of, monday }

test "a disputed message ends at the dispute" with scenarios {
  expect_run(
    [
      "{monday}Message-ID: <1>\n\ncafe au lait\n\n",
      "{monday}Message-ID: <1>\n\ncaf=C3=A9 au lait\n\n",
    ],
    saved: "{monday}Message-ID: <1>\n\ncaf\n\n",
  )
}

test "the report says what each copy gave, what's disputed and what's missing" with scenarios {
  parts =
    "Content-Type: multipart/mixed; boundary=b\n\n--b\n\none\n--b\nContent-Type: image/png\n\nxy"
  a = "{monday}Message-ID: <1>\n\nhello\n\n{monday}Message-ID: <2>\n\ncafe\n\n{monday}Subject: Lu"
  b = "{monday}Message-ID: <2>\n\ncaf=C3=A9\n\n{monday}Message-ID: <1>\n\nhe\n\n"
    + "{monday}Message-ID: <3>\n{parts}"
  report = """
    <1>: complete, 23 bytes
      a #1: contributed 23 of its 23 bytes, 4 found in no other copy
      b #2: contributed 19 of its 19 bytes

    <2>: incomplete, 20 bytes
      a #2: contributed 20 of its 22 bytes
      b #1: contributed 20 of its 27 bytes
      disputed at offset 20, after "Message-ID: <2>\\n\\ncaf":
        a #2 has "e\\n"
        b #1 has "=C3=A9\\n"
      missing: the rest of part 1 (text/plain)

    <3>: incomplete, 99 bytes
      b #3: contributed 99 of its 99 bytes
      problem: it ends in the middle of a line
      problem: a message ends before its closing boundary, so its last part may be truncated
      missing: the rest of part 2 (image/png)
      missing: a closing boundary, and any other parts before it

    (no Message-ID): incomplete, 11 bytes
      a #3: contributed 11 of its 11 bytes
      problem: it ends in its header
      missing: the rest of the header
      missing: the body

    4 messages: 1 complete, 3 incomplete

    """
  with_archives(a, b, () => {
    expect run_command("b a -o new") == CommandResult { exit_code: 1, stdout: report }
  })
}

test "the report names the parts within parts that come after a dispute" with scenarios {
  start = "Message-ID: <1@x>\nContent-Type: multipart/mixed; boundary=b\n\n"
    + "--b\nContent-Type: multipart/alternative; boundary=c\n\n--c\n\nSigned on "
  rest = ".\n--c\nContent-Type: text/html\n\n<p>Signed.\n--c--\n--b\n"
    + "Content-Type: application/pdf; name=deed.pdf\nContent-Transfer-Encoding: base64\n\n"
    + "QUJD\n--b--\n"
  report = """
    <1@x>: incomplete, 129 bytes
      a #1: contributed 129 of its 278 bytes
      b #1: contributed 129 of its 278 bytes
      disputed at offset 129, after "ndary=c\\n\\n--c\\n\\nSigned on ":
        a #1 has "Monday.\\n--c\\nContent-Type"
        b #1 has "Friday.\\n--c\\nContent-Type"
      problem: a message ends before its closing boundary, so its last part may be truncated
      missing: the rest of part 1.1 (text/plain)
      missing: part 1.2 (text/html)
      missing: part 2 (application/pdf, deed.pdf)

    1 message: 0 complete, 1 incomplete

    """
  expect_run(
    [archive_of(["{start}Monday{rest}"]), archive_of(["{start}Friday{rest}"])],
    saved: archive_of(["{start}\n"]),
    result: CommandResult { exit_code: 1, stdout: report },
  )
}

test "the report says when an encoded body shows a cut" with scenarios {
  archive = archive_of([
    "Message-ID: <1@x>\nContent-Transfer-Encoding: base64\n\nQUJDR\n",
    "Message-ID: <2@x>\nContent-Transfer-Encoding: quoted-printable\n\ncaf=C\n",
  ])
  report = """
    <1@x>: incomplete, 59 bytes
      a #1: contributed 59 of its 59 bytes
      problem: its Base64 is cut off or damaged
      missing: the rest of part 1 (text/plain)

    <2@x>: incomplete, 69 bytes
      a #2: contributed 69 of its 69 bytes
      problem: it ends in the middle of a quoted-printable byte
      missing: the rest of part 1 (text/plain)

    2 messages: 0 complete, 2 incomplete

    """
  expect_run([archive], saved: archive, result: CommandResult { exit_code: 1, stdout: report })
}

test "it exits with 0 if all is complete, and a sender can't control the terminal" with scenarios {
  report = "<\u{fffd}[2J>: complete, 20 bytes\n  a #1: contributed 20 of its 20 bytes\n"
  with_archives("{monday}Message-ID: <\u{1b}[2J>\n\n\n", "", () => {
    expect run_command("a -o new") == CommandResult { stdout: "{report}{one_complete}" }
  })
}

test "the archive is saved even if nobody reads the report" with scenarios {
  with_archives("{monday}To: c\n\nhi\n\n", "", () => {
    process = start_command("a -o new")
    process.close_output()
    expect process.wait_for_exit(1m) == 3
    expect read_file("new") == read_file("a")
  })
}

test "nothing is written unless every archive can be read" with scenarios {
  with_archives("{monday}To: c\n\n", "Dear Ann,\n", () => {
    expect_refusal("a b -o new", "\"b\": it isn't an mbox file")
    expect_refusal("a c -o new", "\"c\": no such file or folder")
    expect run_command("-o new").exit_code == 2
    expect run_command("a").exit_code == 2
    expect read_file("new") is none
  })
}

test "an archive whose lines end in CR alone doesn't pass for one cut line" with scenarios {
  with_archives("{monday}To: c\n\nhi\n".replace("\n", "\r"), "", () => {
    expect_refusal("a -o new", "\"a\": it isn't an mbox file")
  })
}

test "damage after the first line never stops a run" (a: List<Piece>, b: List<Piece>)
    with scenarios {
  with_archives(monday + jumble(a), monday + jumble(b), () => {
    result = run_command("a b -o new")
    expect result.exit_code <= 1

    // The report has a paragraph for each saved message, which says truly whether it's complete.
    saved = take_saved()
    paragraphs = result.stdout.split_text("\n\n")
    expect paragraphs.size == saved.size + 1
    for index, message in saved {
      if paragraphs[index].contains(": complete, ") {
        expect paragraphs[index].contains(": complete, {message.size.with_commas()} bytes\n")
        expect mime.parse(message, mime.Limits {}).1 == []
      }

      // It says that there may be another inside just when one of its copies has that warning.
      is_warned = paragraphs[index].lines()[1..].any(line => {
        result.stderr.contains(": {line.cut(':').0.trim()} may be a cut message")
      })

      expect "{paragraphs[index]}\n".contains(hiding_problem) == is_warned
      expect not (is_warned and paragraphs[index].contains(": complete, "))
    }
  })
}
