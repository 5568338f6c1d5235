// The zero bytes that a failed disk leaves.
import server/scenarios { CommandResult, read_file, remove_file, run_command, write_file }
import ../samples { archive_of, crlf, cut_noon_mail, monday, tuesday, zeros }
import ./helpers { expect_run, hiding_problem, with_archives }
import ./jumbles { Piece, jumble }

// ## At an archive's end

fn zeros_warning(name: Str) -> Text {
  "reassemble: {name} ends in zero bytes, which are left out\n"
}

test "an archive that ends in zero bytes stops where they begin" with scenarios {
  ann = "Message-ID: <1@x>\n\nDear Ann\n"
  bob = "Message-ID: <2@x>\n\nDear Bob\n"
  report = """
    <1@x>: complete, 28 bytes
      a #1: contributed 26 of its 26 bytes
      b #1: contributed 28 of its 28 bytes, 2 found in no other copy

    <2@x>: complete, 28 bytes
      c #1: contributed 28 of its 28 bytes

    2 messages: 2 complete, 0 incomplete

    """
  cut_warning = "reassemble: c is cut off in the From line of a message\n"
  warnings = "{zeros_warning("a")}{zeros_warning("c")}{cut_warning}{zeros_warning("d")}"
  expect_run(
    [
      "{monday}{ann.trim_suffix("n\n")}{zeros(40)}",
      archive_of([ann]),
      "{archive_of([bob])}From a@x Mo{zeros(1200)}",
      zeros(16),
    ],
    saved: archive_of([ann, bob]),
    result: CommandResult { stdout: report, stderr: warnings },
  )
}

// Checks that adding zeros to the archive a changes nothing but the warnings.
fn expect_same_with_zeros(archive: Str, count: Size) {
  write_file("a", archive)
  plain = run_command("a b -o plain")
  write_file("a", "{archive}{zeros(count)}")
  zeroed = run_command("a b -o zeroed")
  expect (zeroed.exit_code, zeroed.stdout) == (plain.exit_code, plain.stdout)
  expect read_file("zeroed") == read_file("plain")
  if plain.exit_code == 2 { return }

  expect zeroed.stderr == zeros_warning("a") + plain.stderr.trim_prefix(zeros_warning("a"))
  remove_file("plain")
  remove_file("zeroed")
}

test "zeros at the end of a damaged archive change nothing" (
  a: List<Piece>,
  b: List<Piece>,
  count: u16,
) with scenarios {
  with_archives("", monday + jumble(b), () => {
    expect_same_with_zeros(monday + jumble(a), Int(count) + 1)
  })
}

// A disk that leaves zeros keeps the file's size, so they may make a Content-Length fit.
test "wherever an archive is cut, zeros after that change nothing" with scenarios {
  body = ">From me\n{zeros(2)}\n"
  whole = "{monday}Message-ID: <1>\nContent-Length: {body.size}\n\n{body}\n{tuesday}To: c\n\nhi\n\n"
  with_archives("", each("", whole), () => {
    for size in 0..whole.size { expect_same_with_zeros(whole[..size], whole.size - size) }
  })
}

test "any number of zeros is left out" with scenarios {
  archive = each("", "{monday}To: c\n\n{zeros(70_000)}hi\n\n")
  count = (1 << each(10, 16, 17)) + each(-1, 0, 1)
  with_archives("", "", () => expect_same_with_zeros(archive, count))
}

// ## In a message

test "zero bytes anywhere else are the copy's own" with scenarios {
  report = """
    <1@x>: incomplete, 24 bytes
      a #1: contributed 24 of its 28 bytes
      b #1: contributed 24 of its 28 bytes
      disputed at offset 24, after "Message-ID: <1@x>\\n\\nDear ":
        a #1 has "\\x00\\x00n\\n"
        b #1 has "Ann\\n"
      missing: the rest of part 1 (text/plain)

    1 message: 0 complete, 1 incomplete

    """
  expect_run(
    [
      archive_of(["Message-ID: <1@x>\n\nDear {zeros(2)}n\n"]) + zeros(8),
      archive_of(["Message-ID: <1@x>\n\nDear Ann\n"]),
    ],
    saved: archive_of(["Message-ID: <1@x>\n\nDear \n"]),
    result: CommandResult { exit_code: 1, stdout: report, stderr: zeros_warning("a") },
  )
}

const zeros_problem = "  problem: it has a block of zero bytes\n"

test "a message with 512 zeros in a row is incomplete, and is saved just the same" with scenarios {
  messages: List<Text> = [
    "{cut_noon_mail}{zeros(512)}ond.\n",
    "Message-ID: <2@x>\n\nDear {zeros(511)}n\n",
  ]
  report = """
    <1@x>: incomplete, 562 bytes
      a #1: contributed 562 of its 562 bytes
    {zeros_problem}
    <2@x>: complete, 537 bytes
      a #2: contributed 537 of its 537 bytes

    2 messages: 1 complete, 1 incomplete

    """
  expect_run([archive_of(messages), ""], saved: archive_of(messages), result: CommandResult {
    exit_code: 1,
    stdout: report,
  })
}

test "zeros are a message's last problem, unless it may have another inside it" with scenarios {
  start = "\n{zeros(512)}a{zeros(600)}"
  missing = "  missing: the rest of part 1 (text/plain)\n"
  (a, b, before, after) = each<(Text, Text, Text, Text)>(
    ("Content-Length: 9000\n{start}\n", "\n", "Content-Length says", missing),
    ("{start}b", "\n", "in the middle of a line", missing),
    ("{start}b\n", "{start}c\n", `b #1 has "c\n"`, missing),
    ("{start}{tuesday}Message-ID: <2>\n\ntwo\n", "\n", "of its 16 bytes", hiding_problem),
  )
  with_archives("{monday}Message-ID: <1>\n{a}", "{monday}Message-ID: <1>\n{b}", () => {
    expect run_command("a b -o new").stdout.contains("{before}\n{zeros_problem}{after}\n")
  })
}

test "a joined message with a block of zeros is incomplete too" with scenarios {
  lead = crlf("X-GM-THRID: 7\nMessage-ID: <1@x>\n\nDear {zeros(512)}\nso long\n")
  report = """
    <1@x>: incomplete, 564 bytes
      a #1: contributed 4 of its 4 body bytes
      b #1: contributed 526 of its 526 body bytes, 522 found in no other copy
      lined up by body, with the header and line endings of b #1
      not kept from a #1: Lines
    {zeros_problem}
    1 message: 0 complete, 1 incomplete

    """
  expect_run(
    [archive_of(["Lines: 2\nMessage-ID: <1@x>\n\nDear\n"]), "{crlf(monday)}{lead}\r\n"],
    saved: archive_of([lead]),
    result: CommandResult { exit_code: 1, stdout: report },
    option: "--by-body",
  )
}
