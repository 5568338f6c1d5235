// Mail inside mail, whose From lines look like separators and aren't.
import server/scenarios { CommandResult, run_command, write_file }
import ../samples {
  archive_of, crlf, cut_noon_mail, later_mail, monday, noon_mail, parts_mail, second_mail, sent,
  tuesday,
}
import ./helpers {
  expect_run, hiding_problem, hiding_warning, one_complete, take_saved, with_archives,
}

// What someone may paste into a message, after a From line.
table Paste    | text: Str {
  plain        | second_mail
  with_parts   | parts_mail
  cut          | "{cut_noon_mail}\n"
  cut_in_parts | "Message-ID: <4@x>\nContent-Type: multipart/mixed; boundary=d\n\n--d\n\nfo\n"
  with_length  | "Message-ID: <5@x>\nContent-Length: 5\n\nfive\n"
  patch        | "Subject: [PATCH]\n\n>From me\n"
}

table Lead | text: Str {
  nothing  | ""
  words    | "Look:\n\n"
  mid_line | "mail = "
}

// Where a message has what's pasted into it.
table Frame | header: Str | before: Str | after: Str {
  plain     | ""          | ""          | "Bye.\n"
  part      | "Content-Type: multipart/mixed; boundary=c\n" | "--c\n\n" | "--c\n\nBye.\n--c--\n"
  epilogue  | "Content-Type: multipart/mixed; boundary=c\n" | "--c\n\nHi.\n--c--\nAlso:\n" | "Bye.\n"
}

type Pastes = List<(Lead, Paste)> where it.size <= 4

// The message <9@x>.
type Forward { pastes: Pastes, frame: Frame = :plain, is_crlf: Bool = false }

fn Forward.ended(self, text: Str) -> Text {
  if @is_crlf { crlf(text) } else { text }
}

fn Forward.body(self) -> Text {
  pasted = @pastes.map(((lead, paste)) => "{lead.text}{sent}{paste.text}")
  @ended("{@frame.before}{pasted.join("")}{@frame.after}")
}

fn Forward.message(self) -> Text { @ended("Message-ID: <9@x>\n{@frame.header}\n") + @body() }

// As mutt stores it, with no quoting and a length that fits.
fn Forward.unquoted(self) -> Text {
  header = "{monday}Message-ID: <9@x>\n{@frame.header}Content-Length: {@body().size}\n\n"
  @ended(header) + @body() + @ended("\n")
}

fn Forward.quoted(self) -> Text {
  quoted = @message().replace("\n>From ", "\n>>From ").replace("\nFrom ", "\n>From ")
  @ended(monday) + quoted + @ended("\n")
}

// Quoting does nothing for a From line in mid-line, so only a length shows that such a copy is
// whole.
fn Forward.can_be_quoted(self) -> Bool { @pastes.all(((lead, _)) => lead is not :mid_line) }

// Messages that may be pasted, as their own archive has them.
fn Forward.originals(self) -> List<Text> {
  [noon_mail, second_mail, parts_mail].map(message => @ended(message))
}

fn Forward.archive_of_originals(self) -> Text {
  @originals().map(message => @ended(sent) + message + @ended("\n")).join("")
}

// ## In a whole copy

test "a whole message with two others pasted into it is saved whole" with scenarios {
  body = "Look:\n\n{sent}{parts_mail}\n{sent}{second_mail}\nBye.\n"
  report = """
    <2@x>: complete, 40 bytes
      b #1: contributed 40 of its 40 bytes

    <9@x>: incomplete, 219 bytes
      a #1: contributed 219 of its 219 bytes
      problem: it may be a cut message with another inside it

    2 messages: 1 complete, 1 incomplete

    """
  with_archives(
    "{sent}Message-ID: <9@x>\nContent-Length: 200\n\n{body}\n",
    "{sent}{second_mail}\n",
    () => {
      expect run_command("a b --out new")
        == CommandResult { exit_code: 1, stdout: report, stderr: hiding_warning("a #1") }
      expect take_saved() == [second_mail, "Message-ID: <9@x>\n\n{body}"]
    },
  )
}

test "a whole message is saved whole whatever is pasted into it, and gives nothing to another" (
  forward: Forward,
  has_quoted_copy: Bool,
) with scenarios {
  var others = forward.archive_of_originals()
  if has_quoted_copy and forward.can_be_quoted() { others.add(forward.quoted()) }
  with_archives(forward.unquoted(), others, () => {
    result = run_command("a b -o new")
    expect take_saved() == forward.originals() + [forward.message()]

    // At worst there's a false alarm.
    expect result.stdout.count("  problem: ") == result.stdout.count(hiding_problem)
    expect result.stdout.contains(hiding_problem) == result.stderr.contains(hiding_warning("a #1"))
  })
}

// The other copy's archive may stop at the cut, or go on straight after it.
test "wherever another copy is cut, it's no sign that a whole one was" with scenarios {
  forward = Forward { pastes: [(:nothing, :with_parts), (:words, :cut)], frame: each(Frame.all) }
  next = each("", "{tuesday}{later_mail}\n")
  quoted = forward.quoted().replace("<9@x>\n", "<9@x>\nStatus: RO\n")
  with_archives(forward.unquoted(), "", () => {
    for size in quoted.cut('>').0.size + 1..quoted.trim_end().size {
      if next != "" and quoted[..size].ends_with("\n>") { continue }  // That makes a quoted line.

      write_file("b", "{quoted[..size]}{next}")
      _ = run_command("a b -o new")
      expect take_saved()[0] == forward.message()
    }
  })
}

// ## In a header field

test "a field that holds a From line doesn't start another message" with scenarios {
  cut = "Message-ID: <2@x>\nContent-Type: multipart/mixed; boundary=c\n\n"
    + "--c\nContent-Type: message/rfc822\n\nX-Mailbox-Line: {sent}{noon_mail}--c\n\nsecond"
  whole = "{cut} part\n--c--\n"
  postfix = "X-Mailbox-Line: {sent}Message-ID: <3@x>\n\nThird.\n"
  rmail = "Mail-from: {sent}Message-ID: <4@x>\n\nFourth.\n"
  report = """
    <1@x>: complete, 55 bytes
      b #1: contributed 55 of its 55 bytes

    <2@x>: complete, 223 bytes
      a #1: contributed 211 of its 211 bytes
      b #2: contributed 223 of its 223 bytes, 12 found in no other copy

    <3@x>: complete, 76 bytes
      a #2: contributed 76 of its 76 bytes

    <4@x>: complete, 72 bytes
      b #3: contributed 72 of its 72 bytes

    4 messages: 4 complete, 0 incomplete

    """
  expect_run(
    [archive_of(["{cut}\n", postfix]), archive_of([noon_mail, whole, rmail])],
    saved: archive_of([noon_mail, whole, postfix, rmail]),
    result: CommandResult { stdout: report },
  )
}

// The field is in a message's own header, and in that of one that's attached to it. Another archive
// has the attached one without it.
test "a message with an old From line in a field is read as with any other value" with scenarios {
  name = each("X-Mailbox-Line", "x-mailbox-LINE", "Mail-from", "MAIL-From")
  field = "{name}{each(": ", ":", " :\t", ": >", ":\n ")}{sent}"
  line_end = each("\n", "\r\n")
  attached = noon_mail.replace("\n", line_end)
  start = "{field}Message-ID: <2@x>\n".replace("\n", line_end)
  rest = "Content-Type: multipart/mixed; boundary=c\n\n--c\nContent-Type: message/rfc822\n\n"
    + "{field}{noon_mail}--c\n\nBye.\n--c--\n"
  whole = start + rest.replace("\n", line_end)
  with_archives("{sent}{attached}{line_end}{sent}{whole}{line_end}", "", () => {
    for end in [start, "<1@x>", "noon.", "Bye.", "--c--"] {
      write_file("b", "{sent}{whole.cut_text(end).0}{end}")
      result = run_command("a b -o new")
      expect result.exit_code == 0 and result.stderr == ""
      expect take_saved() == [attached, whole]
    }
  })
}

// ## In a cut copy

const cut_after_from = "{sent}Message-ID: <3@x>\nContent-Length: 24\n\none\nFrom me@x\ntwo\nth"

test "a cut copy's From line is its own if another copy has it there too" with scenarios {
  report = """
    <3@x>: complete, 43 bytes
      a #1: contributed 43 of its 43 bytes, 4 found in no other copy
      b #1: contributed 39 of its 39 bytes
    {one_complete}
    """
  with_archives("{cut_after_from}ree\n\n", cut_after_from, () => {
    expect run_command("a b --out new") == CommandResult { stdout: report }
    expect take_saved() == ["Message-ID: <3@x>\n\none\nFrom me@x\ntwo\nthree\n"]
  })
}

// What a cut copy's archive has after the cut.
type Sequel = nothing | ended_then_mail | mail

// The archive b has the whole forward, and the originals. This cuts it in a, and checks that only
// the true messages are saved.
fn Forward.expect_harmless_cut(self, size: Size, sequel: Sequel) {
  cut: Text = @unquoted()[..size]
  line = cut.cut_last('\n').1 else ""

  // What's left of the line would be part of the next separator, or would quote it.
  if sequel is :mail and (line.starts_with("From ") or line == ">") { return }

  ending = if sequel is :ended_then_mail {
    @ended(if line == "" { "\n" } else { "\n\n" })
  } else {
    ""
  }

  later: List<Text> = if sequel is :nothing { [] } else { [@ended(later_mail)] }
  write_file("a", cut + ending + later.map(mail => @ended(tuesday) + mail + @ended("\n")).join(""))
  _ = run_command("a b -o new")
  expect take_saved() == @originals() + [@message()] + later
}

test "a cut copy makes no false message, whatever is pasted into it" (
  forward: Forward,
  is_quoted: Bool,
  lost: Size,
  sequel: Sequel,
) with scenarios {
  whole = if is_quoted and forward.can_be_quoted() { forward.quoted() } else { forward.unquoted() }
  end = forward.unquoted().trim_end().size
  with_archives("", forward.archive_of_originals() + whole, () => {
    forward.expect_harmless_cut(end - 1 - lost % forward.body().trim_end().size, sequel)
  })
}

// Generated offsets are mostly small, so this tries each one.
test "wherever an unquoted copy is cut, it makes no false message" with scenarios {
  pastes: Pastes = [(:nothing, :plain), (:mid_line, :with_length), (:words, :patch)]
  (frame, is_crlf) = each((Frame.plain, true), (Frame.part, false))
  forward = Forward { pastes, frame, is_crlf }
  sequel = each(Sequel.all)
  end = forward.unquoted().trim_end().size
  with_archives("", forward.archive_of_originals() + forward.unquoted(), () => {
    for size in end - forward.body().trim_end().size..end {
      forward.expect_harmless_cut(size, sequel)
    }
  })
}

test "mail that's pasted in mid-line doesn't hide a later cut" with scenarios {
  forward = Forward { pastes: [(:mid_line, :with_length)] }
  with_archives("", forward.archive_of_originals() + forward.unquoted(), () => {
    forward.expect_harmless_cut(forward.unquoted().trim_end().size - 1, :mail)
  })
}

test "a copy that's cut in a pasted From line spoils no whole one, even if its length then fits"
    with scenarios {
  forward = Forward { pastes: [(:mid_line, :plain)] }
  size = forward.unquoted().size - "{tuesday}{later_mail}\n".size
  with_archives("", forward.archive_of_originals() + forward.unquoted(), () => {
    expect forward.unquoted()[..size].ends_with("mail = From a")
    forward.expect_harmless_cut(size, :mail)
  })
}

test "a copy whose length happens to fit is split where it was cut, not at its own lines"
    with scenarios {
  forward = Forward {
    pastes: [(:words, :with_parts), (:words, :plain)],
    frame: each(:part, :plain),
  }

  rest = "{forward.body().cut_text("ond.").0}\n\n{tuesday}{later_mail}"
  cut = "{monday}Message-ID: <9@x>\n{forward.frame.header}Content-Length: {rest.size}\n\n{rest}\n"
  with_archives(cut, forward.quoted(), () => {
    expect run_command("a b -o new").stderr == ""
    expect take_saved() == [forward.message(), later_mail]
  })
}

test "any copy that would be lined up can show that a From line is another's own" with scenarios {
  (other, is_own) = each<(Text, Bool)>(
    ("\none\n>From me@x\n", true),
    ("\none\n>From me@x\nfour\n\n", true),
    ("Content-Length: 25\n\none\n>From me@x\ntwo\nthree\n\n", true),
    (crlf("Lines: 4\n\none\n>From me@x\ntwo\nthree\n\n"), true),
    ("To: c\n\none\n>From me@x\ntwo\nthree\n\n", false),
    ("\nOne\n>From me@x\ntwo\nthree\n\n", false),
    ("\none\n\n>From me@x\ntwo\nthree\n\n", false),
    ("\none\n>From me@xy\ntwo\nthree\n\n", false),
    ("\none\n>From me", false),
    (cut_after_from.cut_text(">\n").1 else "", false),
  )
  with_archives(cut_after_from, "{sent}Message-ID: <3@x>\n{other}", () => {
    expect run_command("a b -o new").stdout.contains("  a #2: ") == not is_own
  })
}

test "a separator still ends a copy that has no spoiled length, or is cut in its header"
    with scenarios {
  (rest, other) = each(
    ("\none\n", "\none\n"),
    ("Content-Length: 4\n\none\n", "\none\n"),
    ("Content-Length: 90\n", "Lines: 4\n\n\n"),
  )
  start = "{sent}Message-ID: <3@x>\n"
  next = archive_of([second_mail])
  with_archives("{start}{rest}{next}", "{start}{other}>{next}", () => {
    expect run_command("a b -o new").stdout.contains("<2@x>: complete, 40 bytes\n  a #2: ")
  })
}
