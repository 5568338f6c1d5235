// Compares whole runs on generated archives with the model in src/model.tests.
import extra/mbox
import server/scenarios { read_file, run_command, write_file }
import ../model { Separator }
import ../samples { monday }
import ./helpers { take_archive, with_archives }
import ./letters { Letter, Offset }

type Shelf = a | b | c

// The offsets count from the line after the Message-ID. `converted` has the other line ending.
type Damage = intact | cut(Offset) | changed(Offset) | changed_and_cut(Offset, Offset) | converted

// A position in `model.archive_fields`.
type Field = Int where 0 <= it < 9

type Stored {
  letter: Letter,
  damage: Damage = :intact,
  shelf: Shelf = :a,
  separator: Separator = :cy_monday,
  field_before_id: Field? = none,
  field_after_id: Field? = none,
}

type Copies = List<Stored> where it.size <= 6

// `losses` has the number of bytes that each archive has lost from its end. The first to go are
// those of a further message's separator line.
type Mail { copies: Copies, is_crlf: Bool, losses: [Offset?; 3] = [none, none, none] }

fn Stored.line_end(self, mail: Mail) -> Text {
  if mail.is_crlf != (@damage is :converted) { "\r\n" } else { "\n" }
}

fn Stored.rest(self, mail: Mail) -> Text {
  var rest = @letter.rest.replace("\n", @line_end(mail))
  if @damage is :changed(at) | :changed_and_cut(at, _) and at < rest.size {
    rest = "{rest[..at]}#{rest[at + 1..]}"
  }

  if @damage is :cut(at) | :changed_and_cut(_, at) { rest.truncate(at) }
  rest
}

// The model can't tell what parts a copy has once one of its headers is garbled.
fn Stored.may_garble_header(self, mail: Mail) -> Bool {
  (:changed(at) | :changed_and_cut(at, _)) = @damage else return false
  var end = 0
  for line in model.lines_of(@letter.rest.replace("\n", @line_end(mail))) {
    end += line.size
    if at < end { return line.has(':') or line.is_blank() }
  }

  false
}

fn field_line(field: Field?, line_end: Str) -> Text {
  if field is some(at) { "{model.archive_fields[at]}: 9999{line_end}" } else { "" }
}

// What stored an archive. It adds a field to each header, and may convert the line endings.
table Program | field: Str                 | converts: Bool {
  plain       | ""                         | false
  converter   | ""                         | true
  server      | "Received: by\n one\n"     | false
  relay       | "received: byone\n"        | true
  gmail       | "X-Gmail-Labels: Inbox\n"  | true
  forwarder   | "Cc: d\n"                  | false
  postfix     | "X-Mailbox-Line: {monday}" | false
}

fn Mail.stored_by(self, program: Program) -> Mail {
  Mail { ..self, is_crlf: @is_crlf != program.converts }
}

fn Mail.archive(self, shelf: Shelf, added_field: Str) -> Text {
  var archive = "", last_id_end = 0
  for stored in @copies.filter(one => one.shelf == shelf) {
    line_end = stored.line_end(self)
    archive.add("{stored.separator.line()}{line_end}{field_line(stored.field_before_id, line_end)}")
    archive.add("{added_field.replace("\n", line_end)}Message-ID: {stored.letter.id}{line_end}")
    last_id_end = archive.size
    archive.add(field_line(stored.field_after_id, line_end))
    archive.add(stored.rest(self).replace("\nFrom ", "\n>From "))
    if not archive.ends_with("\n") { archive.add(line_end) }
    archive.add(line_end)
  }

  if @losses[Int(shelf)] is some(loss) and not archive.is_empty() {
    archive.add("From bob")
    archive.truncate(max(archive.size - loss, last_id_end))
  }

  archive
}

// If it's told which program stored each archive, the run has --by-body.
fn expect_model(mail: Mail, stored_by: [Program; 3]? = none) {
  programs = stored_by else [:plain, :plain, :plain]
  archives: List<(Text, Text)> = Shelf.all.map(shelf => {
    program = programs[Int(shelf)]
    ("{shelf.name}", mail.stored_by(program).archive(shelf, program.field))
  })

  for (name, archive) in archives { write_file(name, archive) }
  option = if stored_by is none { "" } else { " --by-body" }
  result = run_command("a b c -o abc{option}")
  expect run_command("c a b a -o cab{option}") == result
  new_archive = take_archive("abc")
  expect take_archive("cab") == new_archive

  messages = model.reassemble(archives, is_by_body: stored_by is not none)
  saved = mbox.parse(new_archive)
  expect saved.size == messages.size
  for index, message in messages {
    ended = if message.text.is_empty() { "" } else { "{message.text.trim_suffix("\n")}\n" }
    expect saved[index].bytes == ended.bytes
    expect saved[index].sender == message.separator.sender
    expect saved[index].received_at == message.separator.saved_date()
  }

  complete = messages.count(message => message.is_complete)
  expect result.exit_code == if complete == messages.size { 0 } else { 1 }

  total = "{messages.size.with_noun("message")}: {complete} complete, {messages.size - complete} incomplete"
  expected = messages.flat_map(message => message.report + [""]) + [total]
  skips_parts =
    mail.copies.any(stored => stored.may_garble_header(mail.stored_by(programs[Int(stored.shelf)])))
  expect modeled_lines(result.stdout, skips_parts)
    == modeled_lines(expected.join("\n"), skips_parts)

  for (name, archive) in archives { expect read_file(name) == archive }
}

fn modeled_lines(report: Str, skips_parts: Bool) -> List<Text> {
  lines = report.lines().filter(line => not line.starts_with("  problem: "))
  lines.filter(line => not (skips_parts and line.starts_with("  missing: "))).map(line => "{line}")
}

test "matches a model of the spec, in any order" (mail: Mail) with scenarios {
  with_archives("", "", () => expect_model(mail))
}

// Generated offsets are mostly small, so these try each one.
test "matches the model wherever a copy or its archive is cut" with scenarios {
  letter = each(Letter.all)
  is_crlf = each(false, true)
  with_archives("", "", () => {
    for at in 0..=110 {
      expect_model(Mail { copies: [Stored { letter, damage: :cut(at) }], is_crlf })
      losses: [Offset?; 3] = [at, none, none]
      expect_model(Mail { copies: [Stored { letter, field_after_id: 7 }], is_crlf, losses })
    }
  })
}

test "matches the model wherever two copies differ" with scenarios {
  letter = each(Letter.all)
  is_crlf = each(false, true)
  with_archives("", "", () => {
    for at in 0..=110 {
      changed = Stored { letter, damage: :changed(at), shelf: :b }
      expect_model(Mail { copies: [Stored { letter }, changed], is_crlf })

      // A third copy that ends just there has no part in the dispute.
      cut = Stored { letter, damage: :cut(at), shelf: :c }
      expect_model(Mail { copies: [Stored { letter }, changed, cut], is_crlf })
    }
  })
}

test "matches the model with --by-body" (mail: Mail, programs: [Program; 3]) with scenarios {
  with_archives("", "", () => expect_model(mail, programs))
}

test "matches the model wherever a joined copy is cut or differs" with scenarios {
  letter = each(Letter.all)
  is_crlf = each(false, true)
  programs: [Program; 3] = [:server, :gmail, :relay]
  with_archives("", "", () => {
    for at in 0..=110 {
      changed = Stored { letter, damage: :changed(at), shelf: :b }
      cut = Stored { letter, damage: :cut(at), shelf: :c }
      expect_model(Mail { copies: [Stored { letter }, changed, cut], is_crlf }, programs)

      losses: [Offset?; 3] = [none, at, none]
      copies: Copies = [Stored { letter }, Stored { letter, shelf: :b }]
      expect_model(Mail { copies, is_crlf, losses }, programs)
    }
  })
}
