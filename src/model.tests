// A slow, plain version of the program, written from SPEC.md and NOTES.md. It shares no code with
// the real one, and only knows enough about mail for the letters that its tests generate.
import extra/mime

// `rank` orders the separator lines by date and then by sender.
pub table Separator | sender: Str | date: Str                  | rank: Int {
  cy_monday         | "cy@x"      | "Mon Jan  6 09:00:00 2020" | 1
  ann_tuesday       | "ann@x"     | "Tue Jan  7 09:00:00 2020" | 2
  bob_monday        | "bob@x"     | "Mon Jan  6 09:00:00 2020" | 0
  undated           | "ann@x"     | ""                         | 3
}

pub fn Separator.line(self) -> Text { "From {@sender} {@date}".trim_end() }

// An mbox has to give each message some date.
pub fn Separator.saved_date(self) -> Moment {
  match self {
    :cy_monday | :bob_monday => Moment.from_seconds(1_578_301_200)
    :ann_tuesday => Moment.from_seconds(1_578_387_600)
    :undated => Moment.epoch()
  }
}

pub const archive_fields: List<Text> = [
  "Status", "X-Status", "X-Keywords", "X-UID", "X-IMAPbase", "Content-Length", "X-Mozilla-Status",
  "X-Mozilla-Status2", "X-Mozilla-Keys",
]

// `report` has no "problem:" lines, which are in the parser's words.
pub data Message { separator: Separator, text: Text, is_complete: Bool, report: List<Text> }

// Takes each archive's name and contents, in order of name.
pub fn reassemble(archives: [(Text, Text)], is_by_body: Bool) -> List<Message> {
  copies = archives.flat_map(((name, archive)) => copies_in(name, archive))
  ids = Set.of(copies.map(one => one.id())).keys().sorted()
  messages = ids.map(id => message_of(copies.filter(one => one.id() == id), is_by_body))
  messages.sorted_by(message => message.separator.rank)
}

// ## Reading

type Held {
  name: Text,
  separator: Separator,
  is_crlf: Bool,
  text: Text = "",
  lengths: List<Int> = [],
}

fn Held.id(self) -> Text {
  "<{@text.cut('<').1?.cut('>').0 else panic("it has an ID")}>"
}

fn copies_in(name: Str, archive: Str) -> List<Held> {
  var copies = List<Held>()
  for line in lines_of(archive.trim_end_chars("\u{0}")) {
    if line.starts_with("From ") {
      if not line.ends_with("\n") { break }
      separator = Separator.all.first_where(one => one.line() == line.trim_end())
      copies.push(Held {
        name: "{name} #{copies.size + 1}",
        separator: separator else panic("it's one of ours"),
        is_crlf: line.ends_with("\r\n"),
      })
    } else if line.strip_prefix("Content-Length:") is some(value) {
      if value.trim().to_int() is some(length) { copies[copies.size - 1].lengths.push(length) }
    } else if not archive_fields.any(field => line.starts_with("{field}:")) {
      copies[copies.size - 1].text.add(if line.starts_with(">From ") { line[1..] } else { line })
    }
  }

  for edit one in copies {
    if is_empty_line(last_line(one.text)) { one.text = without_line_end(one.text) }
  }

  copies
}

// The size of the copy without the last layer of its doubtful ending.
fn Held.likely_size(self) -> Int {
  if @text.ends_with("\n") { return without_line_end(@text).size }

  line = last_line(@text)
  before = @text[..@text.size - line.size]
  if "From".starts_with(line) and is_empty_line(last_line(before)) {
    return without_line_end(before).size
  }

  is_field = header_size(@text) is none and archive_fields.any(field => field.starts_with(line))
  is_from = "From".starts_with(line.trim_prefix(">"))
  if is_field or is_from or line == "\r" { before.size } else { @text.size }
}

// The size of the copy without any of its doubtful ending.
fn Held.sure_size(self) -> Int {
  var rest = copy self
  for _ in 0..4 {
    before: Text = rest.text[..rest.likely_size()]
    layer: Text = rest.text[before.size..]
    rest.text = before
    is_separator = layer == "\r" or layer.contains("\nF")
    if before.ends_with("\n") and not is_separator { break }

    // A finished line can only start a From line after an empty one, unless it's quoted.
    line = last_line(before)
    follows_empty_line = is_empty_line(last_line(before.trim_suffix(line)))
    if line is "F" | "Fr" | "Fro" | "From" and not follows_empty_line { break }
  }

  rest.text.size
}

// ## Rebuilding

// What's compared of a copy. Its bytes are less sure after each of the `sizes`, which are in order.
type Voter { text: Text, sizes: [Int; 3] }

fn Held.voter(self) -> Voter {
  Voter { text: @text, sizes: [@sure_size(), @likely_size(), @text.size] }
}

// `compared` has each copy without what gave way.
type Tally { text: Text, is_disputed: Bool, compared: List<Text> }

// Takes a vote at each offset, among the copies that nothing has contradicted. Only the surest of
// their bytes have one.
fn vote(copies: [Voter]) -> Tally {
  var text = ""
  loop {
    at = text.size
    voters = copies.filter(one => one.text.size > at and one.text.starts_with(text))
    doubts = voters.map(one => one.sizes.count(size => size <= at))
    counted = voters.filter(one => one.sizes.count(size => size <= at) == doubts.min())
    votes = Set.of(counted.map(one => one.text[at])).keys()
    if votes.size != 1 {
      return Tally {
        text,
        is_disputed: votes.size > 1,
        compared: copies.map(one => one.kept(text)),
      }
    }

    text.push(votes[0])
  }
}

fn Voter.kept(self, agreed: Str) -> Text {
  sizes = [@text.size, @sizes[2], @sizes[1]]
  size = sizes.first_where(size => @text.starts_with(agreed) or agreed.starts_with(@text[..size]))
  @text[..(size else @sizes[0])]
}

// `text` is what's saved. `header` is what comes before the tally's text, with LF for CR LF.
// `notes` are the lines about a second try. `lead` is the saved copy, if it's joined.
type Attempt {
  text: Text,
  tally: Tally,
  header: Text = "",
  notes: List<Text> = [],
  lead: Held? = none,
}

fn message_of(copies: [Held], is_by_body: Bool) -> Message {
  first = vote(copies.map(one => one.voter()))
  var attempt = Attempt { text: first.text, tally: first }
  if is_by_body and first.is_disputed { attempt = second_try(copies, attempt) }

  text = attempt.text
  Tally { text: agreed, is_disputed, compared } = attempt.tally
  looks_complete = not is_disputed
    and text.ends_with("\n")
    and header_size(text) is not none
    and mime.parse(text, mime.Limits {}).1 == []

  // The generated lengths are all far too long, unless an archive is cut in their digits.
  is_short = looks_complete
    and not content_type(text).starts_with("multipart/")
    and copies.any(one => one.lengths.any(length => length > attempt.body_size_for(one)))

  is_complete = looks_complete and not is_short and not text.contains("\u{0}".repeat(512))

  status = if is_complete { "complete" } else { "incomplete" }
  var report: List<Text> = ["{copies[0].id()}: {status}, {text.size} bytes"]
  body = if attempt.lead is none { "" } else { "body " }
  holders = List.filled_by(agreed.size, at => compared.count(one => one.size > at))
  for index, one in compared {
    if attempt.lead is not none and copies[index].is_set_aside(copies) {
      report.push("  {copies[index].name}: cut off in its header, and set aside")
      continue
    }

    given = min(one.size, agreed.size)
    alone = holders.first_items(given).count(count => count == 1)
    note = if alone > 0 and copies.size > 1 { ", {alone} found in no other copy" } else { "" }
    size = one.size.with_noun("{body}byte")
    report.push("  {copies[index].name}: contributed {given} of its {size}{note}")
  }

  report.append(attempt.notes)
  if is_disputed {
    report.push("  disputed at {body}offset {agreed.size}, after {quoted(agreed.last_bytes(24))}:")
    for index, one in compared {
      if one.size <= agreed.size { continue }
      report.push("    {copies[index].name} has {quoted(one[agreed.size..].first_bytes(24))}")
    }
  }

  missing = if is_disputed {
    missing_after_dispute(attempt.header + agreed, compared.map(one => attempt.header + one))
  } else if is_short {
    [parts_of(text).last()?.missing_from(text.size) else "the end of the message"]
  } else {
    missing_after_cut(text)
  }

  report.append(missing.map(gap => "  missing: {gap}"))
  separator = copies.map(one => one.separator).sorted_by(one => one.rank)[0]
  Message { separator, text, is_complete, report }
}

fn quoted(text: Str) -> Text {
  "\"{text.replace("\r", `\r`).replace("\n", `\n`).replace("\u{0}", `\x00`)}\""
}

// ## Joining by body

const key_fields = "From To Cc Date Subject Content-Type Content-Transfer-Encoding"

fn second_try(copies: [Held], take first: Attempt) -> Attempt {
  lined = copies.filter(one => not one.is_set_aside(copies))
  if lined.is_empty() { return first }

  for name in key_fields.words() {
    if lined.any(one => one.values(name) != lined[0].values(name)) {
      return Attempt { ..first, notes: ["  not lined up: the copies differ in {name}"] }
    }
  }

  tally = vote(copies.map(one => {
    if one.is_set_aside(copies) { Voter { text: "", sizes: [0, 0, 0] } } else { one.body_voter() }
  }))

  lead = lined.sorted_by(one => {
    at = copies.find(one) else panic("it's one of them")
    (-tally.compared[at].size, -one.text.size, one.text[..])
  })[0]

  var text = lead.text
  while lf(text[lead.header().size..]) != tally.text {
    text.truncate(text.size - if text.ends_with("\r\n") { 2 } else { 1 })
  }

  if text.size <= first.text.size or not text.starts_with(first.text) { return first }

  var notes: List<Text> = ["  lined up by body, with the header and line endings of {lead.name}"]
  for one in lined {
    // No generated copy has a field twice.
    names = one.fields().filter(((name, value)) => not lead.values(name).has(value)).map(it => it.0)
    if not names.is_empty() { notes.push("  not kept from {one.name}: {names.join(", ")}") }
  }

  Attempt { text, tally, header: lf(lead.header()), notes, lead }
}

fn Held.header(self) -> Text { mime.Headers.parse(@text).raw.utf8_lossy() }

fn Held.fields(self) -> List<(Text, Text)> {
  mime.Headers.parse(@text).fields().map(field => {
    ("{field.name}", field.value.utf8_lossy().words().list().join(""))
  })
}

fn Held.values(self, name: Str) -> List<Text> {
  @fields().filter(field => field.0.lower_ascii() == name.lower_ascii()).map(field => field.1)
}

fn Held.is_set_aside(self, copies: [Held]) -> Bool {
  header = @header()
  rest = lines_of(@text[min(header.size, @sure_size())..@sure_size()])
  if header_size(header) is none {
    if rest.size <= 1 or rest[1..] == ["\r"] { return true }

    // A stray line may be part of the header.
    return header_size(@text[..@sure_size()]) is none
      and copies.any(other => lines_of(lf(other.header())).has(lf(rest[0])))
  }

  // Or its body may be the next From line.
  if @sure_size() >= header.size or not @text[header.size..].starts_with("F") { return false }
  copies.any(other => {
    pairs = key_fields.words().map(name => (@values(name), other.values(name)))
    header_size(other.header()) is not none
      and pairs.any(((own, more)) => own != more)
      and pairs.all(((own, more)) => own.is_empty() or more.first()?.starts_with(own[0]) == true)
  })
}

// A CR that it's cut after is the least sure of all.
fn Held.body_voter(self) -> Voter {
  start = @header().size
  text = lf(@text[start..])
  sure = lf(@text[start..max(start, @sure_size())].trim_suffix("\r")).size
  likely = lf(@text[start..max(start, @likely_size())]).size
  cr_at = sure + text[sure..].cut('\r').0.size
  Voter { text, sizes: [sure, min(likely, cr_at), cr_at] }
}

fn Attempt.body_size_for(self, held: Held) -> Int {
  lead = @lead else return body_size(@text)
  if held.is_crlf == lead.is_crlf { return body_size(@text) }
  @tally.text.replace("\n", if held.is_crlf { "\r\n" } else { "\n" }).size
}

fn lf(text: Str) -> Text { text.replace("\r\n", "\n") }

// ## Missing parts

const unseen_parts = "a closing boundary, and any other parts before it"

fn missing_after_cut(text: Str) -> List<Text> {
  if header_size(text) is none { return ["the rest of the header", "the body"] }
  if is_closed(text) and text.ends_with("\n") { return [] }
  if is_closed(text) and has_parts(text) { return ["the end of the message"] }

  var missing = parts_of(text).last_items(1).map(part => part.missing_from(text.size))
  if not is_closed(text) { missing.push(unseen_parts) }
  missing
}

fn missing_after_dispute(text: Str, copies: [Text]) -> List<Text> {
  longer = copies
    .filter(one => one.size > text.size and header_size(one) is not none)
    .sorted_by(one => (-one.size, one[..]))
  if longer.is_empty() { return ["the rest of the header", "the body"] }

  lacking = longer.flat_map(one => parts_of(one)).filter(part => part.end > text.size)

  var missing = List<Text>()
  if header_size(text) is none { missing.push("the rest of the header") }
  for number in 1..=3 {
    if lacking.first_where(part => part.number == number) is some(part) {
      missing.push(part.missing_from(text.size))
    }
  }

  if not longer.any(one => is_closed(one)) { missing.push(unseen_parts) }
  if missing.is_empty() {
    missing.push(if is_closed(text) { "the end of the message" } else { "a closing boundary" })
  }

  missing
}

type Part { number: Int, start: Int, end: Int, header: Text? }

fn Part.missing_from(self, offset: Int) -> Text {
  rest = if @start < offset { "the rest of " } else { "" }
  header = @header else return "{rest}part {@number}"
  "{rest}part {@number} ({content_type(header)})"
}

fn parts_of(text: Str) -> List<Part> {
  if header_size(text) is none { return [] }
  if not has_parts(text) {
    header = whole_header(text)
    start = header?.size else fields_of(text).size
    return if start < text.size { [Part { number: 1, start, end: text.size, header }] } else { [] }
  }

  var parts = List<Part>(), at = 0
  for line in lines_of(text) {
    before = without_line_end(text[..at])
    at += line.size
    if line_text(line) is not ("--b" | "--b--") { continue }
    if edit parts.last() is some(part) { part.end = before.size }
    if line_text(line) == "--b--" { break }
    parts.push(Part { number: parts.size + 1, start: at, end: text.size, header: none })
  }

  for edit part in parts { part.header = whole_header(text[part.start..part.end]) }
  parts
}

// Returns none unless the fields are followed by an empty line.
fn whole_header(text: Str) -> Text? {
  size = try header_size(text)
  if is_empty_line(text[fields_of(text).size..size]) { text[..size] } else { none }
}

fn fields_of(text: Str) -> Text {
  lines = lines_of(text)
  end = lines.find_where(line => not line.has(':') and not line.starts_with(" "))
  lines.first_items(end else lines.size).join("")
}

fn content_type(text: Str) -> Text { mime.Headers.parse(text).content_type() }
fn has_parts(text: Str) -> Bool { text.contains("boundary=b") }

fn is_closed(text: Str) -> Bool {
  not content_type(text).starts_with("multipart/")
    or lines_of(text).any(line => line_text(line) == "--b--")
}

// ## Lines

// Each line has its line ending.
pub fn lines_of(text: Str) -> List<Text> {
  var lines = List<Text>(), rest = text
  while rest.cut('\n') is (line, some(after)) {
    lines.push("{line}\n")
    rest = after
  }

  if not rest.is_empty() { lines.push(rest) }
  lines
}

fn last_line(text: Str) -> Text { lines_of(text).last() else "" }
fn line_text(line: Str) -> Str { line.trim_suffix("\n").trim_suffix("\r") }
fn is_empty_line(line: Str) -> Bool { line == "\n" or line == "\r\n" }
fn without_line_end(text: Str) -> Str { text.strip_suffix("\r\n") else text.trim_suffix("\n") }

// Returns none if the empty line that ends the header isn't there.
fn header_size(text: Str) -> Int? {
  lines = lines_of(text)
  lines[..=try lines.find_where(line => is_empty_line(line))].sum(line => line.size)
}

fn body_size(text: Str) -> Int { text.size - (header_size(text) else text.size) }
