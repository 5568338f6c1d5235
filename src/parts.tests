import ./flaws { find_flaws }
import ./rebuild { rebuild }
import ./samples { fragment_of }

const letter = """
  Subject: Minutes
  Content-Type: multipart/mixed; boundary=outer

  --outer
  Content-Type: multipart/alternative; boundary=inner

  --inner

  See the file.
  --inner
  Content-Type: text/html

  <p>Attached.
  --inner--
  --outer
  Content-Type: application/pdf; name=minutes.pdf

  JVBERi0xLjQK
  --outer--

  """

const html = "part 1.2 (text/html)"
const pdf = "part 2 (application/pdf, minutes.pdf)"
const unseen = "a closing boundary, and any other parts before it"
const pieces = "the other pieces that the message was sent in"

fn cut_before(text: Str) -> Text { letter.cut_text(text).0 }

fn gaps_in(stored: [Text]) -> List<Text> {
  fragments = stored.map(one => fragment_of(one))
  rebuilt = rebuild(fragments)
  find_gaps(rebuilt, find_flaws(rebuilt.bytes, rebuilt.is_disputed)).map(gap => gap.description())
}

test "a message that isn't cut lacks nothing, even if it's malformed" {
  expect gaps_in([letter, cut_before("xLjQK")]) == []
  expect gaps_in(["To: a\nDear Ann,\n\nhi\n"]) == []
}

test "a cut message lacks the rest of its last part, and whatever came next" {
  expect gaps_in([cut_before("xLjQK")]) == ["the rest of {pdf}", unseen]
  expect gaps_in(["{cut_before("ached")}\n"]) == ["the rest of {html}", unseen]
  expect gaps_in([cut_before("utes.pdf")]) == ["the rest of part 2", unseen]
  expect gaps_in([cut_before("Content-Type: app")]) == ["part 2", unseen]
  expect gaps_in([cut_before("--outer\nContent-Type: app")]) == [unseen]
  expect gaps_in([cut_before("--outer")]) == [unseen]
  expect gaps_in([cut_before("=outer")]) == ["the rest of the header", "the body"]
  expect gaps_in(["To: a\n\nhel"]) == ["the rest of part 1 (text/plain)"]
}

test "the copies show which parts come after a dispute" {
  changed = letter.replace("Attached", "Enclosed")
  expect gaps_in([letter, changed]) == ["the rest of {html}", pdf]
  expect gaps_in([cut_before("utes.pdf"), changed]) == ["the rest of {html}", pdf]
  expect gaps_in([cut_before("xLjQK"), "{cut_before("ached")}x"])
    == ["the rest of {html}", pdf, unseen]
  expect gaps_in([letter, letter.replace("Minutes", "Agenda")])
    == ["the rest of the header", "part 1.1 (text/plain)", html, pdf]
  expect gaps_in(["To: a\n\nhi\n", "To: a\n\nbye\n"]) == ["part 1 (text/plain)"]
}

test "a message that has all its parts may still lack its end" {
  expect gaps_in([letter, letter.replace("\n--outer--", "\r\n--outer--")]) == ["a closing boundary"]
  expect gaps_in(["{letter}\n", letter.replace("--outer--", "--outer-- ")])
    == ["the end of the message"]
  expect gaps_in(["{letter}Bye\n", "{letter}Ciao\n"]) == ["the end of the message"]
  expect gaps_in([letter.trim_suffix("\n")]) == ["the end of the message"]
  expect gaps_in(["{letter}By"]) == ["the end of the message"]
}

test "one piece of a message that was split up lacks the others" {
  piece = "Content-Type: message/partial; id=a; number=1\n\nTo: a\n"
  expect gaps_in([piece]) == [pieces]
  expect gaps_in(["{piece}Subj"]) == ["the rest of part 1 (message/partial)", pieces]
}

test "wherever a message is cut or disputed, something is missing" {
  for at in 0..letter.size {
    expect gaps_in([letter[..at]]) != []
    for inserted in ["#", " ", "\r", "\n", "-"] {
      expect gaps_in(["{letter}Bye\n", "{letter[..at]}{inserted}{letter[at..]}Bye\n"]) != []
    }
  }
}

test "a copy that ends in its header says nothing about the parts" {
  agenda = letter.replace("Minutes", "Agenda").cut_text(each(": multi", "part/")).0
  header = "the rest of the header"
  expect gaps_in([cut_before("=outer"), agenda]) == [header, "the body"]
  expect gaps_in([cut_before("ached"), agenda]) == [header, "part 1.1 (text/plain)", html, unseen]
}
