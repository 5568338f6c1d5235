// Makes damaged archives for generated tests.
import ../samples { monday }

// The pieces that mean something to the mbox and MIME parsers.
pub table Piece | text: Str {
  separator     | monday
  joined        | "hi{monday}Message-ID: <2>\n\n"
  bare_from     | "From - "
  quote         | ">"
  line_feed     | "\n"
  cr            | "\r"
  space         | " "
  word          | "Fr"
  id            | "Message-ID: <1>\n"
  status        | "Status: R"
  length        | "Content-Length: 1\n"
  multipart     | "Content-Type: multipart/mixed; boundary=b\n"
  base64        | "Content-Transfer-Encoding: base64\n"
  boundary      | "--b\n"
  closing       | "--b--"
}

pub fn jumble(pieces: [Piece]) -> Text { pieces.map(piece => piece.text).join("") }
