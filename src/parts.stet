// Finds a message's parts by their offsets, to say which ones a rebuilt message lacks.
import extra/mime
import ./flaws { Flaw, parse_limits }
import ./header_bounds { ends_in_header, is_whole_header }
import ./rebuild { Rebuilt }

// A part with no parts of its own. It's numbered as in IMAP, so [2, 1] is the first part of the
// second, and the body of a message with no parts is [1]. An attached message is one part.
// `content_type` is none if the part's header is cut off.
pub data Label { number: List<Int>, content_type: Text?, file_name: Text? }

// Something that a rebuilt message lacks. `unseen_parts` are any that a closing boundary would have
// come after, when no copy has that boundary.
pub type Gap =
  | rest_of_header
  | body
  | rest_of(Label)
  | all_of(Label)
  | unseen_parts
  | closing_boundary
  | ending
  | other_pieces

// Returns the gaps in the order that they'd have in the message.
pub fn find_gaps(rebuilt: Rebuilt, flaws: [Flaw]) -> List<Gap> {
  claim if flaws.is_empty() { result.is_empty() }
  claim if any flaw in flaws { flaw.is_loss() } { not result.is_empty() }

  if flaws.is_empty() { return [] }

  var gaps = find_missing_parts(rebuilt, flaws)
  if flaws.has(:malformed(:partial_message)) { gaps.push(:other_pieces) }

  // The parts may all be there, when a message stops in or after the boundary that closes them.
  if gaps.is_empty() and flaws.any(flaw => flaw.is_loss()) {
    is_unclosed = flaws.has(:malformed(:missing_final_boundary))
    gaps.push(if is_unclosed { :closing_boundary } else { :ending })
  }

  gaps
}

fn find_missing_parts(rebuilt: Rebuilt, flaws: [Flaw]) -> List<Gap> {
  size = rebuilt.bytes.size

  // The copies that go on past a dispute show what comes after it. Otherwise no copy has more than
  // the message does, and the part that's cut off is the one that runs to its end.
  var outlines: List<Outline> = if rebuilt.is_disputed {
    longer = rebuilt.copies.filter(one => one.size > rebuilt.agreed().size)
    longer.sorted_by(one => (-one.size, one)).map(one => outline_past_dispute(rebuilt, one))
  } else {
    [Outline.of(rebuilt.bytes)]
  }

  var gaps = List<Gap>()
  if flaws.has(:cut(:in_header)) {
    outlines.retain(outline => not outline.ends_in_header)
    if outlines.is_empty() { return [:rest_of_header, :body] }
    gaps.push(:rest_of_header)
  }

  shows_cut = flaws.any(flaw => flaw is :cut(_))
  var lacking = Map<List<Int>, Leaf>()
  for outline in outlines {
    for leaf in outline.leaves {
      is_lacking = if rebuilt.is_disputed {
        leaf.end > size
      } else {
        leaf.end == size and (shows_cut or outline.is_unclosed)
      }

      // The longest copy that has the part describes it.
      if is_lacking { _ = lacking.get_or_insert(leaf.label.number, leaf) }
    }
  }

  for leaf in lacking.values().sorted_by(leaf => leaf.label.number[..]) {
    gaps.push(if leaf.start < size { :rest_of(leaf.label) } else { :all_of(leaf.label) })
  }

  if outlines.all(outline => outline.is_unclosed) { gaps.push(:unseen_parts) }
  gaps
}

// A joined copy is just a body. It's put after what's saved, so that its parts have those offsets.
fn outline_past_dispute(rebuilt: Rebuilt, compared: [u8]) -> Outline {
  if not rebuilt.is_joined() { return Outline.of(compared) }

  Outline.of(rebuilt.bytes + compared[rebuilt.agreed().size..])
}

type Leaf { label: Label, start: Size, end: Size }

// `is_unclosed` means that a closing boundary is missing.
type Outline { leaves: List<Leaf>, is_unclosed: Bool, ends_in_header: Bool }

fn Outline.of(bytes: [u8]) -> Outline {
  (message, problems) = mime.parse(bytes, parse_limits)
  var leaves = List<Leaf>()
  if message.is_multipart {
    add_leaves(edit leaves, message, [])
  } else if message.body_start < message.end {
    leaves.push(Leaf { label: Label.of(message, [1]), start: message.body_start, end: message.end })
  }

  is_unclosed = problems.has(:missing_final_boundary) or problems.has(:boundary_not_found)
  Outline { leaves, is_unclosed, ends_in_header: ends_in_header(bytes, message) }
}

// The parser limits the depth.
fn add_leaves(edit leaves: List<Leaf>, multipart: mime.Part, number: [Int]) {
  for index, part in multipart.parts {
    part_number = number + [index + 1]
    if part.is_multipart and not part.parts.is_empty() {
      add_leaves(edit leaves, part, part_number)
    } else {
      leaves.push(Leaf { label: Label.of(part, part_number), start: part.start, end: part.end })
    }
  }
}

fn Label.of(part: mime.Part, take number: List<Int>) -> Label {
  if not is_whole_header(part.headers) {
    return Label { number, content_type: none, file_name: none }
  }

  Label { number, content_type: part.headers.content_type(), file_name: part.headers.file_name() }
}

pub fn Gap.description(self) -> Text {
  match self {
    :rest_of_header => "the rest of the header"
    :body => "the body"
    :rest_of(label) => "the rest of {label.description()}"
    :all_of(label) => label.description()
    :unseen_parts => "a closing boundary, and any other parts before it"
    :closing_boundary => "a closing boundary"
    :ending => "the end of the message"
    :other_pieces => "the other pieces that the message was sent in"
  }
}

fn Label.description(self) -> Text {
  name = "part {@number.map(index => "{index}").join(".")}"
  content_type = @content_type else return name
  file_name = @file_name else return "{name} ({content_type})"
  "{name} ({content_type}, {file_name})"
}
