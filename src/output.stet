// Saves the new archive, whole or not at all, and without costing any file that it mustn't.
import cli
import file_changes
import file_details
import file_trees
import io
import system
import ./archives { Archive }

// Where the new archive goes, and whether it may take the place of a file that's there.
pub data Output { file: cli.File, may_replace: Bool }

pub fn Output.path(self) -> Path { @file.path() }

// Why the new archive can't have its name.
pub type NameError = taken(Text) | is_an_archive(Text) | would_remove(Text)

pub NameError is Shown {
  fn text(self) -> LogLine {
    match self {
      :taken(name) => "{name}: it already exists (to replace an earlier result, use --replace)"
      :is_an_archive(name) => "{name}: it's one of the archives to read, so it can't be replaced"
      :would_remove(name) => "{name}: saving to that --out would remove it, so rename it first"
    }
  }
}

// Fails if a save now would replace or remove a file that has to stay.
pub fn Output.check(self, sources: [Archive]) {
  claim if succeeds {
    every archive in sources { is_draft_of(archive.path, @file) returned false }
  }

  claim if succeeds and @may_replace {
    every archive in sources { io.is_same_file(@path(), archive.path) returned false }
  }

  @check_none_is_draft(sources)
  if @may_replace { @check_can_be_replaced(sources) } else { @check_is_free() }
}

fn Output.check_none_is_draft(self, sources: [Archive]) {
  for archive in sources {
    if is_draft_of(archive.path, @file) { fail NameError.would_remove(archive.name) }
  }
}

fn Output.check_is_free(self) {
  if io.exists(@path()) { fail NameError.taken(@file.text()) }
}

fn Output.check_can_be_replaced(self, sources: [Archive]) {
  for archive in sources {
    if io.is_same_file(@path(), archive.path) { fail NameError.is_an_archive(@file.text()) }
  }

  match io.stat(@path())?.kind {
    none | some(:file) => {}
    some(:folder) => fail io.error(@path(), :is_folder)
    else => fail io.error(@path(), :not_file)
  }
}

// The name only changes once all that `fill` adds is on the disk.
pub fn Output.save<E>(self, fill: fn(fn([u8]) fails io.Error) fails E | io.Error) {
  if @may_replace { save_over(@path(), fill) } else { io.save_with(@path(), fill) }
}

// A plain save would keep the old file's mode and owner, which may let others read the mail.
pub fn save_over<E>(path: Path, fill: fn(fn([u8]) fails io.Error) fails E | io.Error) {
  claim never uses files except [
    file_details.with_parent,
    file_changes.save_many,
    file_changes.SaveBatch.stage,
    fill,
  ]
  claim before file_details.with_parent(place, _) { place == path }
  claim file_changes.SaveBatch.stage.calls.size <= 1 except [fill]

  private = file_changes.SaveOptions { mode: 0o600, overwrite: :anything }

  // The build's over-limits warning points here. It's a false alarm, and package.stet says why.
  file_details.with_parent(path, (folder, name) => {
    file_changes.save_many(batch => batch.stage(folder, name, private, fill))
  })
}

// ## Drafts
//
// A save first writes a hidden draft beside the file, which is named .NAME.TAG.saving~. A killed
// run leaves that behind, and the next save to the same name removes it.

// A draft's name has just the start of a long NAME, but always at least this much.
const shortened_name_bytes = 219

// Whether `file` leads to a draft of `target`.
pub fn is_draft_of(file: Path, target: cli.File) -> Bool {
  // A missing file is reported when it's read.
  real_path = io.real_path(file) catch io.Error { reason: :missing, .. } { return false }
  own_name = system.raw_name_bytes(real_path.cut_last('/').1 else real_path)
  target_name = target.path().name() else return false
  name = as_draft_of(own_name, target_name.bytes) else return false

  // Only the disk can tell whether that's the same folder, and whether a name's case counts. The
  // limits let a program look at the drafts of a file that it may save.
  io.is_same_file(file, "{target.setting().parent_folder()}/{system.decode_file_name(name)}")
}

// Returns a draft's name with the target's capitals, or none if it's no draft of such a name.
fn as_draft_of(draft: [u8], target: [u8]) -> List<u8>? {
  if not file_trees.is_unfinished(draft) { return none }

  name = (try draft.strip_prefix(".")?.strip_suffix(".saving~")).cut_last('.').0
  is_enough = name.size == target.size or name.size >= shortened_name_bytes
  if not (is_enough and target.starts_with_no_case_ascii(name)) { return none }
  concat([".", target[..name.size], draft[1 + name.size..]])
}
