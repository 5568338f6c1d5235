// A save first writes a hidden draft beside the file, which is named .NAME.TAG.saving~. A killed
// run leaves that behind, and the next save to the same name removes it.
import cli
import file_trees
import io
import system

// A draft's name has just the start of a long NAME, but always at least this much.
const shortened_name_bytes = 219

// Whether `file` leads to a draft of `target`.
pub fn is_draft_of(file: Path, target: cli.File) -> Bool {
  // A missing file is reported when it's read.
  real_path = io.real_path(file) catch io.Error { reason: :missing, .. } { return false }
  own_name = system.raw_name_bytes(real_path.cut_last('/').1 else real_path)
  target_name = target.path().name() else return false
  name = as_draft_of(own_name, target_name.bytes) else return false

  // Only the disk can tell whether that's the same folder, and whether a name's case counts. The
  // limits let a program look at the drafts of a file that it may save.
  io.is_same_file(file, "{target.setting().parent_folder()}/{system.decode_file_name(name)}")
}

// Returns a draft's name with the target's capitals, or none if it's no draft of such a name.
fn as_draft_of(draft: [u8], target: [u8]) -> List<u8>? {
  if not file_trees.is_unfinished(draft) { return none }

  name = (try draft.strip_prefix(".")?.strip_suffix(".saving~")).cut_last('.').0
  is_enough = name.size == target.size or name.size >= shortened_name_bytes
  if not (is_enough and target.starts_with_no_case_ascii(name)) { return none }
  concat([".", target[..name.size], draft[1 + name.size..]])
}
