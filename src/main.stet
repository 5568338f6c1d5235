// reassemble ARCHIVE... --out FILE
import cli
import io
import extra/mbox
import ./archives { Archive, Entry }
import ./rebuild { rebuild }
import ./report { Report }

// Rebuilds truncated messages from their copies in several mbox files.
data Options {
  archives: Files,  // the mbox files to read
  out: cli.File,    // the mbox file to write, which must not exist yet
}

type Files = List<cli.File> where it.size > 0

Options is cli.Cli { archives as "ARCHIVE", out as "-o --out FILE" }

fn main() -> u8 {
  options = cli.read<Options>("reassemble") catch e { return cli.report(e) }
  report = reassemble(in_name_order(options.archives), options.out.path()) catch e {
    return io.report(2, "reassemble: {e}")
  }

  // The report waits until the archive is saved, so a reader that stops early can't interrupt that.
  io.write_stdout(report.text()) catch e {
    return io.report(3, "reassemble: the new archive is saved, but the report was lost: {e}")
  }

  if report.incomplete == 0 { 0 } else { 1 }
}

// The order on the command line mustn't show in the results, and nor must a repeat.
fn in_name_order(files: [cli.File]) -> List<Archive> {
  var sorted = files.map(file => Archive { path: file.path(), name: file.text() })
  sorted.sort_by(archive => archive.name[..])
  sorted.dedup_by(archive => archive.name[..])
  sorted
}

fn reassemble(sources: [Archive], out: Path) -> Report {
  refuse_to_replace(out)
  entries = archives.list_messages(sources)
  var report = Report()
  io.save_with(out, add => {
    for entry in entries {
      fragments = archives.read_copies(entry)
      rebuilt = rebuild(fragments)
      report.add(entry, rebuilt)
      add(mbox_record(entry, take rebuilt.bytes))
    }

    refuse_to_replace(out)  // The work may have taken long enough for a file to appear there.
  })

  report
}

fn refuse_to_replace(out: Path) {
  if io.exists(out) { fail io.error(out, :exists) }
}

fn mbox_record(entry: Entry, take bytes: List<u8>) -> List<u8> {
  envelope = entry.envelope
  message = mbox.Message { bytes, sender: envelope.sender, received_at: envelope.received_at }
  var record = List<u8>()
  mbox.write(message, edit record)
  record
}
