// reassemble ARCHIVE... --out FILE [--by-body] [--replace]
import cli
import io
import system
import extra/mbox
import ./archives { Archive }
import ./fetch
import ./joins { Lineup }
import ./listing { Entry }
import ./output { Output, is_draft_of, save_over }
import ./rebuild { Rebuilt, rebuild }
import ./report { Report, is_complete }

// Rebuilds truncated messages from their copies in several mbox files.
data Options {
  archives: Files,  // the mbox files to read
  out: cli.File,    // the mbox file to write, which must not exist yet without --replace
  by_body: Bool,    // join a disputed message's copies by their bodies, if their main fields match
  replace: Bool,    // replace a file of that name, unless it's one of the archives
}

type Files = List<cli.File> where it.size > 0

Options is cli.Cli { archives as "ARCHIVE", out as "-o --out FILE" }

// The archives are never changed. The only write is one whole save, to a name that was free or with
// --replace.
claim never uses files except [files.read, io.save_with, save_over]

claim before io.save_with(path, _, _) {
  last io.exists(path) returned false and not io.save_with called and not save_over called
}

claim before save_over(_, _) { not io.save_with called and not save_over called }

// A file is only replaced if the command line asks for that, and if it's none of the archives.
claim before save_over(path, _) {
  last cli.read<Options> returned options
    and options.replace
    and path == options.out.path()
    and last in_name_order(options.archives) returned sources
    and every archive in sources { io.is_same_file(path, archive.path) returned false }
}

// Nor does a save begin until no archive has been found to be a draft that it would remove.
claim before io.save_with(path, _, _) { spares_archives(path) }
claim before save_over(path, _) { spares_archives(path) }

spec fn spares_archives(path: Path) -> Bool {
  last cli.read<Options> returned options
    and path == options.out.path()
    and last in_name_order(options.archives) returned sources
    and every archive in sources { is_draft_of(archive.path, options.out) returned false }
}

pub fn main() -> u8 {
  // The exit code tells the truth about the report, and it's that report that's printed.
  claim every reassemble(_, _, _) returned report {
    result == 3 or result == if report.incomplete == 0 { 0 } else { 1 }
  }

  claim if io.write_stdout returned _ { result != 3 }
  claim after reassemble returned _ { io.write_stdout called }

  claim reassemble called or cli.read<Options> failed _
  claim if reassemble failed _ { result == 2 }
  claim before io.write_stdout(printed) {
    last reassemble returned report and printed == report.text().bytes
  }

  system.private_file_modes()
  options = cli.read<Options>("reassemble") catch e { return cli.report(e) }
  sources = in_name_order(options.archives)
  out = Output { file: options.out, may_replace: options.replace }
  report = reassemble(sources, out, options.by_body) catch e {
    return io.report(2, "reassemble: {e}")
  }

  // The report waits until the archive is saved, so a reader that stops early can't interrupt that.
  io.write_stdout(report.text()) catch e {
    return io.report(3, "reassemble: the new archive is saved, but the report was lost: {e}")
  }

  if report.incomplete == 0 { 0 } else { 1 }
}

// The order on the command line mustn't show in the results, and nor must a repeat.
fn in_name_order(files: [cli.File]) -> List<Archive> {
  claim every at in 1..result.size { result[at - 1].name < result[at].name }
  claim every file in files {
    any archive in result { archive.name == file.text() }
  }

  claim every archive in result {
    any file in files { archive.name == file.text() and archive.path == file.path() }
  }

  var sorted = files.map(file => Archive { path: file.path(), name: file.text() })
  sorted.sort_by(archive => archive.name[..])
  sorted.dedup_by(archive => archive.name[..])
  sorted
}

fn reassemble(sources: [Archive], out: Output, is_by_body: Bool) -> Report {
  // Each message is rebuilt from the copies that were read for it, and is reported as it's saved.
  claim before Report.add(_, entry, rebuilt) {
    last fetch.read_copies(entry) returned fragments
      and last line_up(entry, is_by_body and rebuild(fragments).is_disputed) returned lineup
      and rebuilt == lineup.improve(rebuild(fragments))
  }

  claim before mbox.write(message, _) {
    last Report.add(_, _, rebuilt) returned _ and message.bytes == rebuilt.bytes
  }

  // The option only changes a disputed message, and never takes a byte from it.
  claim before Report.add(_, entry, rebuilt) {
    last fetch.read_copies(entry) returned fragments
      and rebuilt.bytes.starts_with(rebuild(fragments).bytes)
      and (rebuilt == rebuild(fragments) or (is_by_body and rebuild(fragments).is_disputed))
  }

  // No message goes uncounted, and the count of incomplete ones is 0 only if there are none.
  claim if succeeds {
    last listing.list_messages(sources) returned entries
      and result.complete + result.incomplete == entries.size
  }

  claim if succeeds { (result.incomplete == 0) == is_all_complete() }

  // It only succeeds by saving to `out`. Without --replace, that was free before any archive was
  // read, and still was when the last message was written.
  claim if succeeds and out.may_replace { save_over(path: out.path()) returned _ }
  claim if succeeds and not out.may_replace { io.save_with(path: out.path()) returned _ }
  claim before listing.list_messages(_) { out.may_replace or io.exists(out.path()) returned false }
  claim if succeeds and not out.may_replace {
    after write_messages returned _ { io.exists(out.path()) returned false }
  }

  out.check(sources)
  entries = listing.list_messages(sources)
  var report = Report()
  out.check(sources)  // A plain save would take the mode of a file that has appeared since.
  out.save(add => {
    report = write_messages(entries, is_by_body, add)
    out.check(sources)  // The work may have taken long enough for a file to appear there.
  })

  report
}

fn write_messages(entries: [Entry], is_by_body: Bool, add: fn([u8]) fails io.Error) -> Report {
  // `reassemble` claims these too, and they're quicker to prove here.
  claim before Report.add(_, entry, rebuilt) {
    last fetch.read_copies(entry) returned fragments
      and rebuilt.bytes.starts_with(rebuild(fragments).bytes)
      and (rebuilt == rebuild(fragments) or (is_by_body and rebuild(fragments).is_disputed))
  }

  claim before Report.add(_, entry, rebuilt) {
    last fetch.read_copies(entry) returned fragments
      and last line_up(entry, is_by_body and rebuild(fragments).is_disputed) returned lineup
      and rebuilt == lineup.improve(rebuild(fragments))
  }

  // Each message has one turn, in order.
  claim before Report.add(_, entry, _) { entries.get(Report.add.calls.size) == entry }
  claim if succeeds { mbox.write.calls.size == entries.size }
  claim if succeeds { result.complete + result.incomplete == entries.size }
  claim if succeeds { (result.incomplete == 0) == is_all_complete() }

  var report = Report()
  for done, entry in entries {
    invariant report.complete + report.incomplete == done and report.incomplete >= 0

    // This is what ties the exit code to the copies.
    invariant (report.incomplete == 0) == is_all_complete()

    fragments = fetch.read_copies(entry)
    first = rebuild(fragments)
    lineup = line_up(entry, is_by_body and first.is_disputed)
    rebuilt = lineup.improve(first)
    report.add(entry, rebuilt)
    add(mbox_record(entry, take rebuilt.bytes))
  }

  report
}

// The first try keeps just one reading of each copy, so a second has to read them again.
fn line_up(entry: Entry, is_wanted: Bool) -> Lineup {
  claim if succeeds {
    result.fragments.size == if is_wanted { entry.places.size } else { 0 }
  }

  claim if succeeds and is_wanted {
    last fetch.read_readings(entry) returned copies
      and every at, found in copies { found.has(result.fragments[at]) }
  }

  Lineup.of(if is_wanted { fetch.read_readings(entry) } else { [] })
}

// Whether each message that has been rebuilt so far is complete.
spec fn is_all_complete() -> Bool {
  every Report.add(_, entry, rebuilt) returned _ { is_complete(entry, rebuilt) }
}

fn mbox_record(entry: Entry, take bytes: List<u8>) -> List<u8> {
  envelope = entry.envelope
  message = mbox.Message { bytes, sender: envelope.sender, received_at: envelope.received_at }
  var record = List<u8>()
  mbox.write(message, edit record)
  record
}
