// The new archive is private, it appears whole or not at all, and it costs no other file.
import file_details
import io
import system
import server/scenarios {
  CommandResult, check_all_or_nothing, main_host, read_file, remove_file, run_command,
  set_disk_fault, start_command, wait, write_file,
}
import ../samples { archive_of, cut_noon_mail, monday, noon_mail, second_mail }
import ./helpers { expect_refusal, one_complete, take_archive, take_saved, with_archives }
import ./jumbles { Piece, jumble }

fn mode_of(path: Path) -> Int? {
  main_host().run_function(() => file_details.metadata(path, follow: true)?.mode)
}

// Starts a run that reads a and b, and holds it up as it fetches a's message to write it. With
// `is_name_taken`, a file named new appears while it lists b, and that may stop it sooner.
fn start_held_run(command: Str, is_name_taken: Bool = false) -> scenarios.HostProcess {
  set_disk_fault(:stalled("b"))
  process = start_command(command)
  wait(1s)
  if is_name_taken { write_file("new", "public") }
  set_disk_fault(:stalled("a"), optional: is_name_taken)
  wait(1s)
  process
}

fn draft_names() -> List<Text> {
  main_host().edit_disk(disk => disk.files.keys()).filter(name => name is not ("a" | "b" | "new"))
}

// ## Saving to a free name

const name_taken = "it already exists (to replace an earlier result, use --replace)"

test "no file is replaced without --replace" with scenarios {
  with_archives("{monday}To: c\n\nhi", "notes", () => {
    expect_refusal("a -o a", "\"a\": {name_taken}")
    expect_refusal("a -o b", "\"b\": {name_taken}")
    expect read_file("a") == "{monday}To: c\n\nhi"
    expect read_file("b") == "notes"
  })
}

test "only its owner can read the new archive" with scenarios {
  with_archives("{monday}To: c\n\nhi\n\n", "", () => {
    umask = each(0, 0o022, 0o077)
    main_host().edit_disk(disk => { disk.default_umask = umask })
    expect run_command("a -o new").exit_code == 0
    expect mode_of("new") == 0o600
  })
}

// A save takes the mode of any file that has its name, so somebody may put one there for a while.
test "every file that a run makes is private, even while it's being written" with scenarios {
  is_name_taken = each(false, true)
  with_archives("{monday}To: c\n\nhi\n\n", "", () => {
    process = start_held_run("a b -o new", is_name_taken)
    remove_file("new")
    drafts = draft_names()
    for name in drafts { expect mode_of("./{name}") == 0o600 }
    expect drafts.size == if is_name_taken { 0 } else { 1 }

    set_disk_fault(:ok)
    expect process.wait_for_exit(1m) == if is_name_taken { 2 } else { 0 }
    expect mode_of("new") == if is_name_taken { none } else { 0o600 }
  })
}

test "whatever fails, the new archive is whole or absent" with scenarios {
  with_archives("{monday}Message-ID: <1>\n\no", "{monday}Message-ID: <1>\n\none\n", () => {
    check_all_or_nothing("a b -o new")
  })
}

test "two runs that name the same new archive never mix their messages" with scenarios {
  with_archives("{monday}To: a\n\none\n\n", "{monday}To: b\n\ntwo\n\n", () => {
    first = start_command("a -o new")
    second = start_command("b -o new")
    codes = [first.wait_for_exit(1m), second.wait_for_exit(1m)]
    winner = if read_file("new") == read_file("a") { 0 } else { 1 }
    expect read_file("new") == read_file(["a", "b"][winner])
    expect codes[winner] == 0
  })
}

// ## Replacing an earlier result

const last_result = "{monday}Message-ID: <old@x>\n\nLast week's result.\n\n"

test "the new archive takes the last result's place, and nothing of that is merged" with scenarios {
  with_archives(monday + cut_noon_mail, archive_of([noon_mail]), () => {
    write_file("new", last_result)
    report = """
      <1@x>: complete, 55 bytes
        a #1: contributed 45 of its 45 bytes
        b #1: contributed 55 of its 55 bytes, 10 found in no other copy
      {one_complete}
      """
    expect run_command("a b --out new --replace") == CommandResult { stdout: report }
    expect read_file("new") == archive_of([noon_mail])

    reread = "<1@x>: complete, 55 bytes\n  new #1: contributed 55 of its 55 bytes\n{one_complete}"
    expect run_command("new --replace --out check") == CommandResult { stdout: reread }
    expect read_file("check") == archive_of([noon_mail])
  })
}

test "the last result is kept without the option, or if an archive can't be read" with scenarios {
  with_archives(archive_of([noon_mail]), "Dear Ann,\n", () => {
    write_file("new", last_result)
    expect_refusal("a --out new", "\"new\": {name_taken}")
    expect_refusal("a lost --out new --replace", "\"lost\": no such file or folder")
    expect_refusal("a b --out new --replace", "\"b\": it isn't an mbox file")
    expect read_file("new") == last_result

    reread = "<old@x>: complete, 41 bytes\n  new #1: contributed 41 of its 41 bytes\n{one_complete}"
    expect run_command("new --out check") == CommandResult { stdout: reread }
    expect read_file("check") == last_result
  })
}

test "an incomplete result replaces a file too, and that needn't be an mbox" with scenarios {
  with_archives(monday + cut_noon_mail, "", () => {
    write_file("new", "These are notes, and not mail.\n")
    report = """
      <1@x>: incomplete, 45 bytes
        a #1: contributed 45 of its 45 bytes
        problem: it ends in the middle of a line
        missing: the rest of part 1 (text/plain)

      1 message: 0 complete, 1 incomplete

      """
    expect run_command("--replace a -o new") == CommandResult { exit_code: 1, stdout: report }
    expect read_file("new") == "{monday}{cut_noon_mail}\n\n"
  })
}

test "a run with --by-body replaces an empty result" with scenarios {
  gmail = "X-GM-THRID: 7\n{noon_mail}"
  report = """
    <1@x>: complete, 69 bytes
      a #1: contributed 24 of its 24 body bytes, 10 found in no other copy
      b #1: contributed 14 of its 14 body bytes
      lined up by body, with the header and line endings of a #1
    {one_complete}
    """
  with_archives(archive_of([gmail]), monday + cut_noon_mail, () => {
    write_file("new", "")
    expect run_command("a b --by-body --replace -o new") == CommandResult { stdout: report }
    expect take_saved() == [gmail]
  })
}

test "a folder isn't replaced" with scenarios {
  out = each("new", "new/")
  with_archives(archive_of([noon_mail]), "", () => {
    write_file("new/keep", "mine\n")
    expect_refusal("a --out {out} --replace", "\"{out}\": it's a folder")
    expect read_file("new/keep") == "mine\n"
  })
}

const is_an_archive = "it's one of the archives to read, so it can't be replaced"

test "an archive isn't replaced, whichever name it goes by" with scenarios {
  names = ["b", "./b", "soft", "hard"]
  input = names[each(0..4)]
  out = names[each(0..4)]
  with_archives(archive_of([noon_mail]), monday + cut_noon_mail, () => {
    main_host().run_function(() => {
      file_details.make_symlink("b", "soft")
      file_details.make_hard_link("b", "hard")
    })

    expect_refusal("a {input} -o {out} --replace", "\"{out}\": {is_an_archive}")
    for name in ["b", "soft", "hard"] {
      expect main_host().run_function(() => io.read_text("./{name}")) == monday + cut_noon_mail
    }
  })
}

test "only its owner can read the new archive, whoever could read the old one" with scenarios {
  mode = each(0o666, 0o644, 0o444)
  with_archives(archive_of([noon_mail]), "", () => {
    write_file("new", last_result)
    main_host().run_function(() => file_details.chmod("new", mode))
    expect run_command("a -o new --replace").exit_code == 0
    expect read_file("new") == archive_of([noon_mail])
    expect mode_of("new") == 0o600
  })
}

test "a replacement is private while it's written, and the old file is as it was" with scenarios {
  with_archives(archive_of([noon_mail]), "", () => {
    write_file("new", last_result)
    main_host().run_function(() => file_details.chmod("new", 0o644))
    process = start_held_run("a b -o new --replace")
    expect draft_names().map(name => mode_of("./{name}")) == [0o600]
    expect read_file("new") == last_result and mode_of("new") == 0o644

    // An archive changes under the run, which fails with its draft begun.
    write_file("a", "")
    set_disk_fault(:ok)
    expect process.wait_for_exit(1m) == 2
    expect read_file("new") == last_result and mode_of("new") == 0o644
    expect draft_names().is_empty()
  })
}

test "a file that takes the name during a run is only replaced with the option" with scenarios {
  may_replace = each(false, true)
  with_archives(archive_of([noon_mail]), "", () => {
    process = start_held_run(if may_replace { "a b -o new --replace" } else { "a b -o new" })
    write_file("new", last_result)
    set_disk_fault(:ok)
    expect process.wait_for_exit(1m) == if may_replace { 0 } else { 2 }
    expect read_file("new") == if may_replace { archive_of([noon_mail]) } else { last_result }
  })
}

test "a full or failing disk leaves the last result" with scenarios {
  is_full = each(false, true)
  with_archives(archive_of([noon_mail]), "", () => {
    write_file("new", last_result)
    set_disk_fault(if is_full { :full } else { :error })
    result = run_command("a -o new --replace")
    expect result.exit_code == 2 and result.stdout == ""
    set_disk_fault(:ok)
    expect read_file("new") == last_result
  })
}

test "whatever fails, the name has all that it had or the whole new archive" with scenarios {
  is_name_taken = each(false, true)
  with_archives(monday + cut_noon_mail, archive_of([noon_mail]), () => {
    if is_name_taken { write_file("new", last_result) }
    check_all_or_nothing("a b -o new --replace")
  })
}

test "two runs that replace the same file never mix their messages" with scenarios {
  with_archives("{monday}To: a\n\none\n\n", "{monday}To: b\n\ntwo\n\n", () => {
    write_file("new", last_result)
    set_disk_fault(:slow(1s))
    first = start_command("a -o new --replace")
    second = start_command("b -o new --replace")
    expect [first.wait_for_exit(1m), second.wait_for_exit(1m)] == [0, 0]
    expect read_file("new") == read_file("a") or read_file("new") == read_file("b")
  })
}

test "with --replace, a run ends as it would for a free name" (
  a: List<Piece>,
  b: List<Piece>,
  earlier: Text?,
) with scenarios {
  with_archives(monday + jumble(a), monday + jumble(b), () => {
    if earlier is some(contents) { write_file("new", contents) }
    expect run_command("a b -o new --replace") == run_command("a b -o free")
    expect take_archive() == take_archive("free")
  })
}

// ## What a killed run leaves

test "a killed run's draft is refused as an archive, unless --out is another" with scenarios {
  draft = ".new.2138d5192571b731.saving~"
  with_archives("", archive_of([second_mail]), () => {
    write_file(draft, archive_of([noon_mail]))
    expect_refusal(
      "{draft} b --out new",
      "\"{draft}\": saving to that --out would remove it, so rename it first",
    )
    expect read_file(draft) == archive_of([noon_mail]) and read_file("new") is none

    expect run_command("{draft} b --out other").exit_code == 0
    expect read_file("other") == archive_of([noon_mail, second_mail])
    expect read_file(draft) == archive_of([noon_mail])
  })
}

fn all_files() -> Map<Text, List<u8>> { main_host().edit_disk(disk => copy disk.files) }

// Kills a run in its save, and returns the file that it left, with mail put in it.
fn leave_draft(out: Str) -> Text {
  before = all_files()
  process = start_held_run("a b -o {out}")
  process.signal(:kill)
  _ = process.wait_for_exit(1m)
  set_disk_fault(:ok)

  [draft] = all_files().keys().filter(name => not before.has(name)) else panic("it leaves one")
  write_file(draft, archive_of([second_mail]))
  draft
}

// Some of these differ only in their folder, their case or their ending, and one is too long for a
// draft's name to have all of it.
fn output_names() -> List<Text> { ["new", "NEW", "new.x", "ne", "d/new", "é".repeat(120)] }

test "no run changes an archive, whatever an earlier one left and however that's named"
    with scenarios {
  earlier = each(output_names())
  option = each("", " --replace")
  with_archives(archive_of([noon_mail]), "", () => {
    write_file("d/keep", "")
    draft = leave_draft(earlier)
    main_host().run_function(() => file_details.make_symlink(system.any_path(draft), "link"))

    for out in output_names() {
      for input in ["{draft}", "d/../{draft}", "link"] {
        before = all_files()
        result = run_command("a {input} -o ./{out}{option}")
        if out == earlier {
          expect result.exit_code == 2 and result.stderr.contains("rename")
        } else {
          expect result.exit_code == 0 and read_file(out) == archive_of([noon_mail, second_mail])
          remove_file(out)
        }

        expect all_files() == before
      }
    }
  })
}
