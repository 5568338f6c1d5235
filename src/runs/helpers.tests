// The tests in this folder run the real main on a simulated machine, by these helpers.
import extra/mbox
import server/scenarios { CommandResult, read_file, remove_file, run_command, write_file }
import ../main

// Runs a test's commands on a machine that has the archives a and b.
pub fn with_archives(a: Str, b: Str, scene: fn()) {
  scenarios.run(main.main, autostart: false, files: [("a", a.bytes), ("b", b.bytes)], scene)
}

// What several kinds of test expect a run to print.
pub const one_complete = "\n1 message: 1 complete, 0 incomplete\n"
pub const hiding_problem = "  problem: it may be a cut message with another inside it\n"

pub fn hiding_warning(name: Str) -> Text {
  "reassemble: {name} may be a cut message with another inside it\n"
}

const default_names: List<Text> = ["a", "b", "c", "d"]

// Runs the program on the archives, and checks that the new one is `saved` and that they haven't
// changed. A second run lists them backward and repeats one, and has to end the same way.
pub fn expect_run(
  archives: [Text],
  saved: Str,
  result: CommandResult? = none,
  option: Str = "",
  names: [Text] = default_names,
) {
  used = names[..archives.size]
  with_archives("", "", () => {
    for at, archive in archives { write_file(used[at], archive) }
    first = run_command("{used.join(" ")} {option} --out new")
    if result is some(expected) { expect first == expected }
    expect take_archive() == saved

    expect run_command("{option} {used.reversed().join(" ")} {used[used.size - 1]} -o new") == first
    expect take_archive() == saved
    for at, archive in archives { expect read_file(used[at]) == archive }
  })
}

pub fn expect_refusal(arguments: Str, message: Str) {
  expect run_command(arguments) == CommandResult { exit_code: 2, stderr: "reassemble: {message}\n" }
}

// Returns an archive that a run has saved, and removes it so that the next run can have its name.
pub fn take_archive(name: Str = "new") -> Text {
  archive = read_file(name) else panic("it's saved")
  remove_file(name)
  archive
}

// The same, but returns its messages.
pub fn take_saved(name: Str = "new") -> List<Text> {
  mbox.parse(take_archive(name)).map(message => message.bytes.utf8_lossy())
}
