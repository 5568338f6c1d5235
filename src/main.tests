// These tests run the real main on a simulated machine.
import server/scenarios { CommandResult, check_all_or_nothing, read_file, run_command }

const monday = "From ann@example.com Mon Jan  6 09:00:00 2020\n"
const tuesday = "From bob@example.com Tue Jan  7 09:00:00 2020\n"

// Runs a test's commands on a machine that has the archives a and b.
fn with_archives(a: Str, b: Str, scene: fn()) {
  scenarios.run(main, autostart: false, files: [("a", a.bytes), ("b", b.bytes)], scene)
}

fn expect_archive(a: Str, b: Str, expected: Str) {
  with_archives(a, b, () => {
    expect run_command("a b -o ab") == run_command("b a b -o ba")
    expect read_file("ab") == expected
    expect read_file("ba") == expected
  })
}

test "each message comes from the archive that has more of it, oldest first" with scenarios {
  expect_archive(
    "{tuesday}Message-ID: <1>\n\none\n>From me\n\n{tuesday}Message-ID: <2>\n\ntw",
    "{monday}Message-ID: <2>\nStatus: RO\n\ntwo\n\n{tuesday}Message-ID: <1>\n\non\n\n",
    "{monday}Message-ID: <2>\n\ntwo\n\n{tuesday}Message-ID: <1>\n\none\n>From me\n\n",
  )
}

test "a disputed message ends at the dispute" with scenarios {
  expect_archive(
    "{monday}Message-ID: <1>\n\ncafe au lait\n\n",
    "{monday}Message-ID: <1>\n\ncaf=C3=A9 au lait\n\n",
    "{monday}Message-ID: <1>\n\ncaf\n\n",
  )
}

test "mail with no Message-ID is kept, once" with scenarios {
  expect_archive(
    "{monday}To: c\n\none\n\n{tuesday}To: c\n\ntwo\n\n",
    "{monday}To: c\nStatus: O\n\none\n\n",
    "{monday}To: c\n\none\n\n{tuesday}To: c\n\ntwo\n\n",
  )
}

test "a folder's own data isn't mail, and an archive may be empty" with scenarios {
  folder_data = "X-IMAP: 1 2\nSubject: DON'T DELETE THIS MESSAGE -- FOLDER INTERNAL DATA\n\nhi\n\n"
  expect_archive("{monday}{folder_data}", "", "")
}

fn expect_refusal(arguments: Str, message: Str) {
  expect run_command(arguments) == CommandResult { exit_code: 2, stderr: "reassemble: {message}\n" }
}

test "nothing is written unless every archive can be read" with scenarios {
  with_archives("{monday}To: c\n\n", "Dear Ann,\n", () => {
    expect_refusal("a b -o new", "\"b\": it isn't an mbox file")
    expect_refusal("a c -o new", "\"c\": no such file or folder")
    expect run_command("-o new").exit_code == 2
    expect run_command("a").exit_code == 2
    expect read_file("new") is none
  })
}

test "no file is replaced" with scenarios {
  with_archives("{monday}To: c\n\nhi", "notes", () => {
    expect_refusal("a -o a", "\"a\": it already exists")
    expect_refusal("a -o b", "\"b\": it already exists")
    expect read_file("a") == "{monday}To: c\n\nhi"
    expect read_file("b") == "notes"
  })
}

test "whatever fails, the new archive is whole or absent" with scenarios {
  with_archives("{monday}Message-ID: <1>\n\no", "{monday}Message-ID: <1>\n\none\n", () => {
    check_all_or_nothing("a b -o new")
  })
}
