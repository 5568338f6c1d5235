// Which messages a run finds, which of them it takes for copies, and in what order it saves them.
import server/scenarios { CommandResult, read_file, run_command }
import ../model { Separator }
import ../samples { archive_of, monday, second_mail, tuesday }
import ./helpers { expect_run, take_archive, with_archives }

const folder_data =
  "X-IMAP: 1 2\nSubject: DON'T DELETE THIS MESSAGE -- FOLDER INTERNAL DATA\n\nhi\n\n"

test "each message comes from the archive that has more of it, oldest first" with scenarios {
  expect_run(
    [
      "{tuesday}Message-ID: <1>\n\none\n>From me\n\n{tuesday}Message-ID: <2>\n\ntw",
      "{monday}Message-ID: <2>\nStatus: RO\n\ntwo\n\n{tuesday}Message-ID: <1>\n\non\n\n",
    ],
    saved: "{monday}Message-ID: <2>\n\ntwo\n\n{tuesday}Message-ID: <1>\n\none\n>From me\n\n",
  )
}

test "mail with no Message-ID is kept, once" with scenarios {
  expect_run(
    ["{monday}To: c\n\none\n\n{tuesday}To: c\n\ntwo\n\n", "{monday}To: c\nStatus: O\n\none\n\n"],
    saved: "{monday}To: c\n\none\n\n{tuesday}To: c\n\ntwo\n\n",
  )
}

test "messages whose IDs differ only in parentheses aren't merged" with scenarios {
  messages: List<Text> = [
    "Message-ID: <a(1)@b>\n\none\n",
    "Message-ID: <a(2)@b>\n\ntwo\n",
    "Message-ID: <c@b> (ours)\n\nsix\n",
  ]
  report = """
    <a(1)@b>: complete, 26 bytes
      a #1: contributed 26 of its 26 bytes

    <a(2)@b>: complete, 26 bytes
      a #2: contributed 26 of its 26 bytes

    <c@b>: complete, 30 bytes
      a #3: contributed 30 of its 30 bytes

    3 messages: 3 complete, 0 incomplete

    """
  expect_run([archive_of(messages), ""], saved: archive_of(messages), result: CommandResult {
    stdout: report,
  })
}

test "a message that starts with an old From line is matched, even with a Content-Length"
    with scenarios {
  start = "{monday}>{tuesday}Message-ID: <1>\n"
  expect_run(["{start}Content-Length: 6\n\nhello\n\n", "{start}\nhel"], saved: "{start}\nhello\n\n")
}

test "a long last line isn't taken for a separator, wherever it says From" with scenarios {
  message = "{monday}To: c\n\nxFrom {"y".repeat(each(994..=996))}"
  expect_run([message, ""], saved: "{message}\n\n")
}

test "the date that's given to an undated message doesn't replace its real one" with scenarios {
  whole = "{monday}Message-ID: <1>\n\nhello\n\n"
  expect_run(["From - Thu Jan  1 00:00:00 1970\nMessage-ID: <1>\n\nhel\n\n", whole], saved: whole)
}

test "messages go by their earliest date, then by Message-ID, with the undated last"
    with scenarios {
  undated = "From - Thu Jan  1 00:00:00 1970\nMessage-ID: <0@x>\n\nUndated.\n\n"
  first = "{tuesday}Message-ID: <1@x>\n\nFirst.\n\n"
  no_id = "{tuesday}Subject: draft\n\nNo ID.\n\n"
  report = """
    <2@x>: complete, 40 bytes
      a #4: contributed 40 of its 40 bytes
      b #1: contributed 40 of its 40 bytes

    <1@x>: complete, 26 bytes
      a #3: contributed 26 of its 26 bytes

    (no Message-ID): complete, 23 bytes
      a #5: contributed 23 of its 23 bytes
      b #2: contributed 23 of its 23 bytes

    <0@x>: complete, 28 bytes
      a #2: contributed 28 of its 28 bytes

    4 messages: 4 complete, 0 incomplete

    """
  expect_run(
    [
      "{monday}{folder_data}{undated}{first}{tuesday}{second_mail}\n{no_id}",
      archive_of([second_mail]) + no_id.replace("draft\n", "draft\nStatus: RO\n"),
    ],
    saved: "{monday}{second_mail}\n{first}{no_id}{undated}",
    result: CommandResult { stdout: report },
  )
}

test "rebuilding in two runs gives the same archive as in one, whatever the dates" with scenarios {
  a = "{each(Separator.all).line()}\nMessage-ID: <1>\n\nhel\n\n{monday}Message-ID: <2>\n\ntwo\n\n"
  with_archives(a, "{each(Separator.all).line()}\nMessage-ID: <1>\n\nhello\n\n", () => {
    for command in ["a b -o once", "a -o c", "c b -o twice"] {
      expect run_command(command).exit_code == 0
    }

    expect read_file("twice") == read_file("once")
  })
}

test "a folder's own data isn't mail, and an archive may be empty" with scenarios {
  expect_run(["{monday}{folder_data}", ""], saved: "")

  // Anywhere else, it's a message that someone sent.
  archive = "{monday}To: c\n\nhi\n\n{tuesday}{folder_data}"
  expect_run([archive, ""], saved: archive)
}

test "mail with an X-IMAP field isn't taken for a folder's own data" with scenarios {
  archive = "{monday}Message-ID: <1>\nX-IMAP: yes\nSubject: Lunch\n\nhi\n\n"
  expect_run([archive, ""], saved: archive)
}

// No field that a sender or a mail program adds makes a letter go missing, wherever it's filed.
test "a letter is saved whatever other fields it has" with scenarios {
  name = each(model.archive_fields + ["X-IMAP", "x-imap", "Subject"])
  value = each("1 2", "DON'T DELETE THIS MESSAGE -- FOLDER INTERNAL DATA")
  with_archives("{monday}Message-ID: <1>\n{name}: {value}\n\nhi\n\n", "", () => {
    expect run_command("a -o new").stdout.starts_with("<1>: complete")
    expect take_archive().ends_with("\n\nhi\n\n")
  })
}
