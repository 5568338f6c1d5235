import system { FakeDisk }
import ./archives { Archive }
import ./listing { list_messages }
import ./samples { monday }

with Fs, Disk, FileInfo, FileControl = FakeDisk.new()

const stored = "{monday}Message-ID: <1>\n\nSee you at noon.\n\n"

test "an archive that changes after it's listed is refused" {
  io.save("a", stored)
  [entry] = list_messages([Archive { path: "a", name: "a" }]) else panic("it has one message")
  expect read_copies(entry).map(one => one.bytes.utf8_lossy())
    == ["Message-ID: <1>\n\nSee you at noon.\n"]

  io.save(
    "a",
    each(
      stored.trim_suffix("\n"),
      stored.replace("<1>", "<2>"),
      stored.replace("See you", "From - "),
      "Hi\n{stored}",
    ),
  )
  expect read_copies(entry) fails io.Error { reason: :changed, .. }
}
