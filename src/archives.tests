import system { FakeDisk }
import ./samples { monday }

with Fs, Disk, FileInfo, FileControl = FakeDisk.new()

// Counts the reads of the archive that come before its first message is handed over.
fn reads_for_first_message(header: Str) -> Int {
  rest = "{monday}To: c\n\n{"x".repeat(1000)}\n\n".repeat(2000)
  io.save("a", "{monday}{header}\nhi\n\n{rest}")
  file = io.open("a")
  before = count_reads()
  var reads = 0
  each_message(file, Archive { path: "a", name: "a" }, file.size(), Corrections {}, (place, _) => {
    if place.number == 1 { reads = count_reads() - before }
  })

  reads
}

fn count_reads() -> Int { Disk.read_at.calls.size + Disk.read_at_yielding.calls.size }

test "a Content-Length that's far too long doesn't bring the rest of the archive into memory" {
  expect 1 <= reads_for_first_message("Content-Length: 4294967295\n") <= 3
}

test "a message is read without the rest of the archive, whatever length it claims" {
  length = each("0", "3", "1000000", "1999999", "+2000000", "9".repeat(30), "-1", "x")
  name = each("Content-Length: ", "content-length:", "Content-Length: 3\nContent-Length:\t")
  expect 1 <= reads_for_first_message("{name}{length}{each("\n", " \r\n")}") <= 3
}
