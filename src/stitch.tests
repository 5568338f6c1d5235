fn stitched(copies: [Text]) -> (Text, Bool) {
  result = stitch(copies.map(one => one.bytes))
  (result.bytes.utf8_lossy(), result.is_disputed)
}

test "copies that agree give the longest" {
  expect stitched(["ab", "abcd", "", "abc"]) == ("abcd", false)
  expect stitched([]) == ("", false)
}

test "the result ends at the first disputed byte, whatever the majority says" {
  expect stitched(["abcd", "abcd", "abXd"]) == ("ab", true)
  expect stitched(["abcdef", "abcX", "aY"]) == ("a", true)
  expect stitched(["a", "b"]) == ("", true)
}

// With only two letters, generated copies often share a start.
test "matches a vote on each offset in turn" (letters: List<List<Bool>>) {
  copies: List<Text> = letters.map(one => one.map(is_a => if is_a { "a" } else { "b" }).join(""))
  var expected = ""
  loop {
    votes = Set.of(copies.filter_map(one => one.get(expected.size))).keys()
    if votes.size != 1 {
      expect stitched(copies) == (expected, votes.size > 1)
      return
    }

    expected.push(votes[0])
  }
}
