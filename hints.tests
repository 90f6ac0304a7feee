const hints: List<Text> = ["*.gz", "*.TAR.gz", "Makefile", "*.mp?"]

// The longest hint that matches is the one that counts.
expect longest_match(hints, "a.tar.gz") == 8
expect longest_match(hints, "a.gz") == 4

// A hint covers the whole of the last part of a path, in either case.
expect longest_match(hints, "SONG.MP3") == 5
expect longest_match(hints, "src/makefile") == 8
expect longest_match(hints, `C:\src\Makefile`) == 8
expect longest_match(hints, "a.gz/readme") is none
expect longest_match(hints, "a.gz.exe") is none

// A name needn't be UTF-8.
expect longest_match(hints, "caf\xe9.gz") == 4

test "no hint fits a missing name" {
  anything: List<Text> = ["*"]
  expect longest_match(anything, each("", "folder/")) is none
}
