fn fit(path: [u8]) -> Size? {
  lists: List<List<Text>> = [["*.gz"], ["*.tgz", "*.TAR.gz"], ["Makefile", "*.gz"], ["*.mp?"]]
  best_fit(lists.map(hints => hints[..]), path)
}

// The longest hint wins, and then the first.
expect fit("a.tar.gz") == 1
expect fit("a.gz") == 0

// A hint covers the whole of the last part of a path, in either case.
expect fit("SONG.MP3") == 3
expect fit("src/makefile") == 2
expect fit(`C:\src\Makefile`) == 2
expect fit("a.gz/readme") is none
expect fit("a.gz.exe") is none

// A name needn't be UTF-8.
expect fit("caf\xe9.tgz") == 1

test "no hint fits a missing name" {
  hints: List<Text> = ["*"]
  expect best_fit([hints[..]], each("", "folder/")) is none
}
