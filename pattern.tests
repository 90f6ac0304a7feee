import ./sample { Sample }

// Makes a sample in which each "?" is a byte that hasn't been seen. The data may go on.
fn with_gaps(seen: Str) -> Sample {
  var sample = Sample()
  for at, byte in reverse seen.bytes {
    if byte != '?' { sample.add(at, [byte]) }
  }

  sample
}

fn search_partial(pattern: Str, seen: Str, from: Size, to: Size) -> Outcome {
  Pattern(pattern, []).search(:partial(with_gaps(seen)), from, to)
}

test "the first match that lies wholly in the window is found" {
  pattern = Pattern("ab", each("", "\x7f\x7f"))
  view = View.whole("ab-ab-ab")
  expect pattern.search(view, 0, 8) == :passed(0)
  expect pattern.search(view, 1, 8) == :passed(3)
  expect pattern.search(view, 1, 5) == :passed(3)
  expect pattern.search(view, 1, 4) == :failed
  expect pattern.search(view, 9, 8) == :failed
}

test "a mask hides bits of both the data and the pattern" {
  pattern = Pattern("<h?l", [0xff, 0xdf, 0, 0xdf])
  expect pattern.search(:whole("<H-L"), 0, 4) == :passed(0)
  expect pattern.search(:whole("<h\0l"), 0, 4) == :passed(0)
  expect pattern.search(:whole("<i?l"), 0, 4) == :failed
}

// One wrong byte is enough, wherever it is.
expect search_partial("GIF8", "X", 0, 4) == :failed
expect search_partial("GIF8", "??X", 0, 4) == :failed

// A request begins at the first byte that's missing.
expect search_partial("GIF8", "GI", 0, 4) == :needs(:bytes(Range { at: 2, size: 2 }))
expect search_partial("ab", "xxxa", 0, 10) == :needs(:bytes(Range { at: 4, size: 6 }))

// A match may span pieces, and a gap before it only matters if an earlier match could use it.
expect search_partial("abc", "xabc", 0, 10) == :passed(1)
expect search_partial("abc", "x?xabc", 0, 10) == :passed(3)
expect search_partial("abc", "x?bcabc", 0, 10) == :needs(:bytes(Range { at: 1, size: 9 }))

test "requests for a huge window double in size" {
  var sample = Sample(), sizes = List<Int>()
  for _ in 0..4 {
    :needs(:bytes(range)) =
      Pattern("x", []).search(:partial(sample), 0, 1 << 40) else panic("no request")
    sample.add(range.at, List.filled(range.size, u8(0)))
    sizes.push(range.size / 1024)
  }

  expect sizes == [64, 64, 128, 256]
}

test "going backward, the last match that lies wholly in the window is found" {
  pattern = Pattern("ab", each("", "\x7f\x7f"))
  view = View.whole("ab-ab-ab")
  expect pattern.search_backward(view, 0, 8) == :passed(6)
  expect pattern.search_backward(view, 0, 7) == :passed(3)
  expect pattern.search_backward(view, 3, 7) == :passed(3)
  expect pattern.search_backward(view, 4, 7) == :failed
  expect pattern.search_backward(view, 9, 8) == :failed
}

fn search_back(pattern: Str, seen: Str, from: Size = 0) -> Outcome {
  Pattern(pattern, []).search_backward(:partial(with_gaps(seen)), from, seen.size)
}

// A gap after a match only matters if a later match could use it.
expect search_back("abc", "abcx?x") == :passed(0)
expect search_back("abc", "abca?c") == :needs(:bytes(Range { at: 4, size: 1 }))
expect search_back("abc", "?x?x") == :failed

// A request ends at the last byte that matters, and begins at the window's first missing one.
expect search_back("abc", "??x???c") == :needs(:bytes(Range { at: 0, size: 6 }))
expect search_back("abc", "xx?x???c") == :needs(:bytes(Range { at: 2, size: 5 }))
expect search_back("abc", "????x?") == :needs(:bytes(Range { at: 0, size: 4 }))
expect search_back("abc", "??????", 2) == :needs(:bytes(Range { at: 2, size: 4 }))

test "going backward, requests for a huge window double in size too" {
  var sample = Sample(), sizes = List<Int>(), end: Size = 1 << 40
  for _ in 0..4 {
    outcome = Pattern("x", []).search_backward(:partial(sample), 0, 1 << 40)
    :needs(:bytes(range)) = outcome else panic("no request")
    expect range.at + range.size == end
    sample.add(range.at, List.filled(range.size, u8(0)))
    sizes.push(range.size / 1024)
    end = range.at
  }

  expect sizes == [64, 64, 128, 256]
}

// This would run into the time limit if each place were compared from its unseen end.
test "a long pattern soon gets past the edge of a gap, going either way" {
  size = 200_000
  pattern = Pattern("x".repeat(size), List.filled(each(0, size), u8(0xdf)))
  var front = Sample(), back = Sample()
  front.add(0, "-".repeat(size))
  back.add(size, "-".repeat(size))
  expect pattern.search(:partial(front), 0, 2 * size) == :needs(:bytes(Range { at: size, size }))
  expect pattern.search_backward(:partial(back), 0, 2 * size)
    == :needs(:bytes(Range { at: 0, size }))
}
