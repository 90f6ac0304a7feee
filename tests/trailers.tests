// Examples of tests that count from the end of the data.

import sniff { Pointer, Sample, Signature, Sniffer, Test }
import ./helpers { needs, of_size, places, with_tests }

fn tag() -> Signature {
  Signature { name: "tag", any_of: [[Test.from_end("TAG", at: 128)]] }
}

test "an offset from the end is a distance back from the size" {
  sniffer = Sniffer([tag()])
  trailer = "TAG".pad_end(128)
  expect places(sniffer.identify(trailer.pad_start(300))) == [(172, 3)]
  expect places(sniffer.identify(trailer)) == [(0, 3)]
  expect sniffer.identify(trailer[..127]) is none
}

test "the size is needed until it's stated, and a bound won't do" {
  sniffer = Sniffer([tag()])
  var seen = Sample()
  expect sniffer.sniff(seen) == :needs_size(none)
  seen.end_at(1000)
  expect sniffer.sniff(seen) == :needs_size(none)
  seen.set_size(300)
  expect sniffer.sniff(seen) == needs(3, at: 172)
}

test "a bound will do once the byte before it has been seen, or it's 0" {
  sniffer = Sniffer([tag()])
  var seen = Sample()
  seen.end_at(300)
  expect sniffer.sniff(seen) == :needs_size(none)
  seen.add(299, "x")
  expect sniffer.sniff(seen) == needs(3, at: 172)

  var short = Sample()
  short.end_at(1)
  expect sniffer.sniff(short) == :needs_size(none)
  short.end_at(0)
  expect sniffer.sniff(short) == :final(none)
}

test "the size is asked for after the bytes, and only by a type that could still win or tie" {
  priority = each(0, 1)
  sniffer = Sniffer([tag(), Signature { name: "gif", any_of: [[Test("GIF8")]], priority }])
  var seen = Sample()
  expect sniffer.sniff(seen) == needs(4, at: 0)
  seen.push("GIF8")
  gif = sniffer.identify("GIF8")
  expect gif?.name == "gif"
  expect sniffer.sniff(seen) == if priority == 1 { :final(gif) } else { :needs_size(gif) }
}

test "a search from the end takes its last match, once no later place could match" {
  sniffer = with_tests([Test.from_end("END", at: 100, window: 100)])
  best = sniffer.identify("..END..END..")
  expect places(best) == [(7, 3)]

  var front = of_size(12), back = of_size(12)
  front.add(0, "..END..")
  expect sniffer.sniff(front) == needs(5, at: 7)
  back.add(7, "END..")
  expect sniffer.sniff(back) == :final(best)
}

test "a search from the end asks for the last 64 KB of its window first" {
  sniffer = with_tests([Test.from_end("END", at: 200_000, window: 200_000)])
  expect sniffer.sniff(of_size(1_000_000)) == needs(65_536, at: 934_464)
}

test "a request from the back spans the bytes that have been given" {
  sniffer = with_tests([Test.from_end("END", at: 100, window: 100)])
  var seen = of_size(12)
  seen.add(0, "..")
  seen.add(5, "..")
  expect sniffer.sniff(seen) == needs(10, at: 2)
}

test "a search from the end of a half-finished download takes a few requests" {
  file = List.filled(1 << 20, u8('t'))
  sniffer = with_tests([Test.from_end("END!", at: file.size, window: file.size)])
  var seen = of_size(file.size)
  for at in 0..file.size by 8192 { seen.add(at, file[at..at + 4096]) }

  for (size, at) in [
    (61_440, 987_136),
    (61_440, 921_600),
    (126_976, 790_528),
    (258_048, 528_384),
    (520_192, 4096),
  ] {
    expect sniffer.sniff(seen) == needs(size, at: at)
    seen.add(at, file[at..at + size])
  }

  expect sniffer.sniff(seen) == :final(none)
}

test "a window that's cut at offset 0 still ends where it would have" {
  sniffer = with_tests([Test.from_end("x", at: 10, window: 7)])
  expect places(sniffer.identify("xxxxx")) == [(1, 1)]
  expect sniffer.identify("xxx") is none
}

test "a pointer from the end leads on from the start, to the first match" {
  sniffer = with_tests([Test.from_end("x", at: 2, window: 9, via: [Pointer { format: :byte }])])
  expect places(sniffer.identify("x-xx\x01-")) == [(2, 1)]
  expect sniffer.sniff(of_size(6)) == needs(1, at: 4)
}

test "a number before the data fails its test, and so does a pointer that leads there" {
  pointer = Pointer { format: :byte, add: -1 }
  sniffer = with_tests([Test.from_end("x", at: 3, window: 9, via: [pointer])])
  expect sniffer.identify("\x01x-") is not none
  expect sniffer.identify("\x01x") is none
  expect sniffer.identify("\0x-") is none
}

test "the largest distance and size work" {
  most = 1 << 56
  sniffer = with_tests([Test.from_end("x", at: most, window: most)])
  expect places(sniffer.identify("xx-")) == [(1, 1)]
  expect sniffer.sniff(of_size(most)) == needs(65_536, at: most - 65_536)
}

expect Test.from_end("ab", at: 2, window: 1) fails :window_too_small
