// Examples of tests that pass if some bytes aren't there.

import sniff { Pointer, Range, Sample, Signature, Sniffer, Test }
import ./helpers { key, needs, of_size, places, with_tests }

fn text() -> Sniffer { with_tests([Test("\0", window: 8).absent()]) }

test "a test for absence passes if its bytes are nowhere in its window" {
  expect places(text().identify(each("hello", "abcdefgh\0", ""))) == [(0, 0)]
  expect text().identify(each("hel\0o", "abcdefg\0")) is none
}

test "it's undecided until the window is full, the data ends or the bytes turn up" {
  var seen = Sample()
  expect text().sniff(seen) == needs(8, at: 0)
  seen.push("hell")
  expect text().sniff(seen) == needs(4, at: 4)

  var full = copy seen, ended = copy seen
  full.push("o wo")
  ended.finish()
  expect text().sniff(each(full, ended)) is :final(best) and places(best) == [(0, 0)]
  seen.push("\0")
  expect text().sniff(seen) == :final(none)
}

test "it may have a mask" {
  ascii = with_tests([Test("\x80", mask: "\x80", window: 8).absent()])
  expect ascii.identify("cafe") is not none
  expect ascii.identify("caf\xc3\xa9") is none
}

test "it may count from the end, and then waits for the size" {
  no_trailer = Test.from_end("%%EOF", at: 16, window: 16).absent()
  sniffer = Sniffer([
    Signature { name: "pdf", any_of: [[Test("%PDF-")]] },
    Signature { name: "cut", parent: "pdf", any_of: [[no_trailer]] },
  ])

  (data, at) = each(("%PDF-1.4 some body text", 7), ("%PDF-1.4", 0))
  cut = sniffer.identify(data)
  expect cut?.name == "cut" and places(cut) == [(at, 0)]
  pdf = sniffer.identify("%PDF-1.4 some body text%%EOF\n")
  expect pdf?.name == "pdf"

  var seen = Sample()
  seen.push("%PDF-")
  expect sniffer.sniff(seen) == :needs_size(pdf)
  seen.set_size(23)
  expect sniffer.sniff(seen) == :needs(Range { at: 7, size: 16 }, pdf)
}

test "it may count from a match, and the next test may count from it" {
  no_equals = Test.from_previous("=", at: 3).absent()
  sniffer = with_tests([key(), no_equals, Test.from_previous(";", at: 1)])
  expect places(sniffer.identify("..KEY:;")) == [(2, 3), (5, 0), (6, 1)]
  expect sniffer.identify(each("..KEY=;", ".....:;")) is none
}

test "the next test counts from its window's start after the cut at offset 0" {
  no_x = Test.from_end("x", at: 9, window: 9).absent()
  sniffer = with_tests([no_x, Test.from_previous("b", at: 1)])
  expect places(sniffer.identify("abc")) == [(0, 0), (1, 1)]
}

fn programs() -> Sniffer {
  no_header = Test("PE", at: 2, via: [Pointer { format: :byte }]).absent()
  Sniffer([
    Signature { name: "dos", any_of: [[Test("MZ")]] },
    Signature { name: "old", parent: "dos", any_of: [[no_header]] },
  ])
}

test "it may follow a pointer" {
  best = programs().identify(each("MZ\x04.NE", "MZ\x04.P"))
  expect best?.name == "old" and places(best) == [(4, 0)]
  expect programs().identify("MZ\x04.PE")?.name == "dos"
}

test "it fails if a number, or where that leads, is outside the data" {
  expect programs().identify(each("MZ", "MZ\x40.NE", "MZ\x04."))?.name == "dos"

  back = Pointer { format: :byte, add: -1 }
  sniffer = with_tests([Test.from_end("x", at: 2, window: 9, via: [back]).absent()])
  expect places(sniffer.identify("\x01-")) == [(0, 0)]
  expect sniffer.identify(each("\x01", "\0-")) is none
}

test "its window may begin where the data ends, but not beyond" {
  no_equals = each(Test("=", at: 4), Test.from_previous("=", at: 4)).absent()
  sniffer = with_tests([key(), no_equals])
  expect places(sniffer.identify("KEY.")) == [(0, 3), (4, 0)]
  expect sniffer.identify("KEY") is none
}

test "it passes if the cut at offset 0 leaves nothing of its window" {
  no_hash = Test.from_previous("#", at: each(-1, Int.min_value())).absent()
  expect places(with_tests([key(), no_hash]).identify("KEY#")) == [(0, 3), (0, 0)]
}

test "a bound that leaves no room for the bytes doesn't show that the data reaches them" {
  sniffer = with_tests([Test("xy", at: 4).absent()])
  var seen = Sample()
  seen.end_at(each(4, 5))
  expect sniffer.sniff(seen) == needs(1, at: 3)

  var short = copy seen
  short.end_at(3)
  expect sniffer.sniff(short) == :final(none)
  seen.add(3, "-")
  expect sniffer.sniff(each(seen, of_size(4))) is :final(best) and places(best) == [(4, 0)]
}

test "nor does it show that a pointer leads to a byte" {
  var seen = Sample()
  seen.push("MZ\x04.")
  seen.end_at(5)
  dos = programs().identify("MZ")
  expect programs().sniff(seen) == :needs(Range { at: 4, size: 1 }, dos)
  seen.finish()
  expect programs().sniff(seen) == :final(dos)
}

fn no_x_at_9() -> Sniffer { with_tests([Test("x", at: 9).absent()]) }

test "it asks for the byte before its window too, so that it never has to go back" {
  var seen = Sample(), short = Sample()
  expect no_x_at_9().sniff(seen) == needs(2, at: 8)
  seen.add(8, "9")
  expect no_x_at_9().sniff(seen) == needs(1, at: 9)
  seen.end_at(9)
  expect no_x_at_9().sniff(seen) is :final(best) and places(best) == [(9, 0)]
  short.end_at(8)
  expect no_x_at_9().sniff(short) == :final(none)
}

test "it leaves that byte out once a size or a later byte shows that it's there" {
  var bounded = Sample(), later = Sample()
  bounded.end_at(20)
  later.add(15, "-")
  expect no_x_at_9().sniff(bounded) == needs(2, at: 8)
  expect no_x_at_9().sniff(each(of_size(20), later)) == needs(1, at: 9)
}

test "it asks for that byte when it counts from a match, too" {
  sniffer = with_tests([Test("KEY"), Test.from_previous("=", at: 5).absent()])
  var seen = Sample()
  seen.add(0, "KEY")
  expect sniffer.sniff(seen) == needs(2, at: 4)

  var short = copy seen
  short.end_at(4)
  expect sniffer.sniff(short) == :final(none)
  seen.add(4, ".:")
  expect sniffer.sniff(seen) is :final(best) and places(best) == [(0, 3), (5, 0)]
}

test "it doesn't ask for the byte before a pointer's target" {
  sniffer = with_tests([Test("PE", at: 2, via: [Pointer { format: :byte }]).absent()])
  var seen = Sample()
  seen.add(0, "MZ\x40")
  expect sniffer.sniff(seen) == needs(2, at: 64)
}

test "that byte comes on top of a wide window's first 64 KB, and only once" {
  sniffer = with_tests([Test("\0", at: 10, window: 200_000).absent()])
  var seen = Sample()
  expect sniffer.sniff(seen) == needs(65_537, at: 9)
  seen.add(9, "t".repeat(65_537))
  expect sniffer.sniff(seen) == needs(65_536, at: 65_546)
}

test "one empty read settles a file that ends before its offset" {
  sniffer = with_tests([Test("GIF89a"), Test("ustar", at: 257).absent()])
  var seen = Sample()
  expect sniffer.sniff(seen) == needs(6, at: 0)
  seen.add(0, "GIF89a")
  expect sniffer.sniff(seen) == needs(6, at: 256)
  seen.end_at(256)
  expect sniffer.sniff(seen) == :final(none)
}

expect with_tests([Test("x").absent().absent()]).identify("x") is none
expect with_tests([Test.from_previous("x", at: 0).absent()]) fails :no_previous_test("only")
