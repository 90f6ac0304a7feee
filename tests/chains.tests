// Examples of tests that count from the previous test's match.

import sniff { Pointer, Sample, Signature, Sniffer, Test }
import ./helpers { key, needs, places, with_tests }

test "a test counts from where the previous match begins, and tries no other" {
  sniffer = with_tests([key(), Test.from_previous("=", at: 3)])
  expect places(sniffer.identify("..KEY=")) == [(2, 3), (5, 1)]
  expect sniffer.identify("KEY.KEY=") is none
}

test "its offset may be negative, but its bytes can't be before the data" {
  sniffer = with_tests([key(), Test.from_previous("#", at: -1)])
  expect places(sniffer.identify("#KEY")) == [(1, 3), (0, 1)]
  expect sniffer.identify("KEY") is none
}

test "its window is cut at offset 0, and it takes the first match there" {
  sniffer = with_tests([key(), Test.from_previous("#", at: -10, window: 10)])
  expect places(sniffer.identify("-##KEY")) == [(3, 3), (1, 1)]
  expect sniffer.identify("---KEY#") is none
}

test "a table is refused if any alternative begins with such a test" {
  backward = [Test.from_previous("=", at: 3), key()]
  expect with_tests(backward) fails :no_previous_test("only")

  good = Signature { name: "good", any_of: [[key()]] }
  expect Sniffer([
    good,
    Signature { name: "bad", any_of: [[key()], [], backward] },
  ]) fails :no_previous_test("bad")
}

test "such tests can be chained, with masks and pointers" {
  sniffer = with_tests([
    key(),
    Test.from_previous("v", at: 3, mask: [0xdf], via: [Pointer { format: :byte }]),
    Test.from_previous(";", at: 1),
  ])

  expect places(sniffer.identify("-V;KEY\x01")) == [(3, 3), (1, 1), (2, 1)]
  expect sniffer.identify("-V-KEY\x01;") is none
}

test "it asks for nothing until the previous test has passed" {
  sniffer = with_tests([Test("KEY", at: 10), Test.from_previous("#", at: -5)])
  var seen = Sample()
  expect sniffer.sniff(seen) == needs(3, at: 10)
  seen.add(10, "KEY")
  expect sniffer.sniff(seen) == needs(1, at: 5)
}

test "a later test from the start doesn't wait for a chain, and can rule it out" {
  sniffer = with_tests([Test.from_end("a", at: 1), Test.from_previous("b", at: -1), Test("c")])
  var seen = Sample()
  expect sniffer.sniff(seen) == needs(1, at: 0)
  is_right = each(true, false)
  seen.push(if is_right { "c" } else { "x" })
  expect sniffer.sniff(seen) == if is_right { :needs_size(none) } else { :final(none) }
}

test "an offset that's far outside the data doesn't wrap around" {
  at = each(Int.min_value(), Int.max_value(), 1 << 56)
  sniffer = with_tests([key(), Test.from_previous("K", at: at, window: 1 << 56)])
  var seen = Sample()
  seen.push("-KEY")
  expect sniffer.sniff(seen) == :final(none)
}

expect Test.from_previous("", at: 0) fails :no_bytes
