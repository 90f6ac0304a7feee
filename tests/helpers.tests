// Short ways to write the tables, samples and answers that several files' examples use.

import sniff { Match, Range, Sample, Signature, Sniffer, Test, Verdict }

// A type that matches all data.
pub fn matching(name: Str, priority: Int = 0, take parent: Text? = none) -> Signature {
  Signature { name, any_of: [[]], priority, parent }
}

// A search, for other tests to count from.
pub fn key() -> Test { Test("KEY", window: 100) }

// A table of one type, named "only".
pub fn with_tests(take tests: List<Test>) -> Sniffer {
  Sniffer([Signature { name: "only", any_of: [tests] }])
}

// Where each test of the reported type found its bytes, as an offset and a size.
pub fn places(best: Match?) -> List<(Size, Size)>? {
  step = try (try best).evidence.last()
  step.ranges.map(range => (range.at, range.size))
}

// A request for a range, with no match so far.
pub fn needs(size: Size, at: Size) -> Verdict { :needs(Range { at, size }, none) }

// A sample that only knows its size.
pub fn of_size(size: Size) -> Sample {
  var seen = Sample()
  seen.set_size(size)
  seen
}
