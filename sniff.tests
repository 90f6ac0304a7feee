import ./tests/helpers { matching }

fn formats() -> Sniffer {
  Sniffer([
    Signature { name: "epub", parent: "zip", any_of: [[Test("epub", at: 8)]] },
    Signature { name: "zip", any_of: [[Test("PK")]] },
    Signature { name: "dos", any_of: [[Test("MZ")]] },
    Signature {
      name: "pe",
      parent: "dos",
      any_of: [[Test("PE", at: 2, via: [Pointer { format: :byte }])]],
    },
    Signature { name: "pdf", priority: -1, any_of: [[Test("%PDF", window: 64)]] },
  ])
}

fn prefix(bytes: [u8]) -> Sample {
  var seen = Sample()
  seen.push(bytes)
  seen
}

test "the most specific type is reported, with evidence from its root down" {
  expect formats().identify("MZ\x05--PE") == Match {
    name: "pe",
    evidence: [
      Evidence { name: "dos", alternative: 0, ranges: [Range { at: 0, size: 2 }] },
      Evidence { name: "pe", alternative: 0, ranges: [Range { at: 5, size: 2 }] },
    ],
    tied_with: [],
    chosen_by: :contents,
  }
}

expect formats().identify("") is none
expect Sniffer([]).sniff(Sample()) == :final(none)

// A subtype's own signature isn't enough.
expect formats().identify("PK------epub")?.name == "epub"
expect formats().identify("XX------epub") is none

// A pointer past the end fails the subtype, and leaves the parent.
expect formats().identify("MZ\xff--PE")?.name == "dos"

test "a match stays provisional while a subtype is open" {
  var seen = prefix("MZ\x70")
  :needs(range, so_far) = formats().sniff(seen) else panic("the verdict came too soon")
  expect range == Range { at: 0x70, size: 2 } and so_far?.name == "dos"

  (bytes, name) = each(("PE", "pe"), ("N", "dos"), ("", "dos"))
  if bytes.is_empty() { seen.end_at(0x70) } else { seen.add(0x70, bytes) }
  expect formats().sniff(seen) is :final(some(best)) and best.name == name
}

test "a type that can't win isn't waited for" {
  expect formats().sniff(prefix("PK------x")) is :final(some(best)) and best.name == "zip"
}

test "a type that could outrank the match is waited for" {
  var seen = Sample()
  seen.add(1, "K%PDF")
  expect formats().sniff(seen) is :needs(Range { at: 0, size: 2 }, some(best))
    and best.name == "pdf"
}

test "a search's match doesn't count until the places before it are ruled out" {
  sniffer = Sniffer([Signature { name: "pdf", any_of: [[Test("%PDF-", window: 1024)]] }])
  var seen = Sample()
  seen.add(100, "%PDF-")
  expect sniffer.sniff(seen) == :needs(Range { at: 0, size: 1024 }, none)
  seen.add(0, ".".repeat(100))
  expect sniffer.sniff(seen) is :final(some(best))
    and best.evidence[0].ranges == [Range { at: 100, size: 5 }]
}

fn winner(signatures: [Signature]) -> Text? { Sniffer(signatures).identify("")?.name }

// Priority decides between siblings, and never puts a parent ahead of its subtype.
expect winner([matching("a", 1), matching("b", 2)]) == "b"
expect winner([matching("a", 9), matching("a1", Int.min_value(), "a")]) == "a1"
expect winner([matching("a", 0), matching("a1", 1, "a"), matching("a2", 2, "a")]) == "a2"

// Families are compared by their roots, and then by how specific they get.
expect winner([matching("a", 1), matching("a1", 9, "a"), matching("b", 2)]) == "b"
expect winner([matching("b", 1), matching("a", 1), matching("a1", 0, "a")]) == "a1"

test "a tie goes to the type that was listed first, and the others are named" {
  best = try Sniffer([matching("c", 0), matching("a", 0), matching("b", 0)]).identify("")
  expect best.name == "c" and best.tied_with == ["a", "b"] and best.chosen_by == :listing_order
}

test "a tie goes to the first listed in a large table too" {
  names = List.filled_by(200, index => "{index * 37 % 200}")
  mixed = names.flat_map(name => [matching(name, 0, "root"), matching("other {name}", -1)])
  best = try Sniffer(mixed + [matching("root", 0)]).identify("")
  expect best.name == names[0] and best.tied_with == names[1..]
}

fn office() -> Sniffer {
  Sniffer([
    Signature { name: "ole", any_of: [[Test("OLE")]], hints: ["*.ole"] },
    Signature { name: "doc", parent: "ole", any_of: [[]], hints: ["*.doc"] },
    Signature { name: "xls", parent: "ole", any_of: [[]], hints: ["*.xls"] },
    Signature { name: "msi", parent: "ole", any_of: [[]], hints: ["*.msi"], priority: -1 },
    Signature { name: "png", any_of: [[Test("PNG")]], hints: ["*.png"] },
  ])
}

test "a hint settles a tie" {
  best = try office().identify("OLE", "budget.xls")
  expect best.name == "xls" and best.tied_with == ["doc"] and best.chosen_by == :file_name
  expect best.evidence.map(step => step.name) == ["ole", "xls"]
}

test "a hint can't choose a type that's ruled out, less specific or of lower priority" {
  best = try office().identify("OLE", each("a.png", "a.ole", "a.msi"))
  expect best.name == "doc" and best.chosen_by == :listing_order
}

expect office().identify("PNG", "a.png")?.chosen_by == :contents
expect office().identify("???", "a.png") is none

test "the longest hint wins a tie, and then the type that was listed first" {
  sniffer = Sniffer([
    Signature { name: "other", any_of: [[]] },
    Signature { name: "gzip", any_of: [[]], hints: ["*.gz"] },
    Signature { name: "tarball", any_of: [[]], hints: ["*.gz", "*.tar.gz"] },
  ])

  expect sniffer.identify("", "a.tar.gz")?.name == "tarball"
  expect sniffer.identify("", "a.gz")?.name == "gzip"
}

test "a wildcard counts toward a hint's length, so it can beat an exact hint" {
  exact = Signature { name: "exact", any_of: [[]], hints: ["makefile"] }
  wild = Signature { name: "wild", any_of: [[]], hints: ["makefile*"] }
  best = try Sniffer(each([exact, wild], [wild, exact])).identify("", "Makefile")
  expect best.name == "wild" and best.tied_with == ["exact"] and best.chosen_by == :file_name
}

test "a tie that's left after the hints is put down to the listing" {
  sniffer = Sniffer([
    Signature { name: "excel", any_of: [[Test("OLE")]], hints: ["*.xls"] },
    Signature { name: "word", any_of: [[Test("OLE")]], hints: ["*.doc"] },
    Signature { name: "wordpad", any_of: [[Test("OLE")]], hints: ["*.doc"] },
  ])

  best = try sniffer.identify("OLE", "letter.doc")
  expect best.name == "word" and best.tied_with == ["excel", "wordpad"]
  expect best.chosen_by == :listing_order
}

fn wanting(name: Str, at: Size, priority: Int = 0, take parent: Text? = none) -> Signature {
  Signature { name, any_of: [[Test("x", at: at)]], priority, parent }
}

fn first_request(signatures: [Signature]) -> Range? {
  if Sniffer(signatures).sniff(Sample()) is :needs(range, _) { range } else { none }
}

test "the lowest missing offset is asked for first, whoever wants it" {
  (a, b, c) = each((2, 5, 9), (5, 2, 9), (9, 5, 2))
  lowest = Range { at: 2, size: 1 }
  expect first_request([wanting("a", a), wanting("b", b, 1), wanting("c", c)]) == lowest
  expect first_request([wanting("a", a), wanting("b", b, 0, "a"), wanting("c", c, 0, "b")])
    == lowest

  tests = [a, b, c].map(at => Test("x", at: at))
  expect first_request([Signature { name: "all", any_of: [tests] }]) == lowest
  expect first_request([Signature { name: "any", any_of: tests.map(one => [one]) }]) == lowest
}

test "the larger of two ranges at one offset is asked for" {
  wide = Signature { name: "wide", any_of: [[Test("xyz", at: 2)]] }
  expect first_request([wanting("a", 2), wide]) == Range { at: 2, size: 3 }
  expect first_request([wide, wanting("a", 2)]) == Range { at: 2, size: 3 }
}

test "a lower offset isn't asked for if only a beaten type wants it" {
  expect first_request([matching("a", 0), wanting("lower", 2, -1), wanting("equal", 5)])?.at == 5
}

// The parent is beaten by the other family, but its subtype may still win.
test "a parent's bytes are asked for on behalf of its subtype" {
  family = [wanting("parent", 2), wanting("child", 5, 1, "parent")]
  expect first_request(family + [matching("a", 0), matching("a1", 0, "a")])?.at == 2
}

// This would run into the time limit if the search slowed down wherever two sectors meet.
test "a boot sector is found in a blank disk that was read backward" {
  blank = List.filled(512, u8(0))
  boot = concat([blank[..510], "\x55\xaa"])
  last = 16 << 20
  var seen = Sample()
  seen.add(last, boot)
  for sector in reverse 0..last / 512 { seen.add(sector * 512, blank) }

  sniffer = Sniffer([Signature { name: "disk", any_of: [[Test(boot, window: 1 << 30)]] }])
  expect sniffer.sniff(seen) is :final(some(best)) and best.evidence[0].ranges[0].at == last
}
