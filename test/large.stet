// Runs the package on large data and large tables, and prints how long each case takes.

import random
import sniff { Sample, Signature, Sniffer, Test }

const data_size = 64 << 20

data WrongAnswer { case: Text }

fn timed<E>(case: Str, is_right: fn() -> Bool fails E) fails E | WrongAnswer {
  start = Clock.monotonic()
  if not is_right() { fail WrongAnswer { case } }
  Console.print("{case}: {Clock.monotonic() - start}")
}

// Gives all that the data has of each range that's asked for, and returns how many there were.
fn read_as_asked(sniffer: Sniffer, edit seen: Sample, data: [u8]) -> Int {
  var requests = 0
  while sniffer.sniff(seen) is :needs(range, _) {
    if range.at + range.size > seen.end { panic("a request goes past the known end") }
    chunk = data[range.at..].first_items(range.size)
    if chunk.is_empty() { seen.end_at(range.at) } else { seen.add(range.at, chunk) }
    requests += 1
  }

  requests
}

fn searcher(mask: [u8]) -> Sniffer {
  Sniffer([Signature { name: "end", any_of: [[Test("END!", mask: mask, window: 1 << 50)]] }])
}

fn is_found_last(sniffer: Sniffer, seen: Sample) -> Bool {
  sniffer.sniff(seen) is :final(some(best)) and best.evidence[0].ranges[0].at == data_size - 4
}

fn large_data() {
  data = concat([List.filled(data_size - 4, u8('e')), "END!"])
  timed("a search of 64 MB", () => searcher("").identify(data) is not none)
  timed("a masked search of 64 MB", () => searcher("\xdf\xdf\xdf\xff").identify(data) is not none)

  // A search that began again at each offset would take hours over this.
  timed("a search of 64 MB for 1 MB that nearly matches everywhere", () => {
    long = Test(data.last_items(1 << 20), window: data_size)
    Sniffer([Signature { name: "long", any_of: [[long]] }]).identify(data) is not none
  })

  timed("64 MB, read as it's asked for", () => {
    sniffer = searcher("")
    var seen = Sample()
    _ = read_as_asked(sniffer, edit seen, data)
    is_found_last(sniffer, seen)
  })

  timed("64 MB, in shuffled blocks of 4 KB", () => {
    var blocks = List.filled_by(data_size / 4096, index => index * 4096), rng = random.new(1)
    rng.shuffle(edit blocks)
    var seen = Sample()
    for at in blocks { seen.add(at, data[at..at + 4096]) }
    is_found_last(searcher(""), seen)
  })

  timed("64 MB, given twice", () => {
    var seen = Sample()
    for _ in 0..2 { seen.add(0, data) }
    is_found_last(searcher(""), seen)
  })
}

fn back_searcher(bytes: [u8], mask: [u8] = []) -> Sniffer {
  search = Test.from_end(bytes, at: 1 << 50, mask: mask, window: 1 << 50)
  Sniffer([Signature { name: "start", any_of: [[search]] }])
}

fn is_found_first(sniffer: Sniffer, seen: Sample) -> Bool {
  sniffer.sniff(seen) is :final(some(best)) and best.evidence[0].ranges[0].at == 0
}

fn large_data_from_the_end() {
  data = concat(["TOP!", List.filled(data_size - 4, u8('t'))])
  timed("a backward search of 64 MB", () => back_searcher("TOP!").identify(data) is not none)
  timed("a masked backward search of 64 MB", () => {
    back_searcher("TOP!", "\xdf\xdf\xdf\xff").identify(data) is not none
  })

  timed("a backward search of 64 MB for 1 MB that nearly matches everywhere", () => {
    half = data.last_items(1 << 19)
    back_searcher(data[..1 << 20]).identify(data) is not none
      and back_searcher(concat([half, "x", half])).identify(data) is none
  })

  timed("64 MB, read backward as it's asked for", () => {
    sniffer = back_searcher("TOP!")
    var seen = Sample()
    seen.set_size(data_size)
    _ = read_as_asked(sniffer, edit seen, data)
    is_found_first(sniffer, seen)
  })

  timed("64 MB of unknown size, read on to the end", () => {
    sniffer = back_searcher("TOP!")
    var seen = Sample()
    while sniffer.sniff(seen) is :needs_size(_) {
      chunk = data[seen.extent()..].first_items(4096)
      if chunk.is_empty() { seen.finish() } else { seen.push(chunk) }
    }

    is_found_first(sniffer, seen)
  })

  timed("a chain of a million tests", () => {
    chain = [Test.from_end("t", at: 1)] + List.filled(999_999, Test.from_previous("t", at: -1))
    best = Sniffer([Signature { name: "chain", any_of: [chain] }]).identify(data)
    best is some(found) and found.evidence[0].ranges.last()?.at == data_size - 1_000_000
  })
}

// Searches all of the data, of which every other block is held, and gives all of each range.
fn finishes_download(data: [u8], block: Size, sniffer: Sniffer) -> Bool {
  var seen = Sample()
  seen.set_size(data.size)
  for index in 0..data.size / block by 2 { seen.add(index * block, data[index * block..][..block]) }
  read_as_asked(sniffer, edit seen, data) == 11 and sniffer.sniff(seen) == :final(none)
}

fn half_finished_downloads() {
  data = List.filled(data_size, u8('t'))
  for (kind, mask) in [("plain", List<u8>()), ("masked", concat(["\xdf\xdf\xdf\xff"]))] {
    timed("a {kind} search of 64 MB with gaps", () => finishes_download(data, 4096, searcher(mask)))
    timed("a {kind} backward search of 64 MB with gaps", () => {
      finishes_download(data, 4096, back_searcher("END!", mask))
    })
  }
}

fn large_absence() {
  data = List.filled(data_size, u8('t'))
  forward = Test("\0", window: 1 << 56).absent()
  backward = Test.from_end("\0", at: 1 << 56, window: 1 << 56).absent()
  sniffer = Sniffer([Signature { name: "text", any_of: [[forward, backward]] }])
  timed("no zero in 64 MB, in both directions", () => sniffer.identify(data) is not none)
  timed("a zero after 64 MB", () => sniffer.identify(concat([data, "\0"])) is none)

  timed("no zero in 64 MB, read as it's asked for", () => {
    var seen = Sample()
    _ = read_as_asked(sniffer, edit seen, data)
    is_found_first(sniffer, seen)
  })
}

fn large_tables() {
  wide = Sniffer(List.filled_by(10_000, n => Signature { name: "{n}", any_of: [[Test("{n};")]] }))
  timed("1,000 files against 10,000 signatures", () => {
    List.filled_by(1000, n => "{n * 10}").all(name => wide.identify("{name};")?.name == name)
  })

  timed("a line of 2,000 subtypes", () => {
    deep = Sniffer(List.filled_by(2000, n => Signature {
      name: "{n}",
      any_of: [[Test("x")]],
      parent: if n == 1999 { none } else { "{n + 1}" },
    }))

    deep.identify("x") is some(best) and best.name == "0" and best.evidence.size == 2000
  })
}

fn main() {
  large_data()
  large_data_from_the_end()
  half_finished_downloads()
  large_absence()
  large_tables()
}
