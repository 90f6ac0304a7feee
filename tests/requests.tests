// Checks which range is asked for, against a slow model that lists every range that's worth
// reading.

import random
import sniff { Pointer, Range, Sample, Test }
import ./helpers { of_size, with_tests }
import ./model { best_of }
import ./worlds { PlainTest, PlainType, build, in_many_worlds, reveal_some }

// What a test, a signature or a type comes to so far. It's ruled out if it has none of these.
data Standing {
  has_passed: Bool = false,
  wanted: List<Range> = [],
  wants_size: Bool = false,

  // Where a test has passed.
  at: Int? = none,
}

fn Standing.is_ruled_out(self) -> Bool { self == Standing {} }

fn numbers(from: Int, count: Size) -> List<Int> { List.filled_by(count, index => from + index) }

fn first_unseen(seen: Sample, from: Int, count: Size) -> Int? {
  numbers(from, count).first_where(at => seen.get(at) is none)
}

fn target(pointer: Pointer, at: Int, seen: Sample) -> i128 {
  var bytes = numbers(at, pointer.format.size).filter_map(offset => seen.get(offset))
  if pointer.format.name.starts_with("le") { bytes.reverse() }
  var number: i128 = 0
  for byte in bytes { number = number * 256 + byte }
  number * pointer.scale + pointer.add + if pointer.is_relative { at } else { 0 }
}

fn test_standing(plain: PlainTest, previous: Int?, seen: Sample) -> Standing {
  var from: Int = match plain.origin {
    :start => plain.at
    :end => (seen.size() else return Standing { wants_size: true }) - plain.at
    :previous => (previous else panic("the previous test hasn't passed")) + plain.at
  }

  for pointer in plain.via {
    if from < 0 or from + pointer.format.size > seen.end { return Standing {} }
    if first_unseen(seen, from, pointer.format.size) is some(at) {
      return Standing { wanted: [Range { at, size: from + pointer.format.size - at }] }
    }

    offset = target(pointer, from, seen)
    if not 0 <= offset < seen.end { return Standing {} }
    from = Int(offset)
  }

  search = search_standing(plain, from, seen)
  if not plain.is_for_absence { return search }
  if search.wanted.first() is some(range) {
    if not plain.via.is_empty() or from <= (seen.size() else seen.extent()) { return search }
    return Standing { wanted: [Range { at: range.at - 1, size: range.size + 1 }] }
  }

  if search.has_passed { return Standing {} }

  // The offset is outside the data unless there's a byte here.
  last = if plain.via.is_empty() { from - 1 } else { from }
  if last >= seen.end { return Standing {} }
  if last < seen.extent() or seen.size() is not none {
    Standing { has_passed: true, at: max(from, 0) }
  } else {
    Standing { wanted: [Range { at: last, size: 1 }] }
  }
}

fn search_standing(plain: PlainTest, from: Int, seen: Sample) -> Standing {
  to = min(from + plain.window, seen.end)
  is_backward = plain.origin == :end and plain.via.is_empty()
  var starts = numbers(from, plain.window).filter(start => 0 <= start <= to - plain.bytes.size)
  if is_backward { starts.reverse() }
  for start in starts {
    is_possible = numbers(0, plain.bytes.size).all(index => {
      byte = seen.get(start + index) else plain.bytes[index]
      ((byte ^ plain.bytes[index]) & plain.mask[index]) == 0
    })

    if not is_possible { continue }
    at = first_unseen(seen, start, plain.bytes.size)
      else return Standing { has_passed: true, at: start }

    range = if is_backward {
      all_gaps(seen, max(from, 0), start + plain.bytes.size)
    } else {
      Range { at, size: to - at }
    }

    return Standing { wanted: [range] }
  }

  Standing {}
}

// From the first missing byte between two offsets to the last.
fn all_gaps(seen: Sample, from: Int, to: Int) -> Range {
  var at = from, end = to
  while seen.get(at) is not none { at += 1 }
  while seen.get(end - 1) is not none { end -= 1 }
  Range { at, size: end - at }
}

fn all_of(parts: [Standing]) -> Standing {
  if parts.any(part => part.is_ruled_out()) { return Standing {} }
  Standing {
    has_passed: parts.all(part => part.has_passed),
    wanted: parts.flat_map(part => part.wanted),
    wants_size: parts.any(part => part.wants_size),
  }
}

// A test that counts from one that hasn't passed is left out, so it can't ask for anything.
fn alternative_standing(tests: [PlainTest], seen: Sample) -> Standing {
  var parts = List<Standing>(), previous: Int? = none
  for plain in tests {
    if plain.origin == :previous and previous is none { continue }
    standing = test_standing(plain, previous, seen)
    previous = standing.at
    parts.push(standing)
  }

  all_of(parts)
}

fn signature_standing(plain: PlainType, seen: Sample) -> Standing {
  alternatives = plain.any_of.map(tests => alternative_standing(tests, seen))
  passed = alternatives.find_where(alternative => alternative.has_passed)
  before = alternatives[..passed else alternatives.size]
  Standing {
    has_passed: passed is not none,
    wanted: before.flat_map(open => open.wanted),
    wants_size: before.any(open => open.wants_size),
  }
}

// A type and its ancestors.
fn family(types: [PlainType], index: Size) -> List<Int> {
  var members: List<Int> = [index]
  while types[members[0]].parent is some(parent) { members.insert(0, parent) }
  members
}

// What a whole table comes to so far.
data Outlook {
  // The best of the types that have matched.
  best: List<Int>,

  // All that's wanted by each type that would be among the best if it matched too.
  wanted: List<Range>,
  wants_size: Bool,
}

fn model(types: [PlainType], seen: Sample) -> Outlook {
  indexes = numbers(0, types.size)
  own = types.map(plain => signature_standing(plain, seen))
  standings = indexes.map(index => all_of(family(types, index).map(member => own[member])))
  matches = indexes.filter(index => standings[index].has_passed)
  hopeful = indexes.filter(index => best_of(types, matches + family(types, index)).has(index))
  Outlook {
    best: best_of(types, matches),
    wanted: hopeful.flat_map(index => standings[index].wanted),
    wants_size: hopeful.any(index => standings[index].wants_size),
  }
}

test "the lowest range that could matter is asked for, and the largest one there" (seed: u32) {
  in_many_worlds(seed, (types, file, _, edit rng) => {
    sniffer = build(types)
    var seen = Sample()
    for _ in 0..8 {
      Outlook { best, wanted, wants_size } = model(types, seen)
      so_far = match sniffer.sniff(seen) {
        :final(found) => {
          expect wanted.is_empty() and not wants_size
          found
        }
        :needs_size(found) => {
          expect wanted.is_empty() and wants_size
          found
        }
        :needs(request, found) => {
          expect wanted.min_by(range => (range.at, -range.size)) == request
          found
        }
      }

      expect so_far?.name == best.first().map(index => "{index}")
      reveal_some(edit seen, file, edit rng)
    }
  })
}

// This is what the order is for: a caller that can't seek back can skip what isn't asked for.
test "from the start and without pointers, reading only ever moves forward" (seed: u32) {
  knows_end = each(true, false)
  in_many_worlds(seed, (types, file, _, edit rng) => {
    var direct = copy types
    for edit plain in direct {
      for edit tests in plain.any_of {
        for edit one in tests {
          one = PlainTest { ..one, origin: :start, at: one.at.abs(), via: [] }
        }
      }
    }

    sniffer = build(direct)
    var seen = Sample()

    // Most callers only learn of the end from an empty read.
    if knows_end { seen.end_at(file.size) }
    var position = 0
    while sniffer.sniff(seen) is :needs(range, _) {
      expect range.at >= position
      chunk = file[min(range.at, file.size)..].first_items(rng.between(1, range.size))
      if chunk.is_empty() { seen.end_at(range.at) } else { seen.add(range.at, chunk) }
      position = range.at + chunk.size
    }
  })
}

test "a search makes one request for 64 KB and one for each doubling, whatever the gaps" (
  seed: u32,
) {
  var rng = random.new(seed)
  doublings = rng.below(4)
  file = List.filled(rng.between(50_000, 65_536) << doublings, u8('t'))
  var seen = of_size(file.size), at = 0
  longest = rng.between(100, 100_000)
  while at < file.size {
    run = file[at..].first_items(
      if rng.chance(0.3) { rng.between(1, 4) } else { rng.below(longest) }
    )
    if rng.chance(0.5) { seen.add(at, run) }
    at += run.size
  }

  bytes = each("END!", "t!t")
  forward = Test(bytes, window: file.size)
  backward = Test.from_end(bytes, at: file.size, window: file.size)
  sniffer = with_tests([each(forward, backward)])
  var count = 0
  while sniffer.sniff(seen) is :needs(range, _) {
    count += 1
    expect count <= 1 + doublings
    seen.add(range.at, file[range.at..range.at + range.size])
  }

  expect sniffer.sniff(seen) == :final(none)
}
