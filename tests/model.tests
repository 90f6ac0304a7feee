// Compares the package with a slow model that only knows complete files, and calls none of its
// code.

import random { Rng }
import sniff { Basis, Evidence, Match, Pointer, Range, Sample, Sniffer, Verdict }
import ./worlds {
  Origin, PlainTest, PlainType, build, in_many_worlds, random_bytes, reveal_some, signatures_of,
}

fn target(pointer: Pointer, at: Int, file: [u8]) -> Int? {
  number: i128 = match pointer.format {
    :byte => try file.get(at)
    :be16 => try file.be16(at)
    :le16 => try file.le16(at)
    :be32 => try file.be32(at)
    :le32 => try file.le32(at)
    :be64 => try file.be64(at)
    :le64 => try file.le64(at)
  }

  offset = number * pointer.scale + pointer.add + if pointer.is_relative { at } else { 0 }
  if 0 <= offset < file.size { Int(offset) } else { none }
}

fn find_match(plain: PlainTest, previous: Range?, file: [u8]) -> Range? {
  var from: Int = match plain.origin {
    :start => plain.at
    :end => file.size - plain.at
    :previous => (try previous).at + plain.at
  }

  for pointer in plain.via { from = try target(pointer, from, file) }
  if from > file.size { return none }
  var matches = List<Range>()
  for at in from..=from + plain.window - plain.bytes.size {
    var is_match = true
    bytes = file.slice(at, at + plain.bytes.size) else continue
    for index, byte in bytes {
      if ((byte ^ plain.bytes[index]) & plain.mask[index]) != 0 { is_match = false }
    }

    if is_match { matches.push(Range { at, size: plain.bytes.size }) }
  }

  if plain.is_for_absence {
    return if matches.is_empty() { Range { at: max(from, 0), size: 0 } } else { none }
  }

  if plain.origin == :end and plain.via.is_empty() { matches.last() } else { matches.first() }
}

// Returns none unless the type and all its ancestors match.
fn evidence(types: [PlainType], index: Size, file: [u8]) -> List<Evidence>? {
  above = if types[index].parent is some(parent) {
    try evidence(types, parent, file)
  } else {
    List<Evidence>()
  }

  for alternative, tests in types[index].any_of {
    var ranges = List<Range>()
    for plain in tests {
      ranges.push(find_match(plain, ranges.last(), file) else break)
    }

    if ranges.size == tests.size {
      return above + [Evidence { name: "{index}", alternative, ranges }]
    }
  }

  none
}

// Walks down from the roots, a generation at a time, keeping the matches of the highest priority.
pub fn best_of(types: [PlainType], matches: [Int]) -> List<Int> {
  var best = List<Int>(), generation = matches.filter(index => types[index].parent is none)
  while generation.map(index => types[index].priority).max() is some(top) {
    best = generation.filter(index => types[index].priority == top)
    generation = matches.filter(index => types[index].parent is some(parent) and best.has(parent))
  }

  best
}

fn model(types: [PlainType], file: [u8], extension: Int) -> Match? {
  indexes = List.filled_by(types.size, index => index)
  best = best_of(types, indexes.filter(index => evidence(types, index, file) is not none))
  hinted = best.filter(index => types[index].extension == extension)
  winner: Int = try (hinted.first() else best.first())
  chosen_by: Basis = if best.size == 1 {
    :contents
  } else if hinted.size == 1 {
    :file_name
  } else {
    :listing_order
  }

  Match {
    name: "{winner}",
    evidence: try evidence(types, winner, file),
    tied_with: best.filter(index => index != winner).map(index => "{index}"),
    chosen_by,
  }
}

test "complete data gets the model's answer" (seed: u32) {
  in_many_worlds(seed, (types, file, extension, edit _) => {
    expect build(types).identify(file, "a.{extension}") == model(types, file, extension)
  })
}

// This needs no model. If a verdict is only down to the order of the table, it has to say so.
test "a verdict blames the listing just when the opposite one gives another type" (seed: u32) {
  in_many_worlds(seed, (types, file, extension, edit _) => {
    listed = signatures_of(types)
    forward = Sniffer(listed).identify(file, "a.{extension}")
    backward = Sniffer(listed.reversed()).identify(file, "a.{extension}")
    expect (forward?.chosen_by == :listing_order) == (forward?.name != backward?.name)
  })
}

// Makes up another file that the sample could have come from.
fn completion(seen: Sample, edit rng: Rng) -> List<u8> {
  size = seen.size() else rng.between(seen.extent(), min(seen.end, 20))
  var file = random_bytes(edit rng, size)
  for at, edit byte in file { byte = seen.get(at) else byte }
  file
}

test "a final verdict holds for any file that fits, and stays as bytes arrive" (seed: u32) {
  in_many_worlds(seed, (types, file, extension, edit rng) => {
    sniffer = build(types)
    var seen = Sample(), was_final = false
    for _ in 0..12 {
      other = completion(seen, edit rng)
      verdict = sniffer.sniff(seen, "a.{extension}")
      match verdict {
        :final(best) => {
          expect best == model(types, file, extension) and best == model(types, other, extension)
          was_final = true
        }
        :needs(_, so_far) | :needs_size(so_far) => {
          expect not was_final
          if verdict is :needs(range, _) {
            expect seen.get(range.at) is none and 0 < range.size <= seen.end - range.at
          } else {
            expect seen.size() is none
          }

          // Even a provisional match is of a type that the file really has.
          if so_far is some(best) {
            expect evidence(types, try best.name.to_int(), other) is not none
          }
        }
      }

      reveal_some(edit seen, file, edit rng)
    }
  })
}

test "reading only what's asked for gets the model's answer" (seed: u32) {
  in_many_worlds(seed, (types, file, extension, edit rng) => {
    sniffer = build(types)
    var seen = Sample()
    knows_size = rng.chance(0.5)
    loop {
      before = copy seen
      match sniffer.sniff(seen, "a.{extension}") {
        :final(_) => break
        :needs(range, _) => {
          if range.at >= file.size {
            seen.end_at(range.at)
          } else {
            seen.add(range.at, file[range.at..].first_items(rng.between(1, range.size)))
          }

          expect (seen.end, seen.get(range.at)) != (before.end, before.get(range.at))
        }
        :needs_size(_) => {
          expect seen.size() is none
          rest = file[seen.extent()..]
          if knows_size {
            seen.set_size(file.size)
          } else if rest.is_empty() {
            seen.finish()
          } else {
            seen.push(rest.first_items(rng.between(1, 3)))
          }
        }
      }
    }

    expect sniffer.sniff(seen, "a.{extension}") == Verdict.final(model(types, file, extension))
  })
}

// The tests above would prove little if nearly every world came out the same way.
test "the random worlds have misses, subtypes and ties" {
  var answers = List<Match?>()
  for seed in 0..12 {
    in_many_worlds(u32(seed), (types, file, extension, edit _) => {
      answers.push(model(types, file, extension))
    })
  }

  expect answers.count(answer => answer is none) >= 25
  expect answers.count(answer => answer is some(best) and best.evidence.size >= 3) >= 25
  for basis in Basis.all {
    expect answers.count(answer => answer?.chosen_by == basis) >= 15
  }
}

test "the random worlds are often won by each kind of test" {
  var winners = List<PlainTest>()
  for seed in 0..50 {
    in_many_worlds(u32(seed), (types, file, extension, edit _) => {
      for step in model(types, file, extension)?.evidence else [] {
        index = step.name.to_int() else panic("a type's name is its position")
        winners.extend(types[index].any_of[step.alternative])
      }
    })
  }

  for origin in Origin.all {
    expect winners.count(plain => plain.origin == origin and not plain.is_for_absence) >= 15
    expect winners.count(plain => plain.origin == origin and plain.is_for_absence) >= 15
  }
}
