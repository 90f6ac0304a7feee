test "chunks of a stream are kept as one run" {
  var sample = Sample()
  sample.push("GIF")
  sample.push("89a")
  expect sample.run(1) == "IF89a".bytes and sample.end == max_size
  sample.finish()
  expect sample.end == 6
}

test "new bytes fill the gaps around those that they overlap" {
  var sample = Sample()
  sample.add(2, "c")
  sample.add(5, "fg")
  expect sample.get(3) is none and sample.run(3).is_empty()
  sample.add(1, "bcdefgh")
  expect (sample.get(0), sample.extent()) == (none, 8)
  for index, byte in "bcdefgh".bytes { expect sample.get(1 + index) == byte }
}

test "a contradiction is refused, and changes nothing" {
  var sample = Sample()
  sample.add(2, "cd")
  sample.end_at(6)
  before = copy sample
  expect sample.add(0, "abcX") fails :changed_byte(3)
  expect sample.add(4, "efg") fails :byte_past_end(6)
  expect sample.end_at(3) fails :byte_past_end(3)
  expect sample == before
}

test "a refusal names the first byte that's at fault" {
  var sample = Sample()
  sample.add(0, "ab")
  sample.add(3, "de")
  sample.end_at(6)
  expect sample.add(9, "xyz") fails :byte_past_end(9)
  expect sample.add(0, "aXcXX") fails :changed_byte(1)
  expect sample.push("fg") fails :byte_past_end(6)

  // The end is checked first.
  expect sample.add(4, "Xfg") fails :byte_past_end(6)
}

expect "{Contradiction.changed_byte(3)}" == "the byte at offset 3 has changed"

expect "{Contradiction.byte_past_end(9)}"
  == "there's a byte at offset 9, which is past the end of the data"

test "an empty read past the end is harmless, and can't move the end back out" {
  var sample = Sample()
  sample.end_at(6)
  sample.add(100, "")
  sample.end_at(100)
  expect sample.end == 6 and sample.extent() == 0
}

test "a bound is only the size once it's 0, or the byte before it has been seen" {
  var sample = Sample()
  sample.add(299, "z")
  sample.end_at(1000)
  expect sample.size() is none
  sample.end_at(300)
  expect sample.size() == 300

  var other = Sample()
  other.end_at(300)
  expect other.size() is none
  if each(true, false) { other.add(299, "z") } else { other.end_at(0) }
  expect other.size() == other.end
}

test "a finished stream has a size, even if it's empty or ends short of a bound" {
  var sample = Sample()
  bytes = each("", "abc")
  sample.end_at(10)
  sample.push(bytes)
  sample.finish()
  expect sample.size() == bytes.size
  expect sample.set_size(4) fails :changed_size(known, 4) and known == bytes.size
}

test "a pushed chunk follows the furthest byte seen, even one that was added further ahead" {
  var sample = Sample(), sized = Sample()
  sample.push("ab")
  sample.add(8, "yz")
  sample.push("cd")
  sample.finish()
  expect sample.size() == 12

  sized.set_size(10)
  sized.push("ab")
  sized.add(8, "yz")
  expect sized.push("cd") fails :byte_past_end(10)
}

test "what contradicts a stated size is refused, and changes nothing" {
  var sample = Sample()
  sample.set_size(300)
  sample.push([0; 200])
  before = copy sample
  expect sample.set_size(301) fails :changed_size(300, 301)
  expect sample.set_size(299) fails :changed_size(300, 299)
  expect sample.end_at(299) fails :changed_size(300, 299)
  expect sample.end_at(100) fails :changed_size(300, 100)
  expect sample.add(300, "x") fails :byte_past_end(300)
  expect sample.finish() fails :changed_size(300, 200)
  expect sample == before

  sample.set_size(300)
  sample.end_at(1000)
  sample.push([0; 100])
  sample.finish()
  expect sample.size() == 300
}

test "a size has to be within the bound, and take in every byte that has been seen" {
  var sample = Sample()
  sample.end_at(200)
  expect sample.set_size(300) fails :size_past_bound(200, 300)
  sample.add(99, "z")
  before = copy sample
  expect sample.set_size(99) fails :size_too_small(99, 99)
  expect sample == before

  size = each(100, 150, 200)
  sample.set_size(size)
  expect sample.size() == size and sample.end == size
}

test "a refusal about the size says which numbers disagree" {
  expect "{Contradiction.changed_size(3, 2)}" == "the data has 3 bytes, so it can't end at offset 2"
  expect "{Contradiction.size_past_bound(2, 3)}"
    == "the data ends by offset 2, so its size can't be 3"
  expect "{Contradiction.size_too_small(3, 2)}"
    == "there's a byte at offset 3, so the size can't be 2"
}

test "the largest offset can hold a byte" {
  var sample = Sample()
  sample.add(max_size - 1, "z")
  expect sample.get(max_size - 1) == 'z'
  expect sample.get(Int.min_value()) is none and sample.get(Int.max_value()) is none
  expect sample.push("z") fails :byte_past_end(max_size)
}

type Near = Int where 0 <= it <= 24
type Bit = u8 where it <= 1
type Step = add(Near, List<Bit>) | add_zeros(Near, Near) | end_at(Near)

test "a sample agrees with a map from offsets to bytes" (steps: List<Step>) {
  var sample = Sample(), model = Map<Int, u8>(), end = max_size
  for step in steps {
    (at, bytes) = match step {
      :add(offset, bits) => (offset, bits.map(bit => u8(bit)))
      :add_zeros(offset, count) => (offset, List.filled(count / 4, u8(0)))
      :end_at(offset) => {
        if model.keys().max() is some(furthest) and furthest >= offset {
          expect sample.end_at(offset) fails :byte_past_end(named) and named == furthest
        } else {
          sample.end_at(offset)
          end = min(end, offset)
        }

        continue
      }
    }

    offsets = List.filled_by(bytes.size, index => at + index)
    changed =
      offsets.filter(offset => model.has(offset) and model.get(offset) != bytes[offset - at])
    if offsets.first_where(offset => offset >= end) is some(first) {
      expect sample.add(at, bytes) fails :byte_past_end(named) and named == first
    } else if changed.first() is some(first) {
      expect sample.add(at, bytes) fails :changed_byte(named) and named == first
    } else {
      sample.add(at, bytes)
      for index, byte in bytes { model[at + index] = byte }
    }
  }

  expect sample.end == end
  for at in -1..60 {
    expect sample.get(at) == model.get(at)
    run = sample.run(at)
    for index, byte in run { expect model.get(at + index) == byte }
    expect not model.has(at + run.size)
  }

  for at in 0..60 {
    run = sample.run_before(at)
    for index, byte in run { expect model.get(at - run.size + index) == byte }
    expect not model.has(at - run.size - 1)
    if not model.has(at) {
      expect sample.gap_start(at) == (model.keys().filter(seen => seen < at).max() else -1) + 1
    }
  }
}

type Fact = byte_at(Near) | bound(Near) | size(Near) | finished

// The model keeps every size that the data could still have, of which 30 stands for all large ones.
test "a call is refused just if no size fits it, and a size is known just if only one does" (
  facts: List<Fact>,
) {
  var sample = Sample(), sizes = List.filled_by(31, size => size), extent = 0
  for fact in facts {
    left = sizes.filter(size => match fact {
      :byte_at(at) => size > at
      :bound(end) => size <= end
      :size(stated) => size == stated
      :finished => size == extent
    })

    before = copy sample
    if left.is_empty() {
      expect tell(edit sample, fact) fails _
      expect sample == before
    } else {
      tell(edit sample, fact)
      sizes = left
      if fact is :byte_at(at) { extent = max(extent, at + 1) }
    }

    expect sample.size() == if sizes.size == 1 { sizes.first() } else { none }
  }
}

fn tell(edit sample: Sample, fact: Fact) {
  match fact {
    :byte_at(at) => sample.add(at, "x")
    :bound(end) => sample.end_at(end)
    :size(size) => sample.set_size(size)
    :finished => sample.finish()
  }
}

// This would run into the time limit if each block moved those after it.
test "a million blocks can be given backward" {
  var sample = Sample()
  for at in reverse 0..1_000_000 { sample.add(at * 4, "abcd") }
  expect sample.get(0) == 'a' and sample.extent() == 4_000_000
}

// This would run into the time limit if closing a gap copied the larger of its two neighbors.
test "a million gaps can be closed beside a growing run, going either way" {
  var sample = Sample()
  is_backward = each(false, true)
  for step in 0..1_000_000 {
    block = if is_backward { 999_999 - step } else { step }
    sample.add(block * 4 + 1, "bc")
    sample.add(block * 4, "abcd")
  }

  expect sample.run(0) == "abcd".repeat(1_000_000).bytes
}

// This would run into the time limit if closing a gap moved all the pieces after it.
test "a million blocks can be given in two passes, going either way" {
  var sample = Sample()
  is_backward = each(false, true)
  for pass in 0..2 {
    for step in pass..1_000_000 by 2 {
      sample.add(4 * if is_backward { 999_999 - step } else { step }, "abcd")
    }
  }

  expect sample.run(0) == "abcd".repeat(1_000_000).bytes
}

// This would run into the time limit if closing each gap moved all the others in the range.
test "one call can close 400,000 gaps, at either end of a million" {
  var sample = Sample()
  for block in 0..1_000_000 { sample.add(block * 2, "a") }
  at = each(0, 1_200_000)
  bytes = "ab".repeat(400_000)
  sample.add(at, bytes)
  expect sample.run(at).starts_with(bytes) and sample.get(1_000_001) is none
}
