test "chunks of a stream are kept as one run" {
  var sample = Sample()
  sample.push("GIF")
  sample.push("89a")
  expect sample.run(1) == "IF89a".bytes and sample.end == max_size
  sample.finish()
  expect sample.end == 6
}

test "new bytes fill the gaps around those that they overlap" {
  var sample = Sample()
  sample.add(2, "c")
  sample.add(5, "fg")
  expect sample.get(3) is none and sample.run(3).is_empty()
  sample.add(1, "bcdefgh")
  expect (sample.get(0), sample.extent()) == (none, 8)
  for index, byte in "bcdefgh".bytes { expect sample.get(1 + index) == byte }
}

test "a contradiction is refused, and changes nothing" {
  var sample = Sample()
  sample.add(2, "cd")
  sample.end_at(6)
  before = copy sample
  expect sample.add(0, "abcX") fails :changed_byte(3)
  expect sample.add(4, "efg") fails :byte_past_end(6)
  expect sample.end_at(3) fails :byte_past_end(3)
  expect sample == before
}

test "an empty read past the end is harmless, and can't move the end back out" {
  var sample = Sample()
  sample.end_at(6)
  sample.add(100, "")
  sample.end_at(100)
  expect sample.end == 6 and sample.extent() == 0
}

test "the largest offset can hold a byte" {
  var sample = Sample()
  sample.add(max_size - 1, "z")
  expect sample.get(max_size - 1) == 'z'
  expect sample.get(Int.min_value()) is none and sample.get(Int.max_value()) is none
  expect sample.push("z") fails :byte_past_end(max_size)
}

type Near = Int where 0 <= it <= 24
type Bit = u8 where it <= 1
type Step = add(Near, List<Bit>) | add_zeros(Near, Near) | end_at(Near)

test "a sample agrees with a map from offsets to bytes" (steps: List<Step>) {
  var sample = Sample(), model = Map<Int, u8>(), end = max_size
  for step in steps {
    (at, bytes) = match step {
      :add(offset, bits) => (offset, bits.map(bit => u8(bit)))
      :add_zeros(offset, count) => (offset, List.filled(count / 4, u8(0)))
      :end_at(offset) => {
        if model.any((seen, _) => seen >= offset) {
          expect sample.end_at(offset) fails :byte_past_end(_)
        } else {
          sample.end_at(offset)
          end = min(end, offset)
        }

        continue
      }
    }

    var is_allowed = true
    for index, byte in bytes {
      if at + index >= end or (model.get(at + index) else byte) != byte { is_allowed = false }
    }

    if is_allowed {
      sample.add(at, bytes)
      for index, byte in bytes { model[at + index] = byte }
    } else {
      expect sample.add(at, bytes) fails _
    }
  }

  expect sample.end == end
  for at in -1..60 { expect sample.get(at) == model.get(at) }
}
