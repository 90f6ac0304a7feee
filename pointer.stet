// Follows offsets that are read from the data itself.

part proofs/pointer

import ./view { Answer, Outcome, Range, View }

// How an unsigned number is stored.
pub table Format | size: Size | is_big_endian: Bool {
  byte           | 1          | true
  be16           | 2          | true
  le16           | 2          | false
  be32           | 4          | true
  le32           | 4          | false
  be64           | 8          | true
  le64           | 8          | false
}

// A number in the data that leads to the offset `number * scale + add`.
pub data Pointer {
  format: Format,
  scale: u32 = 1,
  add: Int = 0,

  // Whether that counts from where the number is, and not from the start of the data.
  is_relative: Bool = false,
}

// Follows a chain of pointers, of which the first is at `start`, and each leads to the next.
pub fn follow_all(view: View, start: Size, pointers: [Pointer]) -> Outcome {
  claim result.gives(destination(view, start, pointers), view)

  var at = start
  for pointer in pointers {
    outcome = pointer.follow(view, at)
    :passed(target) = outcome else return outcome
    at = target
  }

  :passed(at)
}

// Fails the test if the number, or the offset that it leads to, is outside the data.
fn Pointer.follow(self, view: View, at: Size) -> Outcome {
  claim result.gives(@target(view, at), view)

  to = at + @format.size
  if to > view.end() { return :failed }
  if view.first_gap(at, to) is some(gap) {
    return :needs(:bytes(Range { at: gap, size: to - gap }))
  }

  // This is worked out in 128 bits, so that a hostile number can't wrap around into the data.
  target = i128(@format.read(view, at)) * @scale + @add + if @is_relative { at } else { 0 }
  if 0 <= target < view.end() { :passed(Int(target)) } else { :failed }
}

fn Format.read(self, view: View, at: Size) -> u64 {
  proved require view.has_all(at, at + @size)
  claim result == @number(view, at)

  var bytes = [u8(0); 8]
  for index in 0..@size {
    byte = view.get(at + index) else panic("a pointer was read before all its bytes were seen")
    bytes[if @is_big_endian { @size - 1 - index } else { index }] = byte
  }

  bytes.load_le64(0)
}

// The claims are written in terms of these definitions, whose arithmetic is exact.

pub spec fn destination(view: View, start: Int, pointers: [Pointer]) -> Answer {
  decreases pointers.size
  claim if result is :at(at) { at == start or 0 <= at < view.end() }
  claim result != :unsized
  claim if view is :whole(_) and start >= 0 { result.is_settled() }

  first = pointers.first() else return :at(start)
  :at(next) = first.target(view, start) else return first.target(view, start)
  destination(view, next, pointers[1..])
}

spec fn Pointer.target(self, view: View, at: Int) -> Answer {
  if at + @format.size > view.end() { return :nowhere }
  if view.first_unseen(at, at + @format.size) is some(gap) {
    return :open(gap, at + @format.size - gap)
  }

  offset = @offset(@format.number(view, at), at)
  if 0 <= offset < view.end() { :at(offset) } else { :nowhere }
}

spec fn Pointer.offset(self, number: Int, at: Int) -> Int {
  number * @scale + @add + if @is_relative { at } else { 0 }
}

internal spec fn Format.number(self, view: View, at: Int) -> Int {
  bytes = range_list(0, @size).map(index => view.byte(at + index) else 0)
  if @is_big_endian { big_endian(bytes) } else { little_endian(bytes) }
}
