// Follows offsets that are read from the data itself.

import ./view { Outcome, Range, View }

// How an unsigned number is stored.
pub table Format | size: Size | is_big_endian: Bool {
  byte           | 1          | true
  be16           | 2          | true
  le16           | 2          | false
  be32           | 4          | true
  le32           | 4          | false
  be64           | 8          | true
  le64           | 8          | false
}

// A number in the data that leads to the offset `number * scale + add`.
pub data Pointer {
  format: Format,
  scale: u32 = 1,
  add: Int = 0,

  // Whether that counts from where the number is, and not from the start of the data.
  is_relative: Bool = false,
}

// Follows a chain of pointers, of which the first is at `start`, and each leads to the next.
pub fn follow_all(view: View, start: Size, pointers: [Pointer]) -> Outcome {
  var at = start
  for pointer in pointers {
    outcome = pointer.follow(view, at)
    :found(target) = outcome else return outcome
    at = target
  }

  :found(at)
}

// The outcome is absent if the number, or the offset that it leads to, is outside the data.
fn Pointer.follow(self, view: View, at: Size) -> Outcome {
  to = at + @format.size
  if to > view.end() { return :absent }
  if view.first_gap(at, to) is some(gap) { return :needs(Range { at: gap, size: to - gap }) }

  // This is worked out in 128 bits, so that a hostile number can't wrap around into the data.
  target = i128(@format.read(view, at)) * @scale + @add + if @is_relative { at } else { 0 }
  if 0 <= target < view.end() { :found(Int(target)) } else { :absent }
}

fn Format.read(self, view: View, at: Size) -> u64 {
  var bytes = [u8(0); 8]
  for index in 0..@size {
    byte = view.get(at + index) else panic("a pointer was read before all its bytes were seen")
    bytes[if @is_big_endian { @size - 1 - index } else { index }] = byte
  }

  bytes.load_le64(0)
}
