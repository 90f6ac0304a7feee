// What a signature is tested against: either a sample, or complete data that's read where it lies.

import ./sample { Sample }

// The bytes from offset `at` up to, but not including, `at + size`.
pub data Range { at: Size, size: Size }

// The result of looking for something in a view. Only `needs` can change as more bytes arrive.
pub type Outcome = found(Size) | absent | needs(Range)

pub type View = whole([u8]) | partial(read Sample)

// Returns an offset that the data doesn't reach.
pub fn View.end(self) -> Size {
  match self {
    :whole(bytes) => bytes.size
    :partial(sample) => sample.end
  }
}

// Returns the byte at an offset, if it has been seen.
pub fn View.get(self, at: Int) -> u8? {
  match self {
    :whole(bytes) => bytes.get(at)
    :partial(sample) => sample.get(at)
  }
}

// Returns bytes that have been seen from an offset on, which may stop short of the next gap.
pub fn View.run(self, at: Size) -> [u8] {
  match self {
    :whole(bytes) => bytes[min(at, bytes.size)..]
    :partial(sample) => sample.run(at)
  }
}

// Returns the first offset in `from..to` whose byte hasn't been seen.
pub fn View.first_gap(self, from: Size, to: Size) -> Size? {
  for at in from..to {
    if @get(at) is none { return at }
  }

  none
}
