// What a signature is tested against: either a sample, or complete data that's read where it lies.

import ./sample { Sample }

// The bytes from offset `at` up to, but not including, `at + size`.
pub data Range { at: Size, size: Size }

// What to ask the caller for.
pub type Need = bytes(Range) | size

// How a test comes out, or one of its steps: following a pointer, or searching for its bytes.
pub type Outcome =
  | passed(Size)  // The offset of the match, or the one that a pointer leads to.
  | failed
  | needs(Need)  // This is the only case that can change as more is learned.

pub type View = whole([u8]) | partial(read Sample)

// Returns an offset that the data doesn't reach.
pub fn View.end(self) -> Size {
  claim every at: Int {
    if @byte(at) is not none { at < result }
  }

  claim if self is :whole(_) { @has_all(0, result) }
  claim if self is :partial(sample) { result == sample.end }

  match self {
    :whole(bytes) => bytes.size
    :partial(sample) => sample.end
  }
}

// Returns the data's exact size, if that's known.
pub fn View.size(self) -> Size? {
  claim result == @known_size()

  match self {
    :whole(bytes) => bytes.size
    :partial(sample) => sample.size()
  }
}

// Returns how many bytes the data is sure to have.
pub fn View.min_size(self) -> Size {
  claim every at: Int { @goes_past(at) == (at < result) }

  match self {
    :whole(bytes) => bytes.size
    :partial(sample) => sample.size() else sample.extent()
  }
}

// Returns the byte at an offset, if it has been seen.
pub fn View.get(self, at: Int) -> u8? {
  claim result == @byte(at)

  match self {
    :whole(bytes) => bytes.get(at)
    :partial(sample) => sample.get(at)
  }
}

// Returns all the bytes from an offset up to the next gap. A search is only fast within a run.
pub fn View.run(self, at: Size) -> [u8] {
  claim every index, byte in result { @byte(at + index) == byte }
  claim @byte(at + result.size) is none

  match self {
    :whole(bytes) => bytes[min(at, bytes.size)..]
    :partial(sample) => sample.run(at)
  }
}

// Returns all the bytes from the previous gap up to, but not including, an offset.
pub fn View.run_before(self, end: Size) -> [u8] {
  require end <= @end()
  claim every index, byte in result { @byte(end - result.size + index) == byte }
  claim @byte(end - result.size - 1) is none

  match self {
    :whole(bytes) => bytes[..end]
    :partial(sample) => sample.run_before(end)
  }
}

// Returns the first offset in `from..to` whose byte hasn't been seen. It's inlined so that its
// callers can see the result's bounds, and need no guards for them.
pub inline fn View.first_gap(self, from: Size, to: Size) -> Size? {
  claim result == @first_unseen(from, to)

  for at in from..to {
    if @get(at) is none { return at }
  }

  none
}

// Returns the last offset in `from..to` whose byte hasn't been seen.
pub fn View.last_gap(self, from: Size, to: Size) -> Size? {
  claim result == @last_unseen(from, to)

  for at in reverse from..to {
    if @get(at) is none { return at }
  }

  none
}

// The claims are written in terms of these definitions.

// The byte that has been seen at an offset.
pub spec fn View.byte(self, at: Int) -> u8? {
  match self {
    :whole(bytes) => bytes.get(at)
    :partial(sample) => sample.byte(at)
  }
}

pub spec fn View.known_size(self) -> Int? {
  claim result is none or result == @end()

  match self {
    :whole(bytes) => bytes.size
    :partial(sample) => sample.known_size()
  }
}

// Whether the data's size is sure to be more than an offset.
pub spec fn View.goes_past(self, at: Int) -> Bool {
  at < (@known_size() else 0) or any offset in at..@end() { @byte(offset) is not none }
}

pub spec fn View.has_all(self, from: Int, to: Int) -> Bool {
  every at in from..to { @byte(at) is not none }
}

pub spec fn View.first_unseen(self, from: Int, to: Int) -> Int? {
  decreases max(0, to - from)
  claim if result is some(gap) {
    from <= gap < to and @byte(gap) is none and @has_all(from, gap)
  } else {
    @has_all(from, to)
  }

  if from >= to { return none }
  if @byte(from) is none { from } else { @first_unseen(from + 1, to) }
}

pub spec fn View.last_unseen(self, from: Int, to: Int) -> Int? {
  decreases max(0, to - from)
  claim if result is some(gap) {
    from <= gap < to and @byte(gap) is none and @has_all(gap + 1, to)
  } else {
    @has_all(from, to)
  }

  if from >= to { return none }
  if @byte(to - 1) is none { to - 1 } else { @last_unseen(from, to - 1) }
}

// Whether this view knows all that an earlier one did. A whole file extends each sample of it.
pub spec fn View.extends(self, earlier: View) -> Bool {
  @end() <= earlier.end()
    and (earlier.known_size() is none or @known_size() == earlier.known_size())
    and every at in 0..earlier.end() { earlier.byte(at) is none or @byte(at) == earlier.byte(at) }
}

// Whether something is worth asking for. A range starts at an unseen byte, and stops by the known
// end.
pub spec fn View.lacks(self, need: Need) -> Bool {
  match need {
    :bytes(range) => range.size > 0 and range.at + range.size <= @end() and @byte(range.at) is none
    :size => @known_size() is none
  }
}

// An outcome in exact numbers. An open one has the offset and the size of the range to ask for.
pub spec type Answer = at(Int) | nowhere | open(Int, Int) | unsized

pub spec fn Answer.is_settled(self) -> Bool { self is :at(_) | :nowhere }

pub spec fn Answer.asks_for(self, need: Need) -> Bool {
  match need {
    :bytes(range) => self == :open(range.at, range.size)
    :size => self == :unsized
  }
}

pub spec fn Outcome.answer(self) -> Answer {
  match self {
    :passed(at) => :at(at)
    :failed => :nowhere
    :needs(:bytes(range)) => :open(range.at, range.size)
    :needs(:size) => :unsized
  }
}

pub spec fn Outcome.gives(self, answer: Answer, view: View) -> Bool {
  answer == @answer() and match self {
    :passed(_) | :failed => true
    :needs(need) => view.lacks(need)
  }
}
