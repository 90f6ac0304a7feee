// The parts of some data that have been seen so far, and what's known about where it ends.

import ./piece { Piece }

// No offset reaches this, so it stands for an end that isn't known yet.
pub const max_size = 1 << 56

// A sample only ever learns more. It refuses whatever contradicts it, since a final verdict may
// already rest on what it holds.
pub type Contradiction =
  | changed_byte(Size)   // The byte at this offset was given before, with another value.
  | byte_past_end(Size)  // There would be a byte at this offset, though the data ends before it.

  // Each of these holds what the sample knew, and then the size or the bound that it was given.
  | changed_size(Size, Size)     // The size is known, and this would make it another.
  | size_past_bound(Size, Size)  // There's a bound, and this size is larger.
  | size_too_small(Size, Size)   // There's a byte at this offset, and this size leaves it out.

pub Contradiction is Shown {
  fn text(self) -> Text {
    match self {
      :changed_byte(at) => "the byte at offset {at} has changed"
      :byte_past_end(at) => "there's a byte at offset {at}, which is past the end of the data"
      :changed_size(known, given) => "the data has {known} bytes, so it can't end at offset {given}"
      :size_past_bound(end, size) => "the data ends by offset {end}, so its size can't be {size}"
      :size_too_small(at, size) => "there's a byte at offset {at}, so the size can't be {size}"
    }
  }
}

pub type Sample {
  // A pass over the data in either direction mostly adds and removes pieces near one end.
  pieces: Deque<Piece>,

  // The data has no byte at this offset or after it. It may turn out to end sooner, unless the
  // size is known.
  pub readonly end: Size,
  is_size_stated: Bool,
}
  claim are_in_order(@pieces.items())
  claim every piece in @pieces.items() { piece.end() <= @end }

pub fn Sample.new() -> Sample {
  claim result.end == 1 << 56 and every at: Int { result.byte(at) is none }
  claim result.known_size() is none

  Sample { pieces: Deque(), end: max_size, is_size_stated: false }
}

// Records bytes that were read at an offset. They may overlap earlier ones, if they agree with
// them. A call that fails changes nothing.
pub fn Sample.add(edit self, at: Size, bytes: [u8]) fails Contradiction {
  claim succeeds == (old self).accepts(at, bytes)
  claim if succeeds { @is_with(old self, at, bytes) } else { self == old self }
  claim if fails problem { (old self).is_fault(problem, at, bytes) }

  if bytes.is_empty() { return }
  if at + bytes.size > @end { fail :byte_past_end(max(at, @end)) }
  first = @piece_index(at)
  if @first_change(first, at, bytes) is some(changed) { fail :changed_byte(changed) }

  // Closing a gap moves the pieces on one side of it, so a call that spans several starts on the
  // side that has fewer.
  spans_pieces = @pieces.get(first + 1) is some(second) and second.at < at + bytes.size
  if spans_pieces and @pieces.size - @piece_index(at + bytes.size) < first {
    @fill_backward(at, bytes)
  } else {
    @fill_forward(at, bytes)
  }
}

// Records the next chunk of a stream, which follows the furthest byte seen so far.
pub fn Sample.push(edit self, bytes: [u8]) fails Contradiction {
  claim succeeds == (old self).accepts((old self).extent(), bytes)
  claim if succeeds { @is_with(old self, (old self).extent(), bytes) } else { self == old self }
  claim if fails problem { problem == :byte_past_end(@end) }

  @add(@extent(), bytes)
}

// Records that there's no byte at this offset or after it, as when a read there returned nothing.
// That's only a bound. If you know the data's size, use `set_size`.
pub fn Sample.end_at(edit self, end: Size) fails Contradiction {
  claim succeeds == ((old self).extent() <= end and ((old self).known_size() else 0) <= end)
  claim @end == if succeeds { min(old @end, end) } else { old @end }
  claim every at: Int { @byte(at) == (old self).byte(at) }
  claim @is_size_stated == old @is_size_stated and (succeeds or self == old self)
  claim if fails problem {
    if @is_size_stated {
      problem == :changed_size(@end, end)
    } else {
      problem is :byte_past_end(at) and at == @extent() - 1
    }
  }

  if @is_size_stated and end < @end { fail :changed_size(@end, end) }
  if @extent() > end { fail :byte_past_end(@extent() - 1) }
  @end = min(@end, end)
}

// Records the data's exact size, such as a file's or an upload's declared length.
pub fn Sample.set_size(edit self, size: Size) fails Contradiction {
  claim succeeds
    == ((old self).extent() <= size <= old @end and ((old self).known_size() else size) == size)

  claim if succeeds { @is_size_stated and @end == size } else { self == old self }
  claim every at: Int { @byte(at) == (old self).byte(at) }
  claim if fails problem {
    match problem {
      :changed_size(known, given) => given == size and @known_size() == known and known != size
      :size_past_bound(end, given) => given == size and end == @end and end < size
      :size_too_small(at, given) => given == size and at == @extent() - 1 and size <= at
      :changed_byte(_) | :byte_past_end(_) => false
    }
  }

  if @size() is some(known) and known != size { fail :changed_size(known, size) }
  if size > @end { fail :size_past_bound(@end, size) }
  if size < @extent() { fail :size_too_small(@extent() - 1, size) }
  @end = size
  @is_size_stated = true
}

// Records that a stream has ended, so that the furthest byte seen so far is its last.
pub fn Sample.finish(edit self) fails Contradiction {
  spec last = (old self).extent()

  claim succeeds == (((old self).known_size() else last) == last)
  claim if succeeds { @end == last and @known_size() == last } else { self == old self }
  claim every at: Int { @byte(at) == (old self).byte(at) }
  claim if fails problem { problem == :changed_size(@end, @extent()) }

  @end_at(@extent())
}

// Returns the data's exact size, if that's known.
pub fn Sample.size(self) -> Size? {
  claim result == @known_size()

  if @is_size_stated or @extent() == @end { @end } else { none }
}

// Returns the offset just after the furthest byte that has been seen.
pub fn Sample.extent(self) -> Size {
  claim result <= @end and (result == 0 or @byte(result - 1) is not none)
  claim every at: Int {
    if @byte(at) is not none { 0 <= at < result }
  }

  if @pieces.last() is some(piece) { piece.end() } else { 0 }
}

// Returns the byte at an offset, if it has been seen.
pub fn Sample.get(self, at: Int) -> u8? {
  claim result == @byte(at)

  piece = try @pieces.get(@piece_index(at))
  if piece.at <= at { piece.bytes()[at - piece.at] } else { none }
}

// Returns all the bytes from an offset up to the next gap, in whatever order they were given.
internal fn Sample.run(self, at: Int) -> [u8] {
  claim every index, byte in result { @byte(at + index) == byte }
  claim @byte(at + result.size) is none

  piece = @pieces.get(@piece_index(at)) else return []
  if piece.at <= at { piece.bytes()[at - piece.at..] } else { [] }
}

// Returns all the bytes from the previous gap up to, but not including, an offset.
internal fn Sample.run_before(self, end: Size) -> [u8] {
  claim every index, byte in result { @byte(end - result.size + index) == byte }
  claim @byte(end - result.size - 1) is none

  piece = @pieces.get(@piece_index(end - 1)) else return []
  if piece.at < end { piece.bytes()[..end - piece.at] } else { [] }
}

// Returns where the gap that holds an offset begins.
fn Sample.gap_start(self, at: Size) -> Size {
  proved require @byte(at) is none
  claim result <= at and (result == 0 or @byte(result - 1) is not none)
  claim every offset in result..at { @byte(offset) is none }

  index = @piece_index(at)
  if index > 0 { @pieces[index - 1].end() } else { 0 }
}

// Returns the index of the piece that holds an offset, or else of the first one after it.
fn Sample.piece_index(self, at: Int) -> Size {
  claim result <= @pieces.size
  claim every index, piece in @pieces.items() { (index < result) == (piece.end() <= at) }

  var low = 0, high = @pieces.size
  while low < high {
    invariant every index, piece in @pieces.items() {
      (index >= low or piece.end() <= at) and (index < high or piece.end() > at)
    }

    decreases high - low

    middle = (low + high) / 2
    if @pieces[middle].end() <= at { low = middle + 1 } else { high = middle }
  }

  low
}

// Returns the first offset at which the bytes differ from those that have been seen, given
// the index of the first piece that they could overlap.
fn Sample.first_change(self, first: Size, at: Size, bytes: [u8]) -> Size? {
  proved require first == @piece_index(at)
  claim (result is none) == @agrees_with(at, bytes)
  claim if result is some(changed) { @first_differs(at, bytes, changed) }

  for index in first..@pieces.size {
    // The bytes agree with each piece so far.
    invariant every done in @pieces.items()[..index] {
      every offset in max(at, done.at)..min(at + bytes.size, done.end()) {
        done.bytes()[offset - done.at] == bytes[offset - at]
      }
    }

    piece = @pieces[index]
    if piece.at >= at + bytes.size { break }
    for offset in max(at, piece.at)..min(at + bytes.size, piece.end()) {
      if piece.bytes()[offset - piece.at] != bytes[offset - at] { return offset }
    }
  }

  none
}

// Stores those of the bytes that are missing, from the first to the last. It's inlined because a
// call here costs a small `add` about 15%.
inline fn Sample.fill_forward(edit self, at: Size, bytes: [u8]) {
  proved require at + bytes.size <= @end and @agrees_with(at, bytes)
  claim @is_with(old self, at, bytes)

  var done = 0
  while done < bytes.size {
    invariant 0 <= done and @is_with(old self, at, bytes[..min(done, bytes.size)])
    decreases bytes.size - done

    known = @run(at + done).size
    done += if known > 0 { known } else { @fill_gap(at + done, bytes[done..]) }
  }
}

// Does the same, from the last to the first.
fn Sample.fill_backward(edit self, at: Size, bytes: [u8]) {
  proved require at + bytes.size <= @end and @agrees_with(at, bytes)
  claim @is_with(old self, at, bytes)

  var left = bytes.size
  while left > 0 {
    invariant 0 <= left <= bytes.size and @is_with(old self, at + left, bytes[left..])
    decreases left

    known = @run_before(at + left).size
    if known > 0 {
      left = max(0, left - known)
    } else {
      start = max(at, @gap_start(at + left - 1))
      left -= @fill_gap(start, bytes[start - at..left])
    }
  }
}

// Stores as many of the bytes as fit in the gap at an offset, and returns how many that was.
fn Sample.fill_gap(edit self, at: Size, bytes: [u8]) -> Size {
  proved require @byte(at) is none and not bytes.is_empty() and at + bytes.size <= @end
  claim 0 < result <= bytes.size and @is_with(old self, at, bytes[..result])
  claim result == bytes.size or (old self).byte(at + result) is not none

  index = @piece_index(at)
  count = if @pieces.get(index) is some(next) { min(bytes.size, next.at - at) } else { bytes.size }
  meets_next = @pieces.get(index)?.at == at + count
  if index > 0 and @pieces[index - 1].end() == at {
    @pieces[index - 1].append(bytes[..count])
    if meets_next {
      next = @pieces.remove(index)
      @pieces[index - 1].join(next)
    }
  } else if meets_next {
    @pieces[index].prepend(bytes[..count])
  } else {
    @pieces.insert(index, Piece(at, bytes[..count]))
  }

  // Each old piece lies within a new one. Naming that one spares the prover a long search.
  spec old_pieces = (old self).pieces.items()
  prove every i, piece in old_pieces {
    holder = @pieces.items()[if i < index { i } else { i + @pieces.size - old_pieces.size }]
    holder.at <= piece.at and piece.end() <= holder.end()
  }

  count
}

// The claims are written in terms of these definitions.

// The byte that has been seen at an offset.
pub spec fn Sample.byte(self, at: Int) -> u8? { byte_in(@pieces.items(), at) }

// A bound is the size if it was stated to be, or is 0, or has a byte just before it.
pub spec fn Sample.known_size(self) -> Int? {
  if @is_size_stated or @end == 0 or @byte(@end - 1) is not none { @end } else { none }
}

// Whether this is the sample `earlier` with these bytes, and no others, added.
pub spec fn Sample.is_with(self, earlier: Sample, at: Int, bytes: [u8]) -> Bool {
  @end == earlier.end and @is_size_stated == earlier.is_size_stated and every offset: Int {
    @byte(offset)
      == if at <= offset < at + bytes.size {
        some(bytes[offset - at])
      } else {
        earlier.byte(offset)
      }
  }
}

pub spec fn Sample.accepts(self, at: Int, bytes: [u8]) -> Bool {
  bytes.size == 0 or (at + bytes.size <= @end and @agrees_with(at, bytes))
}

spec fn Sample.agrees_with(self, at: Int, bytes: [u8]) -> Bool {
  every offset in at..at + bytes.size {
    @byte(offset) is none or @byte(offset) == bytes[offset - at]
  }
}

// A refusal names the first of the given bytes that's past the end, or else the first that changed.
spec fn Sample.is_fault(self, problem: Contradiction, at: Int, bytes: [u8]) -> Bool {
  match problem {
    :byte_past_end(offset) =>
      at <= offset < at + bytes.size and offset >= @end and (offset == at or offset - 1 < @end)
    :changed_byte(offset) => at + bytes.size <= @end and @first_differs(at, bytes, offset)
    :changed_size(_, _) | :size_past_bound(_, _) | :size_too_small(_, _) => false
  }
}

spec fn Sample.first_differs(self, at: Int, bytes: [u8], changed: Int) -> Bool {
  at <= changed < at + bytes.size
    and (@byte(changed) is some(byte) and byte != bytes[changed - at])
    and every offset in at..changed { @byte(offset) is none or @byte(offset) == bytes[offset - at] }
}

// Pieces aren't empty, and there's a gap between each and the next.
spec fn are_in_order(pieces: [Piece]) -> Bool {
  every i, piece in pieces {
    piece.at < piece.end() and every j in 0..i { pieces[j].end() < piece.at }
  }
}

spec fn byte_in(pieces: [Piece], at: Int) -> u8? {
  index = try pieces.find_where(piece => piece.at <= at < piece.end())
  pieces[index].bytes()[at - pieces[index].at]
}
