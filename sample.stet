// The parts of some data that have been seen so far, and what's known about where it ends.

// No offset reaches this, so it stands for an end that isn't known yet.
pub const max_size = 1 << 56

// A sample only ever learns more. It refuses whatever contradicts it, since a final verdict may
// already rest on what it holds.
pub type Contradiction =
  | changed_byte(Size)   // The byte at this offset was given before, with another value.
  | byte_past_end(Size)  // There would be a byte at this offset, though the data ends before it.

pub Contradiction is Shown {
  fn text(self) -> Text {
    match self {
      :changed_byte(at) => "the byte at offset {at} has changed"
      :byte_past_end(at) => "there's a byte at offset {at}, which is past the end of the data"
    }
  }
}

type Piece { at: Size, bytes: List<u8> }

fn Piece.end(self) -> Int { @at + @bytes.size }

pub type Sample {
  // These are in order and don't overlap, but they may touch.
  pieces: List<Piece>,

  // The data has no byte at this offset or after it. It may turn out to end sooner.
  pub readonly end: Size,
}

pub fn Sample.new() -> Sample { Sample { pieces: [], end: max_size } }

// Records bytes that were read at an offset. They may overlap earlier ones, if they agree with
// them. A call that fails changes nothing.
pub fn Sample.add(edit self, at: Size, bytes: [u8]) fails Contradiction {
  if bytes.is_empty() { return }
  if at + bytes.size > @end { fail :byte_past_end(max(at, @end)) }
  if @first_change(at, bytes) is some(changed) { fail :changed_byte(changed) }

  var done = 0
  while done < bytes.size {
    known = @run(at + done).size
    done += if known > 0 { known } else { @fill_gap(at + done, bytes[done..]) }
  }
}

// Records the next chunk of a stream, which follows the furthest byte seen so far.
pub fn Sample.push(edit self, bytes: [u8]) fails Contradiction { @add(@extent(), bytes) }

// Records that there's no byte at this offset or after it. Give it the data's size if you know
// that, or else any offset at which a read returned nothing.
pub fn Sample.end_at(edit self, end: Size) fails Contradiction {
  if @extent() > end { fail :byte_past_end(@extent() - 1) }
  @end = min(@end, end)
}

// Records that a stream has ended, so that the furthest byte seen so far is its last.
pub fn Sample.finish(edit self) { @end = @extent() }

// Returns the offset just after the furthest byte that has been seen.
pub fn Sample.extent(self) -> Size {
  if @pieces.last() is some(piece) { piece.end() } else { 0 }
}

// Returns the byte at an offset, if it has been seen.
pub fn Sample.get(self, at: Int) -> u8? {
  piece = try @pieces.get(@piece_index(at))
  if piece.at <= at { piece.bytes[at - piece.at] } else { none }
}

// Returns bytes that have been seen from an offset on, which are empty only if the first one
// hasn't. They may stop short of the next gap.
internal fn Sample.run(self, at: Int) -> [u8] {
  piece = @pieces.get(@piece_index(at)) else return []
  if piece.at <= at { piece.bytes[at - piece.at..] } else { [] }
}

// Returns the index of the piece that holds an offset, or else of the first one after it.
fn Sample.piece_index(self, at: Int) -> Size { @pieces.partition_point(piece => piece.end() <= at) }

// Returns the first offset at which the bytes differ from those that have been seen.
fn Sample.first_change(self, at: Size, bytes: [u8]) -> Size? {
  for index in @piece_index(at)..@pieces.size {
    piece = @pieces[index]
    if piece.at >= at + bytes.size { break }
    for offset in max(at, piece.at)..min(at + bytes.size, piece.end()) {
      if piece.bytes[offset - piece.at] != bytes[offset - at] { return offset }
    }
  }

  none
}

// Stores as many of the bytes as fit in the gap at an offset, and returns how many that was.
fn Sample.fill_gap(edit self, at: Size, bytes: [u8]) -> Size {
  index = @piece_index(at)
  count = if @pieces.get(index) is some(next) { min(bytes.size, next.at - at) } else { bytes.size }
  if index > 0 and @pieces[index - 1].end() == at {
    @pieces[index - 1].bytes.extend(bytes[..count])
  } else {
    @pieces.insert(index, Piece { at, bytes: bytes[..count] })
  }

  count
}
