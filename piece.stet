// Some adjacent bytes of the data, which can grow at either end.

// The first `room` bytes of the buffer are spare, so that the piece can grow backward.
pub type Piece { pub readonly at: Size, buffer: List<u8>, room: Size } where room <= buffer.size

pub fn Piece.new(at: Size, bytes: [u8]) -> Piece { Piece { at, buffer: bytes, room: 0 } }

pub fn Piece.bytes(self) -> [u8] { @buffer[@room..] }

pub fn Piece.end(self) -> Int { @at + @bytes().size }

pub fn Piece.append(edit self, bytes: [u8]) {
  claim @at == old @at and @bytes() == (old self).bytes() + bytes

  @buffer.extend(bytes)
}

pub fn Piece.prepend(edit self, bytes: [u8]) {
  require bytes.size <= @at
  claim @at == old @at - bytes.size and @bytes() == bytes + (old self).bytes()

  // The piece can double in size before it has to move again.
  if @room < bytes.size {
    room = max(bytes.size, @bytes().size)
    var buffer = List.filled(room, u8(0))
    buffer.extend(@bytes())
    self = Piece { at: @at, buffer, room }
  }

  @buffer[@room - bytes.size..@room].copy_from(bytes)
  @room -= bytes.size
  @at -= bytes.size
}

// Takes in the piece that follows this one. The smaller is copied into the larger, so no order of
// arrival has a byte copied more than a few times for each doubling of its piece.
pub fn Piece.join(edit self, take next: Piece) {
  require next.at == @end()
  claim @at == old @at and @bytes() == (old self).bytes() + (old next).bytes()

  if next.bytes().size <= @bytes().size { return @append(next.bytes()) }
  next.prepend(@bytes())
  self = next
}
