// Looks for a run of masked bytes in data that may have gaps.

import ./view { Outcome, Range, View }

// A search asks for this much of its window at first, and then for as much again as it has been
// through. So a huge window never calls for a huge buffer, and repeated searches take linear time.
const first_request = 64 * 1024

pub type Pattern {
  pub readonly bytes: List<u8>,

  // Only the bits that are set here are compared. It's empty if they all are.
  mask: List<u8>,
} where bytes.size > 0, mask.is_empty() or mask.size == bytes.size

pub fn Pattern.new(bytes: [u8], mask: [u8]) -> Pattern {
  require bytes.size > 0, mask.is_empty() or mask.size == bytes.size

  Pattern { bytes, mask }
}

// Looks for the first match that lies wholly between the offsets `from` and `to`.
pub fn Pattern.search(self, view: View, from: Size, to: Size) -> Outcome {
  require to <= view.end()

  var start = from
  while start + @bytes.size <= to {
    run = view.run(start).first_items(to - start)
    if run.size >= @bytes.size {
      if @find_in(run) is some(index) { return :found(start + index) }
      start += run.size - @bytes.size + 1
    } else if @is_contradicted(view, start) {
      start += 1
    } else {
      // Nothing that has been seen rules this place out, so either it matches or it has a gap.
      gap = view.first_gap(start, start + @bytes.size) else return :found(start)
      size = max(first_request, gap - from)
      return :needs(Range { at: gap, size: min(size, to - gap) })
    }
  }

  :absent
}

fn Pattern.find_in(self, run: [u8]) -> Size? {
  if @mask.is_empty() { return run.find_bytes(@bytes) }
  for start in 0..run.size - @bytes.size + 1 {
    if @begins(run[start..]) { return start }
  }

  none
}

fn Pattern.begins(self, run: [u8]) -> Bool {
  require run.size >= @bytes.size

  for index in 0..@bytes.size {
    if not @allows(index, run[index]) { return false }
  }

  true
}

// Whether a byte that has been seen rules out a match at `start`.
fn Pattern.is_contradicted(self, view: View, start: Size) -> Bool {
  for index in 0..@bytes.size {
    if view.get(start + index) is some(byte) and not @allows(index, byte) { return true }
  }

  false
}

fn Pattern.allows(self, index: Size, byte: u8) -> Bool {
  require index < @bytes.size

  if @mask.is_empty() {
    byte == @bytes[index]
  } else {
    (byte & @mask[index]) == (@bytes[index] & @mask[index])
  }
}
