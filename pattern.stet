// Looks for a run of masked bytes in data that may have gaps.

part proofs/pattern

import ./view { Answer, Outcome, Range, View }

// A search asks for this much of its window at first, and then for as much again as it has been
// through. So a huge window never calls for a huge buffer, and repeated searches take linear time.
const first_request = 64 * 1024

pub type Pattern {
  pub readonly bytes: List<u8>,

  // Only the bits that are set here are compared. It's empty if they all are.
  pub readonly mask: List<u8>,
} where bytes.size > 0, mask.is_empty() or mask.size == bytes.size

pub fn Pattern.new(bytes: [u8], mask: [u8]) -> Pattern {
  require bytes.size > 0, mask.is_empty() or mask.size == bytes.size

  Pattern { bytes, mask }
}

// Looks for the first match that lies wholly between the offsets `from` and `to`.
pub fn Pattern.search(self, view: View, from: Size, to: Size) -> Outcome {
  require to <= view.end()
  claim result.gives(@first_place(view, from, to), view)

  var start = from
  while start + @bytes.size <= to {
    invariant from <= start and every other in from..start { @is_ruled_out(view, other) }
    decreases to - start

    run = view.run(start).first_items(to - start)
    if run.size >= @bytes.size {
      proof run_decides(self, view, start, run)
      if @find_in(run) is some(index) { return :passed(start + index) }
      start += run.size - @bytes.size + 1
    } else if @is_contradicted(view, start) {
      start += 1
    } else {
      // Nothing that has been seen rules this place out, so either it matches or it has a gap.
      gap = view.first_gap(start, start + @bytes.size) else return :passed(start)
      size = max(first_request, gap - from)
      return :needs(:bytes(Range { at: gap, size: min(size, to - gap) }))
    }
  }

  :failed
}

// Looks for the last match that lies wholly between the offsets `from` and `to`.
pub fn Pattern.search_backward(self, view: View, from: Size, to: Size) -> Outcome {
  require to <= view.end()
  claim result.gives(@last_place(view, from, to), view)

  var end = to
  while end - @bytes.size >= from {
    invariant end <= to
      and every other in end - @bytes.size + 1..to - @bytes.size + 1 { @is_ruled_out(view, other) }

    decreases end

    start = end - @bytes.size
    run = view.run_before(end).last_items(end - from)
    if run.size >= @bytes.size {
      proof run_decides(self, view, end - run.size, run)
      if @find_last_in(run) is some(index) { return :passed(end - run.size + index) }
      end -= run.size - @bytes.size + 1
    } else if @is_contradicted_backward(view, start) {
      end -= 1
    } else {
      gap = view.last_gap(start, end) else return :passed(start)
      size = max(first_request, to - (gap + 1))

      // The request has to begin at a missing byte, but may span others that have been seen.
      limit = max(from, gap + 1 - size)
      at = limit + view.run(limit).size
      return :needs(:bytes(Range { at, size: gap + 1 - at }))
    }
  }

  :failed
}

fn Pattern.find_in(self, run: [u8]) -> Size? {
  claim if result is some(start) { @occurs(run, start) }
  claim every start in 0..(result else run.size) { not @occurs(run, start) }

  if @mask.is_empty() { return run.find_bytes(@bytes) }
  for start in 0..run.size - @bytes.size + 1 {
    if @begins(run[start..]) { return start }
  }

  none
}

fn Pattern.find_last_in(self, run: [u8]) -> Size? {
  claim if result is some(start) { @occurs(run, start) }
  claim every start in (result else -1) + 1..run.size { not @occurs(run, start) }

  if @mask.is_empty() { return run.find_last_bytes(@bytes) }
  for start in reverse 0..run.size - @bytes.size + 1 {
    if @begins(run[start..]) { return start }
  }

  none
}

fn Pattern.begins(self, run: [u8]) -> Bool {
  require run.size >= @bytes.size
  claim result == @occurs(run, 0)

  for index in 0..@bytes.size {
    if not @allows(index, run[index]) { return false }
  }

  true
}

// Whether a byte that has been seen rules out a match at `start`.
fn Pattern.is_contradicted(self, view: View, start: Size) -> Bool {
  claim result == @is_ruled_out(view, start)

  for index in 0..@bytes.size {
    if view.get(start + index) is some(byte) and not @allows(index, byte) { return true }
  }

  false
}

// Going backward, the bytes that have been seen are mostly a place's last, so this tries them
// first.
fn Pattern.is_contradicted_backward(self, view: View, start: Size) -> Bool {
  claim result == @is_ruled_out(view, start)

  for index in reverse 0..@bytes.size {
    if view.get(start + index) is some(byte) and not @allows(index, byte) { return true }
  }

  false
}

fn Pattern.allows(self, index: Size, byte: u8) -> Bool {
  require index < @bytes.size
  claim result == @fits(index, byte)

  if @mask.is_empty() {
    byte == @bytes[index]
  } else {
    (byte & @mask[index]) == (@bytes[index] & @mask[index])
  }
}

// The claims are written in terms of these definitions.

// The first place in a window that the seen bytes don't rule out decides the answer. If it has a
// gap, the request is for 64 KB from there or as much as lies behind it, but stays in the window.
pub spec fn Pattern.first_place(self, view: View, from: Int, to: Int) -> Answer {
  claim match result {
    :at(at) => @is_first_candidate(view, from, to, at) and @is_at(view, at)
    :open(_, _) => any at in from..to {
      @is_first_candidate(view, from, to, at) and not @is_at(view, at)
    }
    :nowhere => every at in from..to - @bytes.size + 1 { @is_ruled_out(view, at) }
    :unsized => false
  }

  start = @first_candidate(view, from, to) else return :nowhere
  gap = view.first_unseen(start, start + @bytes.size) else return :at(start)
  :open(gap, min(max(65_536, gap - from), to - gap))
}

spec fn Pattern.first_candidate(self, view: View, from: Int, to: Int) -> Int? {
  decreases max(0, to - from)
  claim if result is some(at) {
    @is_first_candidate(view, from, to, at)
  } else {
    every at in from..to - @bytes.size + 1 { @is_ruled_out(view, at) }
  }

  if from + @bytes.size > to { return none }
  if @is_ruled_out(view, from) { @first_candidate(view, from + 1, to) } else { from }
}

spec fn Pattern.is_first_candidate(self, view: View, from: Int, to: Int, at: Int) -> Bool {
  from <= at <= to - @bytes.size
    and not @is_ruled_out(view, at)
    and every other in from..at { @is_ruled_out(view, other) }
}

// Going backward, the last such place decides. The request ends with its last gap, and begins at
// the lowest unseen byte in the window that keeps it to 64 KB, or to as much as lies after that
// gap.
pub spec fn Pattern.last_place(self, view: View, from: Int, to: Int) -> Answer {
  claim match result {
    :at(at) => @is_last_candidate(view, from, to, at) and @is_at(view, at)
    :open(_, _) => any at in from..to {
      @is_last_candidate(view, from, to, at) and not @is_at(view, at)
    }
    :nowhere => every at in from..to - @bytes.size + 1 { @is_ruled_out(view, at) }
    :unsized => false
  }

  start = @last_candidate(view, from, to) else return :nowhere
  gap = view.last_unseen(start, start + @bytes.size) else return :at(start)
  end = gap + 1
  at = view.first_unseen(max(from, end - max(65_536, to - end)), gap) else gap
  :open(at, end - at)
}

spec fn Pattern.last_candidate(self, view: View, from: Int, to: Int) -> Int? {
  decreases max(0, to - from)
  claim if result is some(at) {
    @is_last_candidate(view, from, to, at)
  } else {
    every at in from..to - @bytes.size + 1 { @is_ruled_out(view, at) }
  }

  start = to - @bytes.size
  if start < from { return none }
  if @is_ruled_out(view, start) { @last_candidate(view, from, to - 1) } else { start }
}

spec fn Pattern.is_last_candidate(self, view: View, from: Int, to: Int, at: Int) -> Bool {
  from <= at <= to - @bytes.size
    and not @is_ruled_out(view, at)
    and every other in at + 1..to - @bytes.size + 1 { @is_ruled_out(view, other) }
}

spec fn Pattern.is_at(self, view: View, start: Int) -> Bool {
  every index in 0..@bytes.size {
    view.byte(start + index) is some(byte) and @fits(index, byte)
  }
}

spec fn Pattern.is_ruled_out(self, view: View, start: Int) -> Bool {
  any index in 0..@bytes.size {
    view.byte(start + index) is some(byte) and not @fits(index, byte)
  }
}

pub spec fn Pattern.occurs(self, run: [u8], start: Int) -> Bool {
  0 <= start <= run.size - @bytes.size
    and every index in 0..@bytes.size { @fits(index, run[start + index]) }
}

spec fn Pattern.fits(self, index: Int, byte: u8) -> Bool {
  wanted = @bytes.get(index) else return false
  if @mask.get(index) is some(bits) { (byte & bits) == (wanted & bits) } else { byte == wanted }
}
