// One test of a signature: some bytes, where to look for them, and whether they should be there.

part proofs/byte_test

import ./pattern { Pattern, backward_search_lasts, file_decides, search_lasts, search_moves_on }
import ./pointer { Pointer, destination, destination_lasts, follow_all }
import ./sample { max_size }
import ./view { Answer, Outcome, Range, View }

pub table InvalidTest | message: Str {
  no_bytes            | "a test has no bytes to look for"
  wrong_mask_size     | "a test's mask isn't the same size as its bytes"
  window_too_small    | "a test's window is too small to hold its bytes"
}

pub InvalidTest is Shown {
  fn text(self) -> Text { @message }
}

// Where a test's window begins, or its first pointer if it has any.
type Offset = from_start(Size) | from_end(Size) | from_previous(Int)

pub type Test {
  pattern: Pattern,
  offset: Offset,
  via: List<Pointer>,
  window: Size,
  is_for_absence: Bool = false,
}

// Makes a test that passes if the data has `bytes` at the offset `at`.
// - `mask`: only the bits that are set in it are compared.
// - `window`: the bytes may lie anywhere in this many, counting from the offset.
// - `via`: `at` holds a pointer to the offset, or the first of a chain of pointers.
pub fn Test.new(
  bytes: [u8],
  at: Size = 0,
  mask: [u8] = [],
  window: Size? = none,
  via: [Pointer] = [],
) -> Test fails InvalidTest {
  claim succeeds == is_valid_test(bytes, mask, window)
  claim if succeeds {
    result.is_made_from(bytes, :from_start(at), mask, window, via)
  }

  if bytes.is_empty() { fail :no_bytes }
  if not mask.is_empty() and mask.size != bytes.size { fail :wrong_mask_size }
  if window is some(size) and size < bytes.size { fail :window_too_small }

  Test {
    pattern: Pattern(bytes, mask),
    offset: :from_start(at),
    via,
    window: window else bytes.size,
  }
}

// Makes a test whose offset is a distance back from the data's size, so 128 means where the last
// 128 bytes begin. A window still runs forward from there. With no pointers, it takes its last
// match.
pub fn Test.from_end(
  bytes: [u8],
  at: Size,
  mask: [u8] = [],
  window: Size? = none,
  via: [Pointer] = [],
) -> Test fails InvalidTest {
  claim succeeds == is_valid_test(bytes, mask, window)
  claim if succeeds { result.is_made_from(bytes, :from_end(at), mask, window, via) }

  Test { ..Test(bytes, 0, mask, window, via), offset: :from_end(at) }
}

// Makes a test whose offset, which may be negative, counts from where the match of the test just
// before it begins. If it fails there, no other match of that test is tried.
pub fn Test.from_previous(
  bytes: [u8],
  at: Int,
  mask: [u8] = [],
  window: Size? = none,
  via: [Pointer] = [],
) -> Test fails InvalidTest {
  claim succeeds == is_valid_test(bytes, mask, window)
  claim if succeeds {
    result.is_made_from(bytes, :from_previous(at), mask, window, via)
  }

  Test { ..Test(bytes, 0, mask, window, via), offset: :from_previous(at) }
}

// Makes a test that looks where this one does, and passes if the bytes are nowhere in its window.
// Its match is 0 bytes at the window's start. Like any test, it fails if its offset points outside
// the data.
pub fn Test.absent(take self) -> Test {
  claim result == Test { ..self, is_for_absence: true }

  Test { ..self, is_for_absence: true }
}

internal fn Test.needs_previous(self) -> Bool { @offset is :from_previous(_) }

// Returns how many bytes a match covers.
internal fn Test.size(self) -> Size {
  if @is_for_absence { 0 } else { @pattern.bytes.size }
}

// Looks for the place at which the test passes, given the outcome of the one before it, if there is
// one. A test that counts from that one shares its outcome until it has passed, and so asks for
// nothing of its own.
internal fn Test.check(self, view: View, previous: Outcome? = none) -> Outcome {
  spec before = previous?.answer() else :nowhere

  proved require is_previous(previous, before, view)
  claim result.gives(@answer(view, before), view)

  // This counts from the start of the data, and may be before it.
  var at: Int = match @offset {
    :from_start(distance) => distance
    :from_end(distance) => (view.size() else return :needs(:size)) - distance
    :from_previous(distance) => {
      outcome = previous else return :failed  // A table that would get here is refused.
      :passed(base) = outcome else return outcome
      if distance > view.end() - base { return :failed }
      base + distance
    }
  }

  if not @via.is_empty() {
    if at < 0 { return :failed }
    place = follow_all(view, at, @via)
    :passed(target) = place else return place
    at = target
  }

  if @is_for_absence { @check_absence(view, at) } else { @search(view, at) }
}

// The window is cut to the data. One that only just holds the bytes is then too small for them.
// It's inlined because a call here costs a large table of plain tests about 4%.
inline fn Test.search(self, view: View, at: Int) -> Outcome {
  require at <= max_size
  claim result.gives(@place(view, at), view)

  if at + @window <= 0 { return :failed }
  from = max(at, 0)
  to = min(at + @window, view.end())
  if @offset is :from_end(_) and @via.is_empty() {
    @pattern.search_backward(view, from, to)
  } else {
    @pattern.search(view, from, to)
  }
}

// Passes where the plain test's search fails, provided that the data reaches the offset.
fn Test.check_absence(self, view: View, at: Int) -> Outcome {
  require at <= max_size
  proved require at >= 0 or @via.is_empty()
  proved require @offset is not :from_end(_) or view.known_size() is not none
  claim result.gives(@absence(view, at), view)

  // A window may begin where the data ends, but a pointer has to lead to a byte.
  from = max(at, 0)
  last_needed = if @via.is_empty() { from - 1 } else { from }
  if last_needed >= view.end() { return :failed }
  if last_needed < view.min_size() {
    return match @search(view, at) {
      :passed(_) => :failed
      :failed => :passed(from)
      :needs(need) => :needs(need)
    }
  }

  // The data may yet end before that byte. It's asked for along with whatever the search wants,
  // since asking for it afterward would send the caller backward.
  search = @search(view, at)
  to = if search is :needs(:bytes(range)) { range.at + range.size } else { last_needed + 1 }

  // Nothing has been seen this far on, so the search can't have got past the start of its window.
  prove every offset in last_needed..view.end() { view.byte(offset) is none }
  :needs(:bytes(Range { at: last_needed, size: to - last_needed }))
}

// The claims are written in terms of these definitions.

spec fn is_valid_test(bytes: [u8], mask: [u8], window: Size?) -> Bool {
  0 < bytes.size <= (window else bytes.size) and (mask.is_empty() or mask.size == bytes.size)
}

spec fn Test.is_made_from(
  self,
  bytes: [u8],
  offset: Offset,
  mask: [u8],
  window: Size?,
  via: [Pointer],
) -> Bool {
  @pattern.bytes == bytes
    and @pattern.mask == mask
    and @offset == offset
    and @via == via
    and @window == (window else bytes.size)
    and not @is_for_absence
}

// Whether an outcome gives the previous test's answer. With no such test, there's nowhere to count
// from.
internal spec fn is_previous(previous: Outcome?, answer: Answer, view: View) -> Bool {
  if previous is some(outcome) { outcome.gives(answer, view) } else { answer == :nowhere }
}

// Where the test passes, which is what the claims say that `check` returns.
internal spec fn Test.answer(self, view: View, previous: Answer) -> Answer {
  :at(at) = @origin(view, previous) else return @origin(view, previous)
  @answer_at(view, at)
}

// The test's offset, counted from the start of the data.
internal spec fn Test.origin(self, view: View, previous: Answer) -> Answer {
  match @offset {
    :from_start(at) => :at(at)
    :from_end(distance) => if view.known_size() is some(size) {
      :at(size - distance)
    } else {
      :unsized
    }
    :from_previous(distance) => if previous is :at(at) { :at(at + distance) } else { previous }
  }
}

spec fn Test.answer_at(self, view: View, at: Int) -> Answer {
  if at < 0 and @via.size > 0 { return :nowhere }
  :at(from) = destination(view, at, @via) else return destination(view, at, @via)
  if @is_for_absence { @absence(view, from) } else { @place(view, from) }
}

// A test for absence passes where its window begins, once the bytes are nowhere in the window and
// the data is known to go that far. That takes the byte before it, or the one a pointer leads to.
spec fn Test.absence(self, view: View, at: Int) -> Answer {
  last = if @via.size == 0 { at - 1 } else { at }
  match @place(view, at) {
    :at(_) => :nowhere
    :nowhere if last >= view.end() => :nowhere
    :nowhere => if view.goes_past(last) { :at(max(at, 0)) } else { :open(last, 1) }
    :open(_, size) if @via.size == 0 and not view.goes_past(last) => :open(last, size + 1)
    :open(_, _) | :unsized => @place(view, at)
  }
}

spec fn Test.place(self, view: View, at: Int) -> Answer {
  to = min(at + @window, view.end())
  if @offset is :from_end(_) and @via.size == 0 {
    @pattern.last_place(view, max(at, 0), to)
  } else {
    @pattern.first_place(view, max(at, 0), to)
  }
}

// How many bytes the test has to find, which is what the claims say that its evidence covers.
internal spec fn Test.byte_count(self) -> Int {
  if @is_for_absence { 0 } else { @pattern.bytes.size }
}

// Whether the test was made by `from_previous`, by which the claims say what a table may begin
// with.
internal spec fn Test.is_chained(self) -> Bool { @offset is :from_previous(_) }

internal spec fn Test.is_absence(self) -> Bool { @is_for_absence }

internal spec fn Test.has_pointers(self) -> Bool { @via.size > 0 }

internal spec fn Test.is_direct(self) -> Bool { @offset is :from_start(_) and @via.size == 0 }

// Where the window begins in a whole file, before any cut, if there's a way to get there.
internal spec fn Test.window_start(self, file: [u8], previous: Answer) -> Int? {
  :at(at) = @origin(:whole(file), previous) else return none
  if at < 0 and @via.size > 0 { return none }
  if destination(:whole(file), at, @via) is :at(from) { from } else { none }
}

internal spec fn Test.is_in_window(self, file: [u8], from: Int) -> Bool {
  any start in from..=from + @window - @pattern.bytes.size { @pattern.occurs(file, start) }
}
