// One test of a signature: some bytes, and where to look for them.

import ./pattern { Pattern, search_lasts }
import ./pointer { Pointer, destination, destination_lasts, follow_all }
import ./view { Answer, Outcome, View }

pub table InvalidTest | message: Str {
  no_bytes            | "a test has no bytes to look for"
  wrong_mask_size     | "a test's mask isn't the same size as its bytes"
  window_too_small    | "a test's window is too small to hold its bytes"
}

pub InvalidTest is Shown {
  fn text(self) -> Text { @message }
}

pub type Test { pattern: Pattern, at: Size, via: List<Pointer>, window: Size }

// Makes a test that passes if the data has `bytes` at the offset `at`.
// - `mask`: only the bits that are set in it are compared.
// - `window`: the bytes may lie anywhere in this many, counting from the offset.
// - `via`: `at` holds a pointer to the offset, or the first of a chain of pointers.
pub fn Test.new(
  bytes: [u8],
  at: Size = 0,
  mask: [u8] = [],
  window: Size? = none,
  via: [Pointer] = [],
) -> Test fails InvalidTest {
  claim succeeds
    == (0 < bytes.size <= (window else bytes.size) and (mask.is_empty() or mask.size == bytes.size))

  claim if succeeds {
    result.pattern.bytes == bytes
      and result.pattern.mask == mask
      and result.at == at
      and result.via == via
      and result.window == (window else bytes.size)
  }

  if bytes.is_empty() { fail :no_bytes }
  if not mask.is_empty() and mask.size != bytes.size { fail :wrong_mask_size }
  if window is some(size) and size < bytes.size { fail :window_too_small }

  Test { pattern: Pattern(bytes, mask), at, via, window: window else bytes.size }
}

// Returns how many bytes a match covers.
internal fn Test.size(self) -> Size { @pattern.bytes.size }

// Looks for the first place at which the test passes.
internal fn Test.check(self, view: View) -> Outcome {
  claim result.gives(@answer(view), view)

  place = follow_all(view, @at, @via)
  :found(from) = place else return place
  @pattern.search(view, from, min(from + @window, view.end()))
}

// Where the test first passes, which is what the claims say that `check` returns.
internal spec fn Test.answer(self, view: View) -> Answer {
  :at(from) = destination(view, @at, @via) else return destination(view, @at, @via)
  @pattern.first_place(view, from, min(from + @window, view.end()))
}

// How many bytes the test was made from, which is what the claims say that its evidence covers.
internal spec fn Test.byte_count(self) -> Int { @pattern.bytes.size }

// Once a test has passed or failed, more bytes leave it as it is.
pub proof fn answer_lasts(byte_test: Test, earlier: View, later: View) {
  require later.extends(earlier)
  claim byte_test.answer(earlier) is :open(_, _)
    or byte_test.answer(later) == byte_test.answer(earlier)

  destination_lasts(earlier, later, byte_test.at, byte_test.via)
  if destination(earlier, byte_test.at, byte_test.via) is :at(from) {
    search_lasts(byte_test.pattern, earlier, later, from, from + byte_test.window)
  }
}
