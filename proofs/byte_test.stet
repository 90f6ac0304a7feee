// Lemmas about how a test's answer changes as more is seen.

part of byte_test

// Once a test has passed or failed, more bytes and the size leave it as it is, if the same goes for
// the previous test, whose answers are `before` and `after`.
pub proof fn answer_lasts(
  byte_test: Test,
  earlier: View,
  later: View,
  before: Answer,
  after: Answer,
) {
  require later.extends(earlier), not before.is_settled() or after == before
  claim if byte_test.answer(earlier, before).is_settled() {
    byte_test.answer(later, after) == byte_test.answer(earlier, before)
  }

  if byte_test.origin(earlier, before) is :at(at) {
    if at >= 0 { destination_lasts(earlier, later, at, byte_test.via) }
    if destination(earlier, at, byte_test.via) is :at(from) {
      spec to = from + byte_test.window
      search_lasts(byte_test.pattern, earlier, later, max(from, 0), to)
      backward_search_lasts(byte_test.pattern, earlier, later, max(from, 0), min(to, earlier.end()))
    }
  }
}

// Before a test from the start with no pointers asked for a range, it asked for one that began no
// later.
pub proof fn answer_moves_on(
  byte_test: Test,
  earlier: View,
  later: View,
  before: Answer,
  after: Answer,
  second: Range,
) {
  require later.extends(earlier), byte_test.is_direct()
  require byte_test.answer(later, after).asks_for(:bytes(second))
  claim any first: Range {
    byte_test.answer(earlier, before).asks_for(:bytes(first)) and first.at <= second.at
  }

  if byte_test.offset is :from_start(from) {
    search_lasts(byte_test.pattern, earlier, later, from, from + byte_test.window)
    search_moves_on(byte_test.pattern, earlier, later, from, from + byte_test.window)
  }

  if byte_test.answer(earlier, before) is :open(at, size) {
    prove byte_test.answer(earlier, before).asks_for(:bytes(Range { at, size }))
  }
}

// On a whole file, a test's search finds a place just if the bytes are in its window.
pub proof fn window_decides(byte_test: Test, file: [u8], from: Int) {
  claim if byte_test.is_in_window(file, from) {
    byte_test.place(:whole(file), from) is :at(_)
  } else {
    byte_test.place(:whole(file), from) == :nowhere
  }

  file_decides(byte_test.pattern, file, max(from, 0), min(from + byte_test.window, file.size))
}
