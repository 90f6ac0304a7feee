// Lemmas about what settles a search, and how more bytes move it on.

part of pattern

// Once a search is settled, more bytes and an earlier end leave it as it is.
pub proof fn search_lasts(pattern: Pattern, earlier: View, later: View, from: Int, to: Int) {
  require later.extends(earlier), 0 <= from

  spec before = pattern.first_place(earlier, from, min(to, earlier.end()))

  claim before is :open(_, _) or pattern.first_place(later, from, min(to, later.end())) == before

  places_last(pattern, earlier, later)

  // A match is still the first place that isn't ruled out. Saying so spares the prover a long
  // search.
  if before is :at(at) {
    prove pattern.is_first_candidate(later, from, min(to, later.end()), at)
  }
}

// While it isn't settled, they only move its request forward.
pub proof fn search_moves_on(pattern: Pattern, earlier: View, later: View, from: Int, to: Int) {
  require later.extends(earlier), 0 <= from

  spec before = pattern.first_place(earlier, from, min(to, earlier.end()))
  spec after = pattern.first_place(later, from, min(to, later.end()))

  claim if before is :open(first, _) and after is :open(second, _) { first <= second }
}

// Going backward, the window has to stay where it is, as it does once the size is known.
pub proof fn backward_search_lasts(
  pattern: Pattern,
  earlier: View,
  later: View,
  from: Int,
  to: Int,
) {
  require later.extends(earlier)

  spec before = pattern.last_place(earlier, from, to)

  claim before is :open(_, _) or pattern.last_place(later, from, to) == before
}

// Once a search has all of the range that it asked for, it's settled, or else at least twice as far
// into its window, and at least 64 KB.
pub proof fn search_doubles(pattern: Pattern, earlier: View, later: View, from: Int, to: Int) {
  require later.extends(earlier), 0 <= from

  spec before = pattern.first_place(earlier, from, min(to, earlier.end()))
  spec after = pattern.first_place(later, from, min(to, later.end()))

  claim if before is :open(at, size)
      and later.has_all(at, min(at + size, later.end()))
      and after is :open(next, _) {
    next - from >= max(65_536, 2 * (at - from))
  }

  search_moves_on(pattern, earlier, later, from, to)
}

pub proof fn backward_search_doubles(
  pattern: Pattern,
  earlier: View,
  later: View,
  from: Int,
  to: Int,
) {
  require later.extends(earlier)

  spec before = pattern.last_place(earlier, from, to)
  spec after = pattern.last_place(later, from, to)

  claim if before is :open(at, size)
      and later.has_all(at, at + size)
      and after is :open(next, next_size) {
    to - (next + next_size) >= max(65_536, 2 * (to - (at + size)))
  }

  places_last(pattern, earlier, later)
}

// In either direction, a search of a whole file finds a place just if the bytes are in its window.
pub proof fn file_decides(pattern: Pattern, file: [u8], from: Int, to: Int) {
  require 0 <= from, to <= file.size

  spec first = pattern.first_place(:whole(file), from, to)
  spec last = pattern.last_place(:whole(file), from, to)

  claim if any start in from..=to - pattern.bytes.size { pattern.occurs(file, start) } {
    first is :at(_) and last is :at(_)
  } else {
    first == :nowhere and last == :nowhere
  }

  run_decides(pattern, :whole(file), 0, file)
}

// A place that's ruled out stays so, and so does one that matches.
proof fn places_last(pattern: Pattern, earlier: View, later: View) {
  require later.extends(earlier)
  claim every start: Int {
    if pattern.is_ruled_out(earlier, start) { pattern.is_ruled_out(later, start) }
  }

  claim every start: Int {
    if pattern.is_at(earlier, start) {
      pattern.is_at(later, start) and not pattern.is_ruled_out(later, start)
    }
  }
}

// A place that lies wholly in a run of seen bytes is decided by that run.
proof fn run_decides(pattern: Pattern, view: View, start: Int, run: [u8]) {
  require every index, byte in run { view.byte(start + index) == byte }
  claim every at in start..start + run.size - pattern.bytes.size + 1 {
    pattern.is_at(view, at) == pattern.occurs(run, at - start)
      and pattern.is_ruled_out(view, at) != pattern.occurs(run, at - start)
  }
}
