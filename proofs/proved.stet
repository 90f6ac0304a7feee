// The measures by which the loops in proved.stet's laws are shown to make progress.

part of proved

// How many of the first `size` bytes are missing.
spec fn unseen_count(seen: Sample, size: Int) -> Int {
  decreases max(0, size)
  claim result >= 0

  if size <= 0 { return 0 }
  unseen_count(seen, size - 1) + if seen.byte(size - 1) is none { 1 } else { 0 }
}

proof fn fewer_are_unseen(earlier: Sample, later: Sample, at: Int, size: Int) {
  require every offset in 0..size {
    earlier.byte(offset) is none or later.byte(offset) is not none
  }

  require earlier.byte(at) is none, later.byte(at) is not none
  decreases max(0, size)
  claim unseen_count(later, size) + (if 0 <= at < size { 1 } else { 0 })
    <= unseen_count(earlier, size)

  if size > 0 { fewer_are_unseen(earlier, later, at, size - 1) }
}

// How much of its window a search has been through, if it isn't settled.
spec fn depth(pattern: Pattern, from: Int, to: Int, is_backward: Bool, seen: Sample) -> Int? {
  end = min(to, seen.end)
  if is_backward {
    :open(at, size) = pattern.last_place(:partial(seen), from, end) else return none
    end - (at + size)
  } else {
    :open(at, _) = pattern.first_place(:partial(seen), from, end) else return none
    at - from
  }
}
