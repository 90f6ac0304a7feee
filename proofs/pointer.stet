// Lemmas about why more bytes don't change where a pointer leads.

part of pointer

// More bytes don't move a destination, though the data may turn out to end before it.
pub proof fn destination_lasts(earlier: View, later: View, start: Int, pointers: [Pointer]) {
  require later.extends(earlier), 0 <= start
  decreases pointers.size

  spec before = destination(earlier, start, pointers)
  spec after = destination(later, start, pointers)

  claim before is :open(_, _)
    or after == before
    or (after == :nowhere and before is :at(at) and at >= later.end())

  if pointers.first() is some(first) {
    target_lasts(earlier, later, start, first)
    if first.target(earlier, start) is :at(next) {
      destination_lasts(earlier, later, next, pointers[1..])
    }
  }
}

proof fn target_lasts(earlier: View, later: View, start: Int, pointer: Pointer) {
  require later.extends(earlier), 0 <= start

  spec before = pointer.target(earlier, start)
  spec after = pointer.target(later, start)

  claim before is :open(_, _)
    or after == before
    or (after == :nowhere and before is :at(at) and at >= later.end())
}
