// Lemmas about each type's line of ancestors, and how long it is.

part of hierarchy

proof fn depth_is_unique(signature: Signature, m: Int, n: Int, signatures: [Signature]) {
  about has_depth(signature, m, signatures), has_depth(signature, n, signatures)

  decreases max(0, m)

  claim if has_depth(signature, m, signatures) and has_depth(signature, n, signatures) { m == n }
}

// A parent is one step nearer the root, so it's sorted before its subtype.
proof fn parent_is_earlier(ordered: [Signature], signatures: [Signature], position: Int) {
  require is_valid_table(signatures), is_permutation(ordered, signatures)
  require is_by_depth(ordered, signatures), 0 <= position < ordered.size
  claim if ordered[position].parent is some(name) {
    any index in 0..position { ordered[index].name == name }
  }
}

// The next entry's rank is one longer than its parent's, just as its line is.
proof fn depth_follows_parent(
  child: Signature,
  parent: Signature,
  count: Int,
  signatures: [Signature],
) {
  require are_well_formed(signatures), signatures.has(parent), child.parent == parent.name
  require has_depth(parent, count, signatures)
  claim has_depth(child, count + 1, signatures)
}

// The ancestors of a type's ancestor are its own too.
pub proof fn ancestors_share_line(entries: [Entry], index: Int, member: Int) {
  require line(entries, index).has(member)
  decreases max(0, index)
  claim line(entries, member).is_prefix_of(line(entries, index))

  if member != index and entries.get(index)?.parent is some(parent) and parent < index {
    ancestors_share_line(entries, parent, member)
  }
}
