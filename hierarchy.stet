// Arranges signatures into families of types and subtypes, and ranks them.

part proofs/hierarchy

import ./signature { Signature }

// Each case holds the name of the signature that's at fault.
pub type InvalidTable =
  | duplicate_name(Text)
  | no_alternatives(Text)
  | unknown_parent(Text)
  | parent_cycle(Text)
  | no_previous_test(Text)

pub InvalidTable is Shown {
  fn text(self) -> Text {
    match self {
      :duplicate_name(name) => "there's more than one signature named {name}"
      :no_alternatives(name) => "{name} has no alternatives, so it could never match"
      :unknown_parent(name) => "the parent of {name} isn't in the table"
      :parent_cycle(name) => "{name} is its own ancestor"
      :no_previous_test(name) => "an alternative of {name} begins with a test from the previous one"
    }
  }
}

pub data Entry {
  signature: Signature,

  // The index of the parent's entry.
  parent: Size?,

  // The priorities of the type's ancestors, from the root down, and then its own. Lists compare
  // like words in a dictionary, so a subtype outranks its parent, and equal lists are a tie.
  rank: List<Int>,
}

// Returns an entry for each signature. Parents come before their subtypes, and types of the same
// depth, which are the only ones that can tie, stay in the order in which they were listed.
pub fn arrange(signatures: [Signature]) -> List<Entry> fails InvalidTable {
  claim succeeds == is_valid_table(signatures)
  claim if succeeds {
    is_arranged(result) and keeps_listing_order(result, signatures)
  }

  claim if succeeds {
    is_permutation(result.map(entry => entry.signature), signatures)
  }

  claim never panics
  claim terminates

  var entries = List<Entry>(), placed = Map<Text, Size>()
  ordered = parents_first(signatures)
  for position, signature in ordered {
    invariant is_arranged(entries) and entries.map(entry => entry.signature) == ordered[..position]
    invariant every name, index in placed {
      index < entries.size and entries[index].signature.name == name
    }

    invariant every entry in entries { placed.has(entry.signature.name) }
    invariant every entry in entries { has_depth(entry.signature, entry.rank.size - 1, signatures) }

    proof parent_is_earlier(ordered, signatures, position)
    parent = signature.parent.map(name => placed.get(name) else panic("a parent came too late"))
    var rank = if parent is some(index) { copy entries[index].rank } else { List<Int>() }
    rank.push(signature.priority)
    prove has_depth(signature, rank.size - 1, signatures) by {
      if parent is some(index) {
        depth_follows_parent(signature, entries[index].signature, rank.size - 2, signatures)
      }
    }

    placed[signature.name] = entries.size
    entries.push(Entry { signature, parent, rank })
  }

  entries
}

// Returns the indexes of a type's ancestors, from the root down, and then its own.
pub fn lineage(entries: [Entry], index: Size) -> List<Size> {
  proved require is_arranged(entries) and index < entries.size
  claim result == line(entries, index)

  var upward: List<Size> = [index], current = index
  while entries[current].parent is some(parent) {
    invariant current < entries.size and upward.size > 0 and upward[upward.size - 1] == current
    invariant line(entries, index) == line(entries, current) + upward[..upward.size - 1].reversed()
    decreases current

    upward.push(parent)
    current = parent
  }

  upward.reversed()
}

fn parents_first(signatures: [Signature]) -> List<Signature> fails InvalidTable {
  claim succeeds == is_valid_table(signatures)
  claim if succeeds { is_permutation(result, signatures) }
  claim if succeeds { is_by_depth(result, signatures) }

  var by_name = Map<Text, Size>()
  for index, signature in signatures {
    invariant is_index(by_name, signatures[..index]) and are_well_formed(signatures[..index])

    if by_name.has(signature.name) { fail :duplicate_name(signature.name) }
    if signature.any_of.is_empty() { fail :no_alternatives(signature.name) }
    if signature.any_of.any(tests => tests.first() is some(first) and first.needs_previous()) {
      fail :no_previous_test(signature.name)
    }

    by_name[signature.name] = index
  }

  signatures.sorted_by(signature => depth(signature, signatures, by_name))
}

// Returns how many ancestors a type has.
fn depth(start: Signature, signatures: [Signature], by_name: Map<Text, Size>) -> Size
    fails InvalidTable {
  proved require is_index(by_name, signatures) and are_well_formed(signatures)
  claim succeeds == any count in 0..signatures.size { has_depth(start, count, signatures) }
  claim if succeeds { has_depth(start, result, signatures) }

  var current: read Signature = start
  for count in 0..signatures.size {
    // The walk has gone `count` steps up from the start.
    invariant every total in 0..signatures.size {
      has_depth(start, total, signatures) == has_depth(current, total - count, signatures)
    }

    parent = current.parent else return count
    current = signatures[by_name.get(parent) else fail :unknown_parent(current.name)]
  }

  // A walk with as many steps as there are types has entered a cycle, so this type is on it.
  fail :parent_cycle(current.name)
}

// The claims are written in terms of these definitions.

// Every type has its own name, an alternative, and a line of parents that ends at a root. A line
// with as many parents as there are types would have to repeat one, and so never end. No
// alternative begins with a test that counts from the previous one.
pub spec fn is_valid_table(signatures: [Signature]) -> Bool {
  are_well_formed(signatures) and every signature in signatures {
    any count in 0..signatures.size { has_depth(signature, count, signatures) }
  }
}

spec fn are_well_formed(signatures: [Signature]) -> Bool {
  every index, signature in signatures {
    signature.any_of.size > 0
      and (every tests in signature.any_of { tests.size == 0 or not tests[0].is_chained() })
      and every other in 0..index { signatures[other].name != signature.name }
  }
}

// Whether following a type's parents reaches a root after just this many steps.
spec fn has_depth(signature: Signature, count: Int, signatures: [Signature]) -> Bool {
  decreases max(0, count)
  claim if result { count >= 0 }

  name = signature.parent else return count == 0
  parent = signatures.find_where(other => other.name == name) else return false
  count > 0 and has_depth(signatures[parent], count - 1, signatures)
}

// Types of equal rank, which tie if they both match, are in the order in which they were listed.
pub spec fn keeps_listing_order(entries: [Entry], signatures: [Signature]) -> Bool {
  every j in 0..entries.size {
    every i in 0..j {
      if entries[i].rank == entries[j].rank {
        appears_before(signatures, entries[i].signature, entries[j].signature)
      }
    }
  }
}

spec fn is_by_depth(ordered: [Signature], signatures: [Signature]) -> Bool {
  every j in 0..ordered.size {
    every i in 0..j { belongs_before(ordered[i], ordered[j], signatures) }
  }
}

spec fn belongs_before(a: Signature, b: Signature, signatures: [Signature]) -> Bool {
  every m in 0..signatures.size {
    every n in 0..signatures.size {
      if has_depth(a, m, signatures) and has_depth(b, n, signatures) {
        m < n or (m == n and appears_before(signatures, a, b))
      }
    }
  }
}

spec fn is_index(by_name: Map<Text, Size>, signatures: [Signature]) -> Bool {
  (every name, index in by_name { index < signatures.size and signatures[index].name == name })
    and every signature in signatures { by_name.has(signature.name) }
}

// Each entry comes after the parent that its signature names, and adds its priority to that rank.
pub spec fn is_arranged(entries: [Entry]) -> Bool {
  every index, entry in entries {
    if entry.parent is some(parent) {
      parent < index
        and entry.signature.parent == entries[parent].signature.name
        and entry.rank == entries[parent].rank + [entry.signature.priority]
    } else {
      entry.signature.parent is none and entry.rank == [entry.signature.priority]
    }
  }
}

// A type's ancestors, from the root down, and then the type itself.
pub spec fn line(entries: [Entry], index: Int) -> [Int] {
  decreases max(0, index)
  claim result.size > 0 and result[result.size - 1] == index
  claim if index >= 0 {
    every member in result { 0 <= member <= index }
  }

  if entries.get(index)?.parent is some(parent) and parent < index {
    line(entries, parent) + [index]
  } else {
    [index]
  }
}
