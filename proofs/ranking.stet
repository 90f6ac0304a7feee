// Lemmas about the leaders, and why more bytes can't change them.

part of ranking

// To know whether a type is beaten, it's enough to compare it with the first leader.
pub proof fn leaders_are_right(leaders: [Size], entries: [Entry], statuses: [Status], view: View) {
  require are_statuses(statuses, entries, view), are_leaders(leaders, entries, statuses)
  claim every index in 0..entries.size {
    is_beaten(entries, index, view) == (leaders.size > 0 and outranks(entries, leaders[0], index))
  }

  claim leaders == all_leaders(entries, view)

  prove every index, status in statuses {
    type_matches(entries, index, view) == (status.alternative is not none)
  }

  spec all = all_leaders(entries, view)
  prove every index in leaders { all.has(index) } by {
    prove range_list(0, entries.size)[index] == index
  }

  same_members_sorted(leaders, all, (a, b) => a < b)
}

// Once a view is decided, more bytes leave it decided, with the same leaders.
pub proof fn decision_lasts(entries: [Entry], earlier: View, later: View) {
  require later.extends(earlier), is_decided(entries, earlier)
  claim is_decided(entries, later)
  claim every index in 0..entries.size {
    is_leader(entries, index, later) == is_leader(entries, index, earlier)
  }

  types_last(entries, earlier, later)

  prove every index in 0..entries.size {
    is_beaten(entries, index, later) == is_beaten(entries, index, earlier)
  } by {
    prove every other in 0..entries.size {
      if type_matches(entries, other, later) and outranks(entries, other, index) {
        is_beaten(entries, index, earlier)
      }
    } by {
      prove type_matches(entries, other, earlier) or is_beaten(entries, other, earlier)
      prove every top in 0..entries.size {
        if outranks(entries, top, other) { outranks(entries, top, index) }
      }
    }
  }
}

spec fn type_lasts(entries: [Entry], index: Int, earlier: View, later: View) -> Bool {
  (not type_matches(entries, index, earlier) or type_matches(entries, index, later))
    and (is_open(entries, index, earlier)
      or (not is_open(entries, index, later)
        and type_matches(entries, index, later) == type_matches(entries, index, earlier)))
}

proof fn types_last(entries: [Entry], earlier: View, later: View) {
  require later.extends(earlier)
  claim every index in 0..entries.size { type_lasts(entries, index, earlier, later) }

  prove every entry in entries {
    (entry.signature.first_pass(earlier) is none or entry.signature.first_pass(later) is not none)
      and (not entry.signature.is_settled(earlier)
        or (entry.signature.is_settled(later)
          and entry.signature.first_pass(later) == entry.signature.first_pass(earlier)))
  } by {
    signature_lasts(entry.signature, earlier, later)
  }
}

// A type that could matter later could matter before too, and then wanted something no further on.
pub proof fn next_moves_on(
  entries: [Entry],
  earlier: View,
  later: View,
  first: Range,
  second: Range,
) {
  require later.extends(earlier), every entry in entries { entry.signature.is_direct() }
  require is_next(:bytes(first), entries, earlier), is_next(:bytes(second), entries, later)
  claim first.at <= second.at

  types_last(entries, earlier, later)

  prove every index in 0..entries.size {
    if type_wants(entries, index, :bytes(second), later) and not is_beaten(entries, index, later) {
      first.at <= second.at
    }
  } by {
    // A type never reopens, and one that's beaten stays so.
    prove is_open(entries, index, earlier) and not is_beaten(entries, index, earlier)
    prove every member in line(entries, index) {
      if entries.get(member) is some(entry) and entry.signature.wants(:bytes(second), later) {
        first.at <= second.at
      }
    } by {
      wants_move_on(entries[member].signature, earlier, later, second)
      prove every range: Range {
        if entries[member].signature.wants(:bytes(range), earlier) {
          could_matter(:bytes(range), entries, earlier)
        }
      }
    }
  }
}

// If a type matches, each type in its line has a status that says which alternative passed.
pub proof fn line_has_passed(statuses: [Status], entries: [Entry], index: Size, view: View) {
  require are_statuses(statuses, entries, view),
    index < entries.size,
    type_matches(entries, index, view)
  claim every member in line(entries, index) {
    statuses[member].alternative is some(passed)
      and entries[member].signature.first_pass(view) == passed
  } by {
    // An ancestor's line is the beginning of this one, so the ancestor matches too.
    ancestors_share_line(entries, index, member)
  }
}
