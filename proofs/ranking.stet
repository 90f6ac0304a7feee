// Lemmas about the leaders, and why more bytes can't change them.

part of ranking

// To know whether a type is beaten, it's enough to compare it with the first leader.
pub proof fn leaders_are_right(leaders: [Size], entries: [Entry], statuses: [Status], view: View) {
  require are_statuses(statuses, entries, view), are_leaders(leaders, entries, statuses)
  claim every index in 0..entries.size {
    is_beaten(entries, index, view) == (leaders.size > 0 and outranks(entries, leaders[0], index))
  }

  claim leaders == all_leaders(entries, view)

  prove every index, status in statuses {
    type_matches(entries, index, view) == (status.alternative is not none)
  }

  spec all = all_leaders(entries, view)
  prove every index in leaders { all.has(index) } by {
    prove range_list(0, entries.size)[index] == index
  }

  same_members_sorted(leaders, all, (a, b) => a < b)
}

// Once a view is decided, more bytes leave it decided, with the same leaders.
pub proof fn decision_lasts(entries: [Entry], before: View, after: View) {
  require after.extends(before), is_decided(entries, before)
  claim is_decided(entries, after)
  claim every index in 0..entries.size {
    is_leader(entries, index, after) == is_leader(entries, index, before)
  }

  types_last(entries, before, after)

  prove every index in 0..entries.size {
    is_beaten(entries, index, after) == is_beaten(entries, index, before)
  } by {
    prove every other in 0..entries.size {
      if type_matches(entries, other, after) and outranks(entries, other, index) {
        is_beaten(entries, index, before)
      }
    } by {
      prove type_matches(entries, other, before) or is_beaten(entries, other, before)
      prove every top in 0..entries.size {
        if outranks(entries, top, other) { outranks(entries, top, index) }
      }
    }
  }
}

spec fn type_lasts(entries: [Entry], index: Int, before: View, after: View) -> Bool {
  (not type_matches(entries, index, before) or type_matches(entries, index, after))
    and (is_open(entries, index, before)
      or (not is_open(entries, index, after)
        and type_matches(entries, index, after) == type_matches(entries, index, before)))
}

proof fn types_last(entries: [Entry], before: View, after: View) {
  require after.extends(before)
  claim every index in 0..entries.size { type_lasts(entries, index, before, after) }

  prove every entry in entries {
    (entry.signature.first_pass(before) is none or entry.signature.first_pass(after) is not none)
      and (not entry.signature.is_settled(before)
        or (entry.signature.is_settled(after)
          and entry.signature.first_pass(after) == entry.signature.first_pass(before)))
  } by {
    signature_lasts(entry.signature, before, after)
  }
}

// A type that could matter later could matter before too, and then wanted something no further on.
pub proof fn next_moves_on(
  entries: [Entry],
  before: View,
  after: View,
  first: Range,
  second: Range,
) {
  require after.extends(before), every entry in entries { entry.signature.is_direct() }
  require is_next(:bytes(first), entries, before), is_next(:bytes(second), entries, after)
  claim first.at <= second.at

  types_last(entries, before, after)

  prove every index in 0..entries.size {
    if type_wants(entries, index, :bytes(second), after) and not is_beaten(entries, index, after) {
      first.at <= second.at
    }
  } by {
    // A type never reopens, and one that's beaten stays so.
    prove is_open(entries, index, before) and not is_beaten(entries, index, before)
    prove every member in line(entries, index) {
      if entries.get(member) is some(entry) and entry.signature.wants(:bytes(second), after) {
        first.at <= second.at
      }
    } by {
      wants_move_on(entries[member].signature, before, after, second)
      prove every range: Range {
        if entries[member].signature.wants(:bytes(range), before) {
          could_matter(:bytes(range), entries, before)
        }
      }
    }
  }
}

// If a type matches, each type in its line has a status that says which alternative passed.
pub proof fn line_has_passed(statuses: [Status], entries: [Entry], index: Size, view: View) {
  require are_statuses(statuses, entries, view),
    index < entries.size,
    type_matches(entries, index, view)
  claim every member in line(entries, index) {
    statuses[member].alternative is some(passed)
      and entries[member].signature.first_pass(view) == passed
  } by {
    // An ancestor's line is the beginning of this one, so the ancestor matches too.
    ancestors_share_line(entries, index, member)
  }
}
