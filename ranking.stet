// Works out which types the contents favor, and what could still change that. Nothing here sees the
// file's name.

part proofs/ranking

import ./hierarchy { Entry, ancestors_share_line, is_arranged, line }
import ./signature { Status, first_need, goes_first, signature_lasts, wants_move_on }
import ./view { Need, Range, View }

const ruled_out = Status { alternative: none, need: none }

// Returns each type's status, counting its ancestors' signatures as part of its own.
pub fn check_types(entries: [Entry], view: View) -> List<Status> {
  proved require is_arranged(entries)
  claim are_statuses(result, entries, view)
  claim every index, status in result { is_first_wanted(status.need, entries, index, view) }

  var statuses = List<Status>()
  for index, entry in entries {
    invariant statuses.size == index
    invariant every done, known in statuses { is_status(known, entries, done, view) }
    invariant every done, known in statuses { is_first_wanted(known.need, entries, done, view) }

    status = if entry.parent is some(parent) {
      check_subtype(entry, statuses[parent], view)
    } else {
      entry.signature.check(view)
    }

    prove is_status(status, entries, index, view)
    prove is_first_wanted(status.need, entries, index, view)
    statuses.push(status)
  }

  statuses
}

// A subtype is tested even while its parent is open, since that may rule it out.
fn check_subtype(entry: Entry, parent: Status, view: View) -> Status {
  if parent == ruled_out { return ruled_out }
  own = entry.signature.check(view)
  if own == ruled_out { return ruled_out }

  Status {
    alternative: if parent.alternative is none { none } else { own.alternative },
    need: first_need(parent.need, own.need),
  }
}

// Returns the indexes, in order, of the matching types that no other matching type outranks.
pub fn leaders(entries: [Entry], statuses: [Status]) -> List<Size> {
  proved require statuses.size == entries.size
  claim are_leaders(result, entries, statuses)

  var best = List<Size>()
  for index, status in statuses {
    invariant are_leaders(best, entries, statuses[..index])

    if status.alternative is none { continue }
    if best.first() is some(leader) {
      if entries[index].rank < entries[leader].rank { continue }
      if entries[leader].rank < entries[index].rank { best.clear() }
    }

    best.push(index)
  }

  best
}

// Returns the next request of a type that could still beat or tie with the leader.
pub fn next_need(entries: [Entry], statuses: [Status], leader: Size?) -> Need? {
  proved require statuses.size == entries.size and (leader else -1) < entries.size
  claim if result is some(wanted) {
    any index, status in statuses { status.need == wanted and not trails(entries, leader, index) }
  }

  claim every index, status in statuses {
    if status.need is some(wanted) { trails(entries, leader, index) or goes_first(result, wanted) }
  }

  var need: Need? = none
  for index, status in statuses {
    if status.need is none { continue }
    if leader is some(best) and entries[index].rank < entries[best].rank { continue }
    need = first_need(need, status.need)
  }

  need
}

// The claims are written in terms of these definitions.

// A type matches if its own signature does, and so does each of its ancestors'.
pub spec fn type_matches(entries: [Entry], index: Int, view: View) -> Bool {
  every member in line(entries, index) {
    entries.get(member) is some(entry) and entry.signature.first_pass(view) is not none
  }
}

// A type is open while one of those signatures is unsettled, unless another is ruled out.
pub spec fn is_open(entries: [Entry], index: Int, view: View) -> Bool {
  not is_ruled_out(entries, index, view) and not is_settled(entries, index, view)
}

pub spec fn is_settled(entries: [Entry], index: Int, view: View) -> Bool {
  every member in line(entries, index) {
    entries.get(member) is some(entry) and entry.signature.is_settled(view)
  }
}

spec fn is_ruled_out(entries: [Entry], index: Int, view: View) -> Bool {
  any member in line(entries, index) {
    entries.get(member) is some(entry)
      and entry.signature.is_settled(view)
      and entry.signature.first_pass(view) is none
  }
}

// A leader is a type that matches, and that no matching type outranks.
pub spec fn is_leader(entries: [Entry], index: Int, view: View) -> Bool {
  0 <= index < entries.size
    and type_matches(entries, index, view)
    and not is_beaten(entries, index, view)
}

pub spec fn all_leaders(entries: [Entry], view: View) -> [Int] {
  range_list(0, entries.size).filter(index => is_leader(entries, index, view))
}

// Whether every type that's still open has already been beaten.
pub spec fn is_decided(entries: [Entry], view: View) -> Bool {
  every index in 0..entries.size {
    not is_open(entries, index, view) or is_beaten(entries, index, view)
  }
}

// The next request goes before all others that are wanted by a type that isn't yet beaten.
pub spec fn is_next(wanted: Need, entries: [Entry], view: View) -> Bool {
  opaque

  could_matter(wanted, entries, view) and every other: Need {
    if could_matter(other, entries, view) { goes_first(wanted, other) }
  }
}

spec fn could_matter(wanted: Need, entries: [Entry], view: View) -> Bool {
  any index in 0..entries.size {
    type_wants(entries, index, wanted, view) and not is_beaten(entries, index, view)
  }
}

// An open type wants what its own signature does, and what its ancestors' do.
spec fn type_wants(entries: [Entry], index: Int, wanted: Need, view: View) -> Bool {
  is_open(entries, index, view) and any member in line(entries, index) {
    entries.get(member) is some(entry) and entry.signature.wants(wanted, view)
  }
}

pub spec fn is_first_wanted(need: Need?, entries: [Entry], index: Int, view: View) -> Bool {
  (if need is some(wanted) { type_wants(entries, index, wanted, view) } else { true })
    and every other: Need {
      if type_wants(entries, index, other, view) { goes_first(need, other) }
    }
}

spec fn trails(entries: [Entry], leader: Size?, index: Int) -> Bool {
  leader is some(best) and outranks(entries, best, index)
}

spec fn is_beaten(entries: [Entry], index: Int, view: View) -> Bool {
  any other in 0..entries.size {
    type_matches(entries, other, view) and outranks(entries, other, index)
  }
}

pub spec fn outranks(entries: [Entry], higher: Int, lower: Int) -> Bool {
  entries.get(higher) is some(a) and entries.get(lower) is some(b) and b.rank < a.rank
}

pub spec fn are_statuses(statuses: [Status], entries: [Entry], view: View) -> Bool {
  statuses.size == entries.size
    and every index, status in statuses { is_status(status, entries, index, view) }
}

spec fn is_status(status: Status, entries: [Entry], index: Int, view: View) -> Bool {
  entry = entries.get(index) else return false
  passed = if type_matches(entries, index, view) { entry.signature.first_pass(view) } else { none }
  status.alternative == passed
    and (status.need is not none) == is_open(entries, index, view)
    and if status.need is some(wanted) { view.lacks(wanted) } else { true }
}

pub spec fn are_leaders(leaders: [Size], entries: [Entry], statuses: [Status]) -> Bool {
  (every i in 0..leaders.size {
    every j in 0..i { leaders[j] < leaders[i] }
  })
    and (every index in leaders {
      index < statuses.size and statuses[index].alternative is not none
    })
    and (every index in leaders { entries.get(index)?.rank == entries.get(leaders[0])?.rank })
    and every index, status in statuses {
      status.alternative is none
        or leaders.has(index)
        or (leaders.size > 0 and outranks(entries, leaders[0], index))
    }
}
