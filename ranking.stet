// Works out which types the contents favor, and which bytes could still change that. Nothing here
// sees the file's name.

import ./hierarchy { Entry }
import ./signature { Status, earlier }
import ./view { Range, View }

const ruled_out = Status { alternative: none, need: none }

// Returns each type's status, counting its ancestors' signatures as part of its own.
pub fn check_types(entries: [Entry], view: View) -> List<Status> {
  var statuses = List<Status>()
  for entry in entries {
    status = if entry.parent is some(parent) {
      check_subtype(entry, statuses[parent], view)
    } else {
      entry.signature.check(view)
    }

    statuses.push(status)
  }

  statuses
}

// A subtype is tested even while its parent is open, since that may rule it out.
fn check_subtype(entry: Entry, parent: Status, view: View) -> Status {
  if parent == ruled_out { return ruled_out }
  own = entry.signature.check(view)
  if own == ruled_out { return ruled_out }

  Status {
    alternative: if parent.alternative is none { none } else { own.alternative },
    need: earlier(parent.need, own.need),
  }
}

// Returns the indexes, in order, of the matching types that no other matching type outranks.
pub fn leaders(entries: [Entry], statuses: [Status]) -> List<Size> {
  var best = List<Size>()
  for index, status in statuses {
    if status.alternative is none { continue }
    if best.first() is some(leader) {
      if entries[index].rank < entries[leader].rank { continue }
      if entries[leader].rank < entries[index].rank { best.clear() }
    }

    best.push(index)
  }

  best
}

// Returns the next range that's needed by a type that could still beat or tie with the leader.
pub fn next_need(entries: [Entry], statuses: [Status], leader: Size?) -> Range? {
  var need: Range? = none
  for index, status in statuses {
    if status.need is none { continue }
    if leader is some(best) and entries[index].rank < entries[best].rank { continue }
    need = earlier(need, status.need)
  }

  need
}
