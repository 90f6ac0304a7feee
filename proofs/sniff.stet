// Lemmas about verdicts and matches, for the laws in proved.stet.

part of sniff

internal proof fn verdict_lasts(
  sniffer: Sniffer,
  earlier: View,
  later: View,
  file_name: [u8],
  before: Verdict,
  after: Verdict,
) {
  require later.extends(earlier)
  require sniffer.is_verdict(before, earlier, file_name),
    sniffer.is_verdict(after, later, file_name)
  claim if before is :final(_) { after == before }

  if before is :final(a) {
    ranking.decision_lasts(sniffer.entries, earlier, later)
    if after is :final(b) { best_lasts(sniffer, earlier, later, file_name, a, b) }
  }
}

internal proof fn final_is_best(
  sniffer: Sniffer,
  earlier: View,
  later: View,
  file_name: [u8],
  verdict: Verdict,
  best: Match?,
) {
  require later.extends(earlier)
  require sniffer.is_verdict(verdict, earlier, file_name), sniffer.is_best(best, later, file_name)
  claim if verdict is :final(before) { before == best }

  if verdict is :final(before) { best_lasts(sniffer, earlier, later, file_name, before, best) }
}

proof fn best_lasts(
  sniffer: Sniffer,
  earlier: View,
  later: View,
  file_name: [u8],
  before: Match?,
  after: Match?,
) {
  require later.extends(earlier), is_decided(sniffer.entries, earlier)
  require sniffer.is_best(before, earlier, file_name), sniffer.is_best(after, later, file_name)
  claim before == after

  leaders_last(sniffer.entries, earlier, later)
  if before is some(a) and after is some(b) {
    spec indexes = range_list(0, sniffer.entries.size)
    spec winner = indexes.find_where(index => sniffer.reports(a, index, earlier, file_name))
    spec other = indexes.find_where(index => sniffer.reports(b, index, later, file_name))

    // Each index is at its own position in the list.
    prove every index in 0..sniffer.entries.size { indexes[index] == index }

    // Each match reports some type, so both searches find one.
    prove winner is not none and other is not none
    if winner is some(i) and other is some(j) {
      report_lasts(sniffer, earlier, later, file_name, a, i, b, j)
    }
  }
}

proof fn leaders_last(entries: [Entry], earlier: View, later: View) {
  require later.extends(earlier), is_decided(entries, earlier)
  claim ranking.all_leaders(entries, earlier) == ranking.all_leaders(entries, later)

  ranking.decision_lasts(entries, earlier, later)

  // The same types lead in both views. Citing this spares the prover a long search.
  filter_same(
    range_list(0, entries.size),
    index => is_leader(entries, index, earlier),
    index => is_leader(entries, index, later),
  )
}

proof fn report_lasts(
  sniffer: Sniffer,
  earlier: View,
  later: View,
  file_name: [u8],
  before: Match,
  winner: Int,
  after: Match,
  other: Int,
) {
  require later.extends(earlier), is_decided(sniffer.entries, earlier)
  require ranking.all_leaders(sniffer.entries, earlier)
    == ranking.all_leaders(sniffer.entries, later)
  require sniffer.reports(before, winner, earlier, file_name),
    sniffer.reports(after, other, later, file_name)
  claim before == after

  prove is_leader(sniffer.entries, winner, earlier)

  line_evidence_lasts(sniffer, winner, earlier, later, before.evidence, after.evidence)
}

proof fn line_evidence_lasts(
  sniffer: Sniffer,
  index: Int,
  earlier: View,
  later: View,
  before: [Evidence],
  after: [Evidence],
) {
  require later.extends(earlier), ranking.is_settled(sniffer.entries, index, earlier)
  require sniffer.is_evidence(before, index, earlier), sniffer.is_evidence(after, index, later)
  claim before == after

  prove every depth, member in line(sniffer.entries, index) { before[depth] == after[depth] } by {
    signature.evidence_lasts(
      sniffer.entries[member].signature,
      earlier,
      later,
      before[depth],
      after[depth],
    )
  }
}

internal proof fn request_moves_on(
  sniffer: Sniffer,
  signatures: [Signature],
  earlier: View,
  later: View,
  first: Range,
  second: Range,
) {
  require sniffer.is_made_from(signatures), every listed in signatures { listed.is_direct() }
  require later.extends(earlier)
  require sniffer.is_request(:bytes(first), earlier), sniffer.is_request(:bytes(second), later)
  claim first.at <= second.at

  ranking.next_moves_on(sniffer.entries, earlier, later, first, second)
}

internal proof fn ties_are_listed(
  sniffer: Sniffer,
  signatures: [Signature],
  found: Match,
  data: View,
  file_name: [u8],
) {
  require sniffer.is_made_from(signatures), sniffer.is_best(found, data, file_name)
  claim are_listed_in_order(found, signatures, file_name)

  prove every winner in 0..sniffer.entries.size {
    if sniffer.reports(found, winner, data, file_name) {
      are_listed_in_order(found, signatures, file_name)
    }
  } by {
    report_is_listed(sniffer, signatures, found, winner, data, file_name)
  }
}

proof fn report_is_listed(
  sniffer: Sniffer,
  signatures: [Signature],
  found: Match,
  winner: Int,
  data: View,
  file_name: [u8],
) {
  require sniffer.is_made_from(signatures), sniffer.reports(found, winner, data, file_name)
  claim are_listed_in_order(found, signatures, file_name)

  spec leaders = ranking.all_leaders(sniffer.entries, data)
  spec rivals = leaders.filter(index => index != winner)
  prove every a in leaders {
    every b in leaders {
      if a < b {
        is_listed_before(signatures, sniffer.name_of(a), sniffer.name_of(b))
      }
    }
  } by {
    leaders_are_listed(sniffer, signatures, a, b, data)
  }

  prove every rival in leaders {
    if sniffer.fit(winner, file_name) > sniffer.fit(rival, file_name) {
      fits_better(signatures, sniffer.name_of(winner), sniffer.name_of(rival), file_name)
    }
  } by {
    hints_are_kept(sniffer, signatures, winner, rival, file_name)
  }

  prove leaders.strictly_sorted((a, b) => a < b)
  prove rivals.strictly_sorted((a, b) => a < b)
  prove every i, index in rivals { found.tied_with[i] == sniffer.name_of(index) }
}

// Two leaders have the same rank, so building the table kept them in order.
proof fn leaders_are_listed(sniffer: Sniffer, signatures: [Signature], a: Int, b: Int, data: View) {
  require sniffer.is_made_from(signatures), a < b
  require is_leader(sniffer.entries, a, data), is_leader(sniffer.entries, b, data)
  claim is_listed_before(signatures, sniffer.name_of(a), sniffer.name_of(b))
}

// Each entry has the name and the hints of one of the caller's signatures.
proof fn hints_are_kept(
  sniffer: Sniffer,
  signatures: [Signature],
  a: Int,
  b: Int,
  file_name: [u8],
) {
  require sniffer.is_made_from(signatures)
  require 0 <= a < sniffer.entries.size, 0 <= b < sniffer.entries.size
  require sniffer.fit(a, file_name) > sniffer.fit(b, file_name)
  claim fits_better(signatures, sniffer.name_of(a), sniffer.name_of(b), file_name)
}

// Both matches report one of the same leaders, and each names all the rest.
internal proof fn names_pick_among_ties(
  sniffer: Sniffer,
  data: View,
  name: [u8],
  other_name: [u8],
  first: Match,
  second: Match,
) {
  require sniffer.is_best(first, data, name), sniffer.is_best(second, data, other_name)
  claim second.name == first.name or first.tied_with.has(second.name)

  spec leaders = ranking.all_leaders(sniffer.entries, data)
  prove every winner in 0..sniffer.entries.size {
    if sniffer.reports(first, winner, data, name) { sniffer.names_all(first, leaders) }
  } by {
    all_are_named(sniffer, first, winner, leaders)
  }
}

spec fn Sniffer.names_all(self, found: Match, leaders: [Int]) -> Bool {
  every index in leaders {
    @name_of(index) == found.name or found.tied_with.has(@name_of(index))
  }
}

proof fn all_are_named(sniffer: Sniffer, found: Match, winner: Int, leaders: [Int]) {
  require found.name == sniffer.name_of(winner)
  require found.tied_with
    == leaders.filter(index => index != winner).map(index => sniffer.name_of(index))
  claim sniffer.names_all(found, leaders)
}
