// The lemmas behind the laws in proved.stet.

part of sniff

internal proof fn verdict_lasts(
  sniffer: Sniffer,
  before: View,
  after: View,
  file_name: [u8],
  first: Verdict,
  second: Verdict,
) {
  require after.extends(before)
  require sniffer.is_verdict(first, before, file_name), sniffer.is_verdict(second, after, file_name)
  claim if first is :final(_) { second == first }

  if first is :final(a) {
    ranking.decision_lasts(sniffer.entries, before, after)
    if second is :final(b) { best_lasts(sniffer, before, after, file_name, a, b) }
  }
}

internal proof fn final_is_best(
  sniffer: Sniffer,
  before: View,
  after: View,
  file_name: [u8],
  verdict: Verdict,
  best: Match?,
) {
  require after.extends(before)
  require sniffer.is_verdict(verdict, before, file_name), sniffer.is_best(best, after, file_name)
  claim if verdict is :final(first) { first == best }

  if verdict is :final(first) { best_lasts(sniffer, before, after, file_name, first, best) }
}

proof fn best_lasts(
  sniffer: Sniffer,
  before: View,
  after: View,
  file_name: [u8],
  first: Match?,
  second: Match?,
) {
  require after.extends(before), is_decided(sniffer.entries, before)
  require sniffer.is_best(first, before, file_name), sniffer.is_best(second, after, file_name)
  claim first == second

  ranking.decision_lasts(sniffer.entries, before, after)
  prove ranking.all_leaders(sniffer.entries, before) == ranking.all_leaders(sniffer.entries, after)
  if first is some(a) and second is some(b) {
    spec indexes = range_list(0, sniffer.entries.size)
    spec winner = indexes.find_where(index => sniffer.reports(a, index, before, file_name))
    spec other = indexes.find_where(index => sniffer.reports(b, index, after, file_name))
    prove every index in 0..sniffer.entries.size { indexes[index] == index }
    prove winner is not none and other is not none
    if winner is some(i) and other is some(j) {
      report_lasts(sniffer, before, after, file_name, a, i, b, j)
    }
  }
}

proof fn report_lasts(
  sniffer: Sniffer,
  before: View,
  after: View,
  file_name: [u8],
  first: Match,
  winner: Int,
  second: Match,
  other: Int,
) {
  require after.extends(before), is_decided(sniffer.entries, before)
  require ranking.all_leaders(sniffer.entries, before)
    == ranking.all_leaders(sniffer.entries, after)
  require sniffer.reports(first, winner, before, file_name),
    sniffer.reports(second, other, after, file_name)
  claim first == second

  prove is_leader(sniffer.entries, winner, before)

  evidence_lasts(sniffer, winner, before, after, first.evidence, second.evidence)
}

proof fn evidence_lasts(
  sniffer: Sniffer,
  index: Int,
  before: View,
  after: View,
  first: [Evidence],
  second: [Evidence],
) {
  require after.extends(before), ranking.is_settled(sniffer.entries, index, before)
  require sniffer.is_evidence(first, index, before), sniffer.is_evidence(second, index, after)
  claim first == second

  prove every depth, member in line(sniffer.entries, index) { first[depth] == second[depth] } by {
    signature.evidence_lasts(
      sniffer.entries[member].signature,
      before,
      after,
      first[depth],
      second[depth],
    )
  }
}
