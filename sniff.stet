// Identifies data from a table of byte signatures, and says when it needs more bytes to be sure.

pub module

import ./byte_test
import ./hierarchy { Entry, is_arranged, line }
import ./hints
import ./pointer
import ./ranking { are_leaders, are_statuses, is_decided, is_leader, type_matches }
import ./sample
import ./signature { Status }
import ./view { View }

pub type Sample = sample.Sample
pub type Contradiction = sample.Contradiction
pub type Range = view.Range
pub type Test = byte_test.Test
pub type InvalidTest = byte_test.InvalidTest
pub type Pointer = pointer.Pointer
pub type Format = pointer.Format
pub type Signature = signature.Signature
pub type Evidence = signature.Evidence
pub type InvalidTable = hierarchy.InvalidTable

// The most specific type that some data matches.
pub data Match {
  name: Text,

  // Why each of the type's ancestors matched, from the root down, and then why it did.
  evidence: List<Evidence>,

  // The other types that the contents fit just as well, in the order in which they were listed.
  tied_with: List<Text>,
  chosen_by: Basis,
}

pub type Basis =
  | contents       // There was no tie.
  | file_name      // One of the type's hints settled a tie.
  | listing_order  // No hint fitted, so this is only the first of the types that tied.

// In both cases, the match is none if no type has matched.
pub type Verdict =
  | final(Match?)         // No further bytes can change this.
  | needs(Range, Match?)  // The range to read next, and the best match so far, which may not last.

// A table of signatures. It never changes, so one can serve any number of files.
pub type Sniffer { entries: List<Entry> }
  claim is_arranged(@entries)

// The signatures may be in any order, which only matters when types tie.
pub fn Sniffer.new(signatures: [Signature]) -> Sniffer fails InvalidTable {
  claim if succeeds {
    is_permutation(result.entries.map(entry => entry.signature), signatures)
  }

  Sniffer { entries: hierarchy.arrange(signatures) }
}

// Identifies data from the parts that have been seen so far.
pub fn Sniffer.sniff(self, seen: Sample, file_name: [u8] = []) -> Verdict {
  claim @is_verdict(result, :partial(seen))

  @judge(:partial(seen), file_name)
}

// Identifies complete data, without copying it. For the first part of some data, use `sniff`.
pub fn Sniffer.identify(self, bytes: [u8], file_name: [u8] = []) -> Match? {
  claim @is_best(result, :whole(bytes))

  :final(best) = @judge(:whole(bytes), file_name) else panic("complete data left a verdict open")
  best
}

fn Sniffer.judge(self, data: View, file_name: [u8]) -> Verdict {
  claim @is_verdict(result, data)

  statuses = ranking.check_types(@entries, data)
  leaders = ranking.leaders(@entries, statuses)
  proof ranking.leaders_are_right(leaders, @entries, statuses, data)
  best = if leaders.is_empty() { none } else { @report(data, statuses, leaders, file_name) }
  if ranking.next_need(@entries, statuses, leaders.first()) is some(range) {
    :needs(range, best)
  } else {
    :final(best)
  }
}

fn Sniffer.report(self, data: View, statuses: [Status], leaders: [Size], file_name: [u8]) -> Match {
  proved require are_statuses(statuses, @entries, data) and leaders.size > 0
  proved require every leader in leaders { is_leader(@entries, leader, data) }
  claim @is_best(result, data)

  (winner, chosen_by) = @settle_tie(leaders, file_name)
  rivals = leaders.filter(index => index != winner)
  Match {
    name: @entries[winner].signature.name,
    evidence: @evidence(data, statuses, winner),
    tied_with: rivals.map(index => @entries[index].signature.name),
    chosen_by,
  }
}

// This is the only use of the file's name.
fn Sniffer.settle_tie(self, leaders: [Size], file_name: [u8]) -> (Size, Basis) {
  require not leaders.is_empty()
  claim leaders.has(result.0)

  if leaders.size == 1 { return (leaders[0], :contents) }
  hint_lists = leaders.map(index => @entries[index].signature.hints[..])
  fit = hints.best_fit(hint_lists, file_name) else return (leaders[0], :listing_order)
  (leaders[fit], :file_name)
}

fn Sniffer.evidence(self, data: View, statuses: [Status], winner: Size) -> List<Evidence> {
  proved require are_statuses(statuses, @entries, data)
  proved require winner < @entries.size and type_matches(@entries, winner, data)
  claim @is_evidence(result, winner, data)

  hierarchy.lineage(@entries, winner).map(index => {
    alternative = statuses[index].alternative else panic("a type matched without its parent")
    @entries[index].signature.evidence(data, alternative)
  })
}

// The claims are written in terms of these definitions, and those in ranking.stet.

spec fn Sniffer.is_verdict(self, verdict: Verdict, data: View) -> Bool {
  match verdict {
    :final(best) => @is_best(best, data) and is_decided(@entries, data)
    :needs(range, best) =>
      @is_best(best, data) and not is_decided(@entries, data) and data.lacks(range)
  }
}

spec fn Sniffer.is_best(self, best: Match?, data: View) -> Bool {
  if best is some(found) {
    any index, entry in @entries {
      entry.signature.name == found.name
        and is_leader(@entries, index, data)
        and @is_evidence(found.evidence, index, data)
    }
  } else {
    every index in 0..@entries.size { not type_matches(@entries, index, data) }
  }
}

spec fn Sniffer.is_evidence(self, evidence: [Evidence], index: Int, data: View) -> Bool {
  members = line(@entries, index)
  evidence.size == members.size and every depth, member in members {
    @entries.get(member) is some(entry) and entry.signature.is_shown_by(evidence[depth], data)
  }
}
