// Identifies data from a table of byte signatures, and says when it needs more bytes to be sure.

pub module

import ./byte_test
import ./hierarchy { Entry }
import ./hints
import ./pointer
import ./ranking
import ./sample
import ./signature { Status }
import ./view { View }

pub type Sample = sample.Sample
pub type Contradiction = sample.Contradiction
pub type Range = view.Range
pub type Test = byte_test.Test
pub type InvalidTest = byte_test.InvalidTest
pub type Pointer = pointer.Pointer
pub type Format = pointer.Format
pub type Signature = signature.Signature
pub type Evidence = signature.Evidence
pub type InvalidTable = hierarchy.InvalidTable

// The most specific type that some data matches.
pub data Match {
  name: Text,

  // Why each of the type's ancestors matched, from the root down, and then why it did.
  evidence: List<Evidence>,

  // The other types that the contents fit just as well, in the order in which they were listed.
  tied_with: List<Text>,
  chosen_by: Basis,
}

pub type Basis =
  | contents       // There was no tie.
  | file_name      // One of the type's hints settled a tie.
  | listing_order  // No hint fitted, so this is only the first of the types that tied.

// In both cases, the match is none if no type has matched.
pub type Verdict =
  | final(Match?)         // No further bytes can change this.
  | needs(Range, Match?)  // The range to read next, and the best match so far, which may not last.

// A table of signatures. It never changes, so one can serve any number of files.
pub type Sniffer { entries: List<Entry> }

// The signatures may be in any order, which only matters when types tie.
pub fn Sniffer.new(signatures: [Signature]) -> Sniffer fails InvalidTable {
  Sniffer { entries: hierarchy.arrange(signatures) }
}

// Identifies data from the parts that have been seen so far.
pub fn Sniffer.sniff(self, seen: Sample, file_name: [u8] = []) -> Verdict {
  @judge(:partial(seen), file_name)
}

// Identifies complete data, without copying it. For the first part of some data, use `sniff`.
pub fn Sniffer.identify(self, bytes: [u8], file_name: [u8] = []) -> Match? {
  :final(best) = @judge(:whole(bytes), file_name) else panic("complete data left a verdict open")
  best
}

fn Sniffer.judge(self, data: View, file_name: [u8]) -> Verdict {
  statuses = ranking.check_types(@entries, data)
  leaders = ranking.leaders(@entries, statuses)
  best = if leaders.is_empty() { none } else { @report(data, statuses, leaders, file_name) }
  if ranking.next_need(@entries, statuses, leaders.first()) is some(range) {
    :needs(range, best)
  } else {
    :final(best)
  }
}

fn Sniffer.report(self, data: View, statuses: [Status], leaders: [Size], file_name: [u8]) -> Match {
  (winner, chosen_by) = @settle_tie(leaders, file_name)
  rivals = leaders.filter(index => index != winner)
  Match {
    name: @entries[winner].signature.name,
    evidence: @evidence(data, statuses, winner),
    tied_with: rivals.map(index => @entries[index].signature.name),
    chosen_by,
  }
}

// This is the only use of the file's name.
fn Sniffer.settle_tie(self, leaders: [Size], file_name: [u8]) -> (Size, Basis) {
  require not leaders.is_empty()

  if leaders.size == 1 { return (leaders[0], :contents) }
  hint_lists = leaders.map(index => @entries[index].signature.hints[..])
  fit = hints.best_fit(hint_lists, file_name) else return (leaders[0], :listing_order)
  (leaders[fit], :file_name)
}

fn Sniffer.evidence(self, data: View, statuses: [Status], winner: Size) -> List<Evidence> {
  var evidence = List<Evidence>(), next: Size? = winner
  while next is some(index) {
    alternative = statuses[index].alternative else panic("a type matched without its parent")
    evidence.push(@entries[index].signature.evidence(data, alternative))
    next = @entries[index].parent
  }

  evidence.reverse()
  evidence
}
