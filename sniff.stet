// Identifies data from a table of byte signatures, and says when it needs to know more to be sure.

pub module

must only panic explicitly

part proofs/sniff

import ./byte_test
import ./hierarchy { Entry, is_arranged, line }
import ./hints
import ./pointer
import ./ranking { are_leaders, are_statuses, is_decided, is_leader, type_matches }
import ./sample
import ./signature { Status }
import ./view { Need, View }

pub type Sample = sample.Sample
pub type Contradiction = sample.Contradiction
pub type Range = view.Range
pub type Test = byte_test.Test
pub type InvalidTest = byte_test.InvalidTest
pub type Pointer = pointer.Pointer
pub type Format = pointer.Format
pub type Signature = signature.Signature
pub type Evidence = signature.Evidence
pub type InvalidTable = hierarchy.InvalidTable

// The most specific type that some data matches.
pub data Match {
  name: Text,

  // Why each of the type's ancestors matched, from the root down, and then why it did.
  evidence: List<Evidence>,

  // The other types that the contents fit just as well, in the order in which they were listed.
  tied_with: List<Text>,
  chosen_by: Basis,
}

pub type Basis =
  | contents       // There was no tie.
  | file_name      // The type's hints fit the name better than those of any other that tied.
  | listing_order  // The hints left a tie, so this is only the first of the types that fit best.

// In each case, the match is none if no type has matched.
pub type Verdict =
  | final(Match?)         // No further bytes can change this.
  | needs(Range, Match?)  // The range to read next, and the best match so far, which may not last.

  // No range is wanted, but a test from the end waits for the data's size. Give it by `set_size`,
  // or else read on to the end.
  | needs_size(Match?)

// A table of signatures. It never changes, so one can serve any number of files.
pub type Sniffer { entries: List<Entry> }
  claim is_arranged(@entries)

// The signatures may be in any order, which only matters when types tie.
pub fn Sniffer.new(signatures: [Signature]) -> Sniffer fails InvalidTable {
  claim succeeds == hierarchy.is_valid_table(signatures)
  claim if succeeds { result.is_made_from(signatures) }
  claim never panics
  claim terminates

  Sniffer { entries: hierarchy.arrange(signatures) }
}

// Identifies data from the parts that have been seen so far.
pub fn Sniffer.sniff(self, seen: Sample, file_name: [u8] = []) -> Verdict {
  claim @is_verdict(result, :partial(seen), file_name)
  claim never panics
  claim terminates

  @judge(:partial(seen), file_name)
}

// Identifies complete data, without copying it. For the first part of some data, use `sniff`.
pub fn Sniffer.identify(self, bytes: [u8], file_name: [u8] = []) -> Match? {
  claim @is_best(result, :whole(bytes), file_name)
  claim never panics
  claim terminates

  :final(best) = @judge(:whole(bytes), file_name) else panic("complete data left a verdict open")
  best
}

fn Sniffer.judge(self, data: View, file_name: [u8]) -> Verdict {
  claim @is_verdict(result, data, file_name)

  statuses = ranking.check_types(@entries, data)
  leaders = ranking.leaders(@entries, statuses)
  proof ranking.leaders_are_right(leaders, @entries, statuses, data)
  best = if leaders.is_empty() { none } else { @report(data, statuses, leaders, file_name) }
  match ranking.next_need(@entries, statuses, leaders.first()) {
    some(:bytes(range)) => :needs(range, best)
    some(:size) => :needs_size(best)
    none => :final(best)
  }
}

fn Sniffer.report(self, data: View, statuses: [Status], leaders: [Size], file_name: [u8]) -> Match {
  require not leaders.is_empty()
  proved require are_statuses(statuses, @entries, data) and are_leaders(leaders, @entries, statuses)
  claim @is_best(result, data, file_name)

  proof ranking.leaders_are_right(leaders, @entries, statuses, data)
  (winner, chosen_by) = @settle_tie(leaders, file_name)
  rivals = leaders.filter(index => index != winner)
  found = Match {
    name: @entries[winner].signature.name,
    evidence: @evidence(data, statuses, winner),
    tied_with: rivals.map(index => @entries[index].signature.name),
    chosen_by,
  }

  spec all = ranking.all_leaders(@entries, data)
  prove @is_choice(winner, chosen_by, all, file_name)
  prove rivals == all.filter(index => index != winner)
  prove found.tied_with == all.filter(index => index != winner).map(index => @name_of(index))
  prove @reports(found, winner, data, file_name)
  found
}

// This is the only use of the file's name.
fn Sniffer.settle_tie(self, leaders: [Size], file_name: [u8]) -> (Size, Basis) {
  require not leaders.is_empty()
  proved require leaders.strictly_sorted((a, b) => a < b)
    and every index in leaders { index < @entries.size }
  claim @is_choice(result.0, result.1, leaders, file_name)

  if leaders.size == 1 { return (leaders[0], :contents) }
  var winner = leaders[0], best_fit = 0, stands_out = false
  for done, index in leaders {
    invariant leaders.has(winner)
      and (if done == 0 {
        best_fit == 0 and winner == leaders[0]
      } else {
        best_fit == @fit(winner, file_name) and winner <= leaders[done - 1]
      })

    invariant every other in leaders[..done] {
      @fit(other, file_name) < best_fit or (@fit(other, file_name) == best_fit and winner <= other)
    }

    invariant stands_out
      == (best_fit > 0
        and every other in leaders[..done] { other == winner or @fit(other, file_name) < best_fit })

    fit = hints.longest_match(@entries[index].signature.hints, file_name) else 0
    if fit > best_fit {
      (winner, best_fit, stands_out) = (index, fit, true)
    } else if fit == best_fit {
      stands_out = false
    }
  }

  (winner, if stands_out { :file_name } else { :listing_order })
}

fn Sniffer.evidence(self, data: View, statuses: [Status], winner: Size) -> List<Evidence> {
  proved require are_statuses(statuses, @entries, data)
  proved require winner < @entries.size and type_matches(@entries, winner, data)
  claim @is_evidence(result, winner, data)

  proof ranking.line_has_passed(statuses, @entries, winner, data)
  var evidence = List<Evidence>()
  for index in hierarchy.lineage(@entries, winner) {
    alternative = statuses[index].alternative else panic("a type matched without its parent")
    evidence.push(@entries[index].signature.evidence(data, alternative))
  }

  evidence
}

// The claims are written in terms of these definitions, and those in ranking.stet.

spec fn Sniffer.is_made_from(self, signatures: [Signature]) -> Bool {
  is_permutation(@entries.map(entry => entry.signature), signatures)
    and hierarchy.keeps_listing_order(@entries, signatures)
}

spec fn Sniffer.is_verdict(self, verdict: Verdict, data: View, file_name: [u8]) -> Bool {
  match verdict {
    :final(best) => @is_best(best, data, file_name) and is_decided(@entries, data)
    :needs(range, best) => @is_best(best, data, file_name) and @is_request(:bytes(range), data)
    :needs_size(best) => @is_best(best, data, file_name) and @is_request(:size, data)
  }
}

spec fn Sniffer.is_request(self, need: Need, data: View) -> Bool {
  not is_decided(@entries, data) and data.lacks(need) and ranking.is_next(need, @entries, data)
}

// There's a match whenever some type matches, and it reports one of the leaders.
spec fn Sniffer.is_best(self, best: Match?, data: View, file_name: [u8]) -> Bool {
  if best is some(found) {
    any winner in 0..@entries.size { @reports(found, winner, data, file_name) }
  } else {
    every index in 0..@entries.size { not type_matches(@entries, index, data) }
  }
}

spec fn Sniffer.reports(self, found: Match, winner: Int, data: View, file_name: [u8]) -> Bool {
  opaque

  leaders = ranking.all_leaders(@entries, data)
  @is_choice(winner, found.chosen_by, leaders, file_name)
    and found.name == @name_of(winner)
    and found.tied_with == leaders.filter(index => index != winner).map(index => @name_of(index))
    and @is_evidence(found.evidence, winner, data)
}

// The winner is the first of the leaders whose hints fit the name best. The name only gets the
// credit if no other leader fits it as well.
spec fn Sniffer.is_choice(
  self,
  winner: Int,
  basis: Basis,
  leaders: [Int],
  file_name: [u8],
) -> Bool {
  fit = @fit(winner, file_name)
  stands_out = every other in leaders { other == winner or @fit(other, file_name) < fit }
  leaders.has(winner)
    and (every other in leaders {
      @fit(other, file_name) < fit or (@fit(other, file_name) == fit and winner <= other)
    })
    and basis
      == if leaders.size == 1 {
        :contents
      } else if stands_out {
        :file_name
      } else {
        :listing_order
      }
}

spec fn Sniffer.fit(self, index: Int, file_name: [u8]) -> Int {
  entry = @entries.get(index) else return 0
  hint_fit(entry.signature, file_name)
}

spec fn hint_fit(signature: Signature, file_name: [u8]) -> Int {
  if file_name.size > 1 << 48 { return 0 }  // Only a proof's lists can be this long.
  hints.longest_match(signature.hints, file_name) else 0
}

spec fn Sniffer.name_of(self, index: Int) -> Str { @entries.get(index)?.signature.name else "" }

spec fn Sniffer.is_evidence(self, evidence: [Evidence], index: Int, data: View) -> Bool {
  members = line(@entries, index)
  evidence.size == members.size and every depth, member in members {
    @entries.get(member) is some(entry) and entry.signature.is_shown_by(evidence[depth], data)
  }
}

internal spec fn are_listed_in_order(
  found: Match,
  signatures: [Signature],
  file_name: [u8],
) -> Bool {
  (every j in 0..found.tied_with.size {
    every i in 0..j {
      is_listed_before(signatures, found.tied_with[i], found.tied_with[j])
    }
  })
    and every rival in found.tied_with {
      is_listed_before(signatures, found.name, rival)
        or fits_better(signatures, found.name, rival, file_name)
    }
}

spec fn is_listed_before(signatures: [Signature], first: Str, second: Str) -> Bool {
  any j in 0..signatures.size {
    signatures[j].name == second and any i in 0..j { signatures[i].name == first }
  }
}

spec fn fits_better(signatures: [Signature], first: Str, second: Str, file_name: [u8]) -> Bool {
  opaque

  any a in signatures {
    a.name == first and any b in signatures {
      b.name == second and hint_fit(a, file_name) > hint_fit(b, file_name)
    }
  }
}
