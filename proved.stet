// The laws that README.md's "What's proved" relies on, in its order. Its other promises are claims
// on the functions that keep them. The package's users can't import this file.
//
// A law that's a plain function makes the real calls, and is proved to return true for all
// arguments. One that's a `proof fn` is about a definition that the code is proved to follow.

part proofs/proved

import ./byte_test { Test, answer_lasts, window_decides }
import ./hierarchy { Entry, is_arranged }
import ./pattern { Pattern, backward_search_doubles, search_doubles }
import ./pointer { Format }
import ./ranking { is_leader, type_matches }
import ./sniff { Sample, Signature, Sniffer }
import ./view { Answer, View }

// The laws about verdicts.

// A final verdict never changes, whatever arrives later, and whether or not the sample accepts it.
pub fn final_verdict_lasts(
  sniffer: Sniffer,
  earlier: Sample,
  arrivals: [Arrival],
  name: [u8],
) -> Bool {
  claim result

  later = with_arrivals(earlier, arrivals)
  before = sniffer.sniff(earlier, name)
  after = sniffer.sniff(later, name)
  proof sniff.verdict_lasts(sniffer, :partial(earlier), :partial(later), name, before, after)
  before is not :final(_) or after == before
}

// A final verdict is the answer for any whole file that the sample could have come from.
pub fn final_verdict_is_right(sniffer: Sniffer, seen: Sample, file: [u8], name: [u8]) -> Bool {
  proved require View.whole(file).extends(:partial(seen))
  claim result

  verdict = sniffer.sniff(seen, name)
  best = sniffer.identify(file, name)
  proof sniff.final_is_best(sniffer, :partial(seen), :whole(file), name, verdict, best)
  verdict is not :final(_) or verdict == :final(best)
}

// Whatever the priorities are, a leader's parent matches, and none of its subtypes does.
pub proof fn leader_is_most_specific(entries: [Entry], index: Size, view: View) {
  require is_arranged(entries), is_leader(entries, index, view)
  claim if entries[index].parent is some(parent) { type_matches(entries, parent, view) }
  claim every other, entry in entries {
    if entry.parent == index { not type_matches(entries, other, view) }
  }
}

// Under another name, data can only be reported as a type that it had tied with.
pub fn name_only_settles_ties(sniffer: Sniffer, file: [u8], name: [u8], other_name: [u8]) -> Bool {
  claim result

  first = sniffer.identify(file, name)
  second = sniffer.identify(file, other_name)
  if first is some(a) and second is some(b) {
    proof sniff.names_pick_among_ties(sniffer, :whole(file), name, other_name, a, b)
    b.name == a.name or a.tied_with.has(b.name)
  } else {
    first is none and second is none
  }
}

// Tied types are named in the order of the caller's own list, and the one that's reported was
// listed before each one whose hints fit the name as well.
pub fn ties_follow_the_listing(
  signatures: [Signature],
  seen: Sample,
  name: [u8],
) -> ProofOnly<Bool> {
  claim result

  sniffer = Sniffer(signatures) catch _ { return proof_only(true) }
  best = match sniffer.sniff(seen, name) {
    :final(found) | :needs(_, found) | :needs_size(found) => found else return proof_only(true)
  }

  proof sniff.ties_are_listed(sniffer, signatures, best, :partial(seen), name)
  proof_only(sniff.are_listed_in_order(best, signatures, name))
}

// The laws about tests.

// A pointer is read in the size and byte order that its format names. The code and `Format.number`
// share the table of formats, so this checks it against std's own readers.
pub proof fn formats_are_as_named(format: Format, bytes: [u8], at: Size) {
  spec number = if at + format.size <= bytes.size {
    some(format.number(:whole(bytes), at))
  } else {
    none
  }

  claim match format {
    :byte => bytes.get(at) == number
    :be16 => bytes.be16(at) == number
    :le16 => bytes.le16(at) == number
    :be32 => bytes.be32(at) == number
    :le32 => bytes.le32(at) == number
    :be64 => bytes.be64(at) == number
    :le64 => bytes.le64(at) == number
  }
}

// However little of a file has been seen, a test for absence never passes if the file has those
// bytes in its window. The previous test's answers are `before` and `after`.
pub proof fn absence_is_never_wrong(
  byte_test: Test,
  seen: View,
  file: [u8],
  before: Answer,
  after: Answer,
) {
  require byte_test.is_absence(), after.is_settled()
  require View.whole(file).extends(seen), not before.is_settled() or after == before
  claim if byte_test.answer(seen, before) is :at(_) {
    byte_test.window_start(file, after) is some(from) and not byte_test.is_in_window(file, from)
  }

  answer_lasts(byte_test, seen, :whole(file), before, after)

  // So the test passes on the whole file too, where that means that the bytes aren't there.
  absence_is_exact(byte_test, file, after)
}

// On a whole file, a test for absence passes just if its window begins by the end and lacks the
// bytes. The previous test is settled, as every test is on a whole file.
pub proof fn absence_is_exact(byte_test: Test, file: [u8], previous: Answer) {
  require byte_test.is_absence(), previous.is_settled()
  claim if byte_test.window_start(file, previous) is some(from)
      and from <= file.size
      and not byte_test.is_in_window(file, from) {
    byte_test.answer(:whole(file), previous) == :at(max(from, 0))
  } else {
    byte_test.answer(:whole(file), previous) == :nowhere
  }

  if byte_test.window_start(file, previous) is some(from) { window_decides(byte_test, file, from) }
}

// While the plain test is undecided, the test for absence asks for the same thing. With no
// pointers, it adds the byte before that range if the data isn't known to reach its offset.
pub proof fn absence_asks_alike(plain: Test, view: View, previous: Answer) {
  require not plain.is_absence()

  spec answer = plain.answer(view, previous)
  spec may_end_first = not plain.has_pointers()
    and plain.origin(view, previous) is :at(from)
    and not view.goes_past(from - 1)

  claim answer.is_settled()
    or plain.absent().answer(view, previous)
      == if may_end_first and answer is :open(at, size) { :open(at - 1, size + 1) } else { answer }
}

// The laws about requests.

// If all the tests count from the start and have no pointers, no request begins before an earlier
// one, whatever arrives between them.
pub fn requests_move_forward(
  signatures: [Signature],
  earlier: Sample,
  arrivals: [Arrival],
  name: [u8],
) -> Bool {
  proved require every signature in signatures { signature.is_direct() }
  claim result

  sniffer = Sniffer(signatures) catch _ { return true }
  later = with_arrivals(earlier, arrivals)
  :needs(first, _) = sniffer.sniff(earlier, name) else return true
  :needs(second, _) = sniffer.sniff(later, name) else return true
  proof sniff.request_moves_on(
    sniffer,
    signatures,
    :partial(earlier),
    :partial(later),
    first,
    second,
  )
  first.at <= second.at
}

// A search that's given all that the file has of each range makes at most one request for the first
// 64 KB of its window, and one more for each doubling of that, whatever gaps the sample had. As in
// a test, one that goes backward knows the size.
pub fn search_needs_few_requests(
  pattern: Pattern,
  from: Size,
  to: Size,
  is_backward: Bool,
  start: Sample,
  file: [u8],
) -> ProofOnly<Bool> {
  proved require View.whole(file).extends(:partial(start))
  proved require not is_backward or start.known_size() is not none
  claim succeeds and result
  claim terminates

  var seen = copy start
  spec var count = 0
  loop {
    invariant View.whole(file).extends(:partial(seen))
    invariant View.partial(seen).extends(:partial(start))
    invariant count >= 0 and (count == 0 or reach(count - 1) < to - from)
    invariant if depth(pattern, from, to, is_backward, seen) is some(bytes) {
      reach(count) <= bytes < to - from
    }

    decreases max(0, to - from - reach(count))

    outcome = if is_backward {
      pattern.search_backward(:partial(seen), from, min(to, seen.end))
    } else {
      pattern.search(:partial(seen), from, min(to, seen.end))
    }

    :needs(:bytes(range)) =
      outcome else return proof_only(count == 0 or reach(count - 1) < to - from)
    spec earlier = seen
    spec count += 1
    if range.at < file.size { seen.add(range.at, file[range.at..].first_items(range.size)) }
    if range.at + range.size > file.size { seen.end_at(max(range.at, file.size)) }

    proof search_doubles(pattern, :partial(earlier), :partial(seen), from, to)
    proof backward_search_doubles(
      pattern,
      :partial(earlier),
      :partial(seen),
      from,
      min(to, seen.end),
    )
  }
}

// A size that's known is never asked for.
pub fn known_size_is_not_needed(sniffer: Sniffer, seen: Sample, name: [u8]) -> Bool {
  claim result

  seen.size() is none or sniffer.sniff(seen, name) is not :needs_size(_)
}

// A sample that has every byte gets a final verdict.
pub fn complete_data_is_final(sniffer: Sniffer, seen: Sample, name: [u8]) -> Bool {
  proved require every at in 0..seen.end { seen.byte(at) is not none }
  claim result

  sniffer.sniff(seen, name) is :final(_)
}

// A caller that gives what's asked for, even a few bytes at a time, is never refused by the sample,
// comes to an end, and has the whole file's answer then. One that doesn't know the size reads on.
pub fn reading_finds_the_answer(
  sniffer: Sniffer,
  file: [u8],
  name: [u8],
  read_size: Size,
  knows_size: Bool,
) -> Bool {
  proved require read_size > 0
  claim succeeds and result
  claim terminates

  var seen = Sample()
  loop {
    // The sample only holds what's true of the file, and each step fills a gap, lowers the end or
    // settles the size.
    invariant View.whole(file).extends(:partial(seen))
    decreases (seen.end, unseen_count(seen, file.size), if seen.size() is none { 1 } else { 0 })

    verdict = sniffer.sniff(seen, name)
    spec earlier = seen
    match verdict {
      :final(_) => {
        best = sniffer.identify(file, name)
        proof sniff.final_is_best(sniffer, :partial(seen), :whole(file), name, verdict, best)
        return verdict == :final(best)
      }
      :needs(range, _) if range.at >= file.size => seen.end_at(range.at)
      :needs(range, _) => {
        seen.add(range.at, file[range.at..].first_items(min(range.size, read_size)))
        proof fewer_are_unseen(earlier, seen, range.at, file.size)
      }
      :needs_size(_) if knows_size => seen.set_size(file.size)
      :needs_size(_) if seen.extent() == file.size => seen.finish()
      :needs_size(_) => {
        seen.push(file[seen.extent()..].first_items(read_size))
        proof fewer_are_unseen(earlier, seen, earlier.extent(), file.size)
      }
    }
  }
}

// The laws about samples.

// A known size never changes, whatever arrives later, and whether or not the sample accepts it.
pub fn known_size_lasts(earlier: Sample, arrivals: [Arrival]) -> Bool {
  claim result

  later = with_arrivals(earlier, arrivals)
  earlier.size() is none or later.size() == earlier.size()
}

// A sample accepts all that's true of a file, and never takes a mere bound for the file's size.
pub fn known_size_is_right(file: [u8], arrivals: [Arrival]) -> Bool {
  claim succeeds and result

  var seen = Sample()
  for arrival in arrivals {
    invariant View.whole(file).extends(:partial(seen))

    is_true = match arrival {
      :add(at, bytes) => file.slice(at, at + bytes.size) == bytes[..]
      :push(bytes) => file.slice(seen.extent(), seen.extent() + bytes.size) == bytes[..]
      :end_at(end) => end >= file.size
      :set_size(size) => size == file.size
      :finish => seen.extent() == file.size
    }

    if is_true { apply(edit seen, arrival) }
  }

  seen.size() is none or seen.size() == file.size
}

// The laws are written in terms of these definitions.

// Every way in which a caller can change a sample.
pub type Arrival = add(Size, List<u8>) | push(List<u8>) | end_at(Size) | set_size(Size) | finish

fn apply(edit seen: Sample, arrival: Arrival) {
  claim View.partial(seen).extends(:partial(old seen))

  match arrival {
    :add(at, bytes) => seen.add(at, bytes)
    :push(bytes) => seen.push(bytes)
    :end_at(end) => seen.end_at(end)
    :set_size(size) => seen.set_size(size)
    :finish => seen.finish()
  }
}

// Returns what a sample becomes once it has been told these things, and has refused any that
// contradict it.
fn with_arrivals(start: Sample, arrivals: [Arrival]) -> Sample {
  claim View.partial(result).extends(:partial(start))

  var seen = copy start
  for arrival in arrivals {
    apply(edit seen, arrival) catch _ {}
  }

  seen
}

// How large a window this many requests have to be enough for.
spec fn reach(count: Int) -> Int {
  decreases max(0, count)
  claim result >= 0

  if count <= 0 { 0 } else { max(65_536, 2 * reach(count - 1)) }
}
