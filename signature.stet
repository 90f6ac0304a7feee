// Says how to recognize one type, and how far some data bears that out.

part proofs/signature

import ./byte_test { Test, answer_lasts, answer_moves_on, is_previous }
import ./view { Answer, Need, Outcome, Range, View }

pub data Signature {
  name: Text,

  // The alternatives. The signature matches if all the tests of any one of them pass, so `[[]]`
  // matches everything.
  any_of: List<List<Test>>,

  // The name of the type that this is a subtype of, whose signature has to match as well.
  parent: Text? = none,

  // A higher one beats the type's siblings, and their subtypes. Types with no parent are siblings.
  priority: Int = 0,

  // Patterns for the file names that suggest this type, such as "*.png". They only settle ties.
  hints: List<Text> = [],
}

// Why a signature matched.
pub data Evidence {
  name: Text,

  // The index in `any_of` of the first alternative that passed.
  alternative: Size,

  // Where each of that alternative's tests found its bytes, counting from the start of the data.
  // A test for absence gives 0 bytes, where its window begins.
  ranges: List<Range>,
}

// A signature can have both of these, if an alternative has passed and an earlier one is still
// open. With neither, it's ruled out.
pub data Status { alternative: Size?, need: Need? }

internal fn Signature.check(self, view: View) -> Status {
  claim result.alternative == @first_pass(view)
  claim (result.need is none) == @is_settled(view)
  claim if result.need is some(first) { view.lacks(first) and @wants(first, view) }
  claim every other: Need {
    if @wants(other, view) { goes_first(result.need, other) }
  }

  var need: Need? = none
  for alternative, tests in @any_of {
    invariant every other: Need {
      every index in 0..alternative {
        if one_wants(@any_of[index], other, view) { goes_first(need, other) }
      }
    }

    match check_all(tests, view) {
      :passed => return Status { alternative, need }
      :failed => {}
      :needs(next) => need = first_need(need, next)
    }
  }

  Status { alternative: none, need }
}

// The tests are run again here, so that `check` allocates nothing for the types that lose.
internal fn Signature.evidence(self, view: View, alternative: Size) -> Evidence {
  proved require @first_pass(view) == alternative
  claim @is_shown_by(result, view)

  var ranges = List<Range>(), previous: Outcome? = none
  for done, byte_test in @any_of[alternative] {
    invariant is_previous(previous, answer_of(@any_of[alternative], done - 1, view), view)
    invariant ranges.size == done and every index, range in ranges {
      answer_of(@any_of[alternative], index, view) == :at(range.at)
        and range.size == @any_of[alternative][index].byte_count()
    }

    outcome = byte_test.check(view, previous)
    :passed(at) = outcome else panic("evidence was wanted of a test that didn't pass")
    ranges.push(Range { at, size: byte_test.size() })
    previous = outcome
  }

  Evidence { name: @name, alternative, ranges }
}

type Progress = passed | failed | needs(Need)

// A test that fails settles the matter, even if an earlier one is still waiting.
fn check_all(tests: [Test], view: View) -> Progress {
  claim (result == :passed) == all_pass(tests, view)
  claim (result == :failed) == one_fails(tests, view)
  claim if result is :needs(first) {
    view.lacks(first) and one_wants(tests, first, view) and every other: Need {
      if one_wants(tests, other, view) { goes_first(first, other) }
    }
  }

  var need: Need? = none, previous: Outcome? = none
  for done, byte_test in tests {
    invariant is_previous(previous, answer_of(tests, done - 1, view), view)

    // The request comes from one of the tests so far.
    invariant if need is some(first) {
      any index in 0..done { answer_of(tests, index, view).asks_for(first) }
    }

    // No test so far has an earlier request. Saying so spares the prover a long search.
    invariant every other: Need {
      every index in 0..done {
        if answer_of(tests, index, view).asks_for(other) { goes_first(need, other) }
      }
    }

    outcome = byte_test.check(view, previous)
    match outcome {
      :passed(_) => {}
      :failed => return :failed
      :needs(next) => need = first_need(need, next)
    }

    previous = outcome
  }

  if need is some(first) { :needs(first) } else { :passed }
}

// Chooses which of two requests to make first. The lower offset goes first, so that reading moves
// forward and begins with the header, which rules out the most. After that, the larger one does.
// The size goes last, since the caller may have to read everything to learn it.
pub fn first_need(first: Need?, second: Need?) -> Need? {
  claim result == first or result == second
  claim (result is none) == (first is none and second is none)
  claim if first is some(need) { goes_first(result, need) }
  claim if second is some(need) { goes_first(result, need) }

  some(:bytes(a)) = first else return second else first
  some(:bytes(b)) = second else return first
  if b.at < a.at or (b.at == a.at and b.size > a.size) { second } else { first }
}

// The claims are written in terms of these definitions.

// Each test of an alternative is given the answer of the one before it.
spec fn answer_of(tests: [Test], index: Int, view: View) -> Answer {
  decreases max(0, index + 1)

  byte_test = tests.get(index) else return :nowhere
  byte_test.answer(view, answer_of(tests, index - 1, view))
}

spec fn all_pass(tests: [Test], view: View) -> Bool {
  every index in 0..tests.size { answer_of(tests, index, view) is :at(_) }
}

spec fn one_fails(tests: [Test], view: View) -> Bool {
  any index in 0..tests.size { answer_of(tests, index, view) == :nowhere }
}

// Whether one of these tests is waiting for just this, and none has failed.
spec fn one_wants(tests: [Test], need: Need, view: View) -> Bool {
  not one_fails(tests, view)
    and any index in 0..tests.size { answer_of(tests, index, view).asks_for(need) }
}

// Whether there's a request that starts before another range, or starts with it and covers it.
// Any request will do in place of one for the size.
pub spec fn goes_first(request: Need?, other: Need) -> Bool {
  :bytes(rival) = other else return request is not none
  request is some(:bytes(range))
    and (range.at < rival.at or (range.at == rival.at and range.size >= rival.size))
}

// Whether something is wanted by an alternative that could still be the first to pass.
internal spec fn Signature.wants(self, need: Need, view: View) -> Bool {
  any index in 0..(@first_pass(view) else @any_of.size) { one_wants(@any_of[index], need, view) }
}

// The first alternative whose tests have all passed. The signature matches if there is one.
internal spec fn Signature.first_pass(self, view: View) -> Int? {
  @any_of.find_where(tests => all_pass(tests, view))
}

// Whether every alternative has failed, up to the first that has passed.
internal spec fn Signature.is_settled(self, view: View) -> Bool {
  every index in 0..(@first_pass(view) else @any_of.size) { one_fails(@any_of[index], view) }
}

// Whether some evidence names this signature, its first alternative that passed, and the
// place at which each of that alternative's tests did.
internal spec fn Signature.is_shown_by(self, evidence: Evidence, view: View) -> Bool {
  if evidence.name != @name or @first_pass(view) != evidence.alternative { return false }
  tests = @any_of[evidence.alternative]
  evidence.ranges.size == tests.size and every index, range in evidence.ranges {
    answer_of(tests, index, view) == :at(range.at) and range.size == tests[index].byte_count()
  }
}

// Whether all of its tests count from the start, and have no pointers.
internal spec fn Signature.is_direct(self) -> Bool {
  every tests in @any_of {
    every byte_test in tests { byte_test.is_direct() }
  }
}
