// Lemmas about how a signature's status changes as more is seen.

part of signature

// A signature that matches goes on matching, and one that's settled stays just as it is.
pub proof fn signature_lasts(signature: Signature, earlier: View, later: View) {
  require later.extends(earlier)
  claim if signature.first_pass(earlier) is not none { signature.first_pass(later) is not none }
  claim if signature.is_settled(earlier) {
    signature.is_settled(later) and signature.first_pass(later) == signature.first_pass(earlier)
  }

  alternatives_last(signature, earlier, later)
}

pub proof fn evidence_lasts(
  signature: Signature,
  earlier: View,
  later: View,
  before: Evidence,
  after: Evidence,
) {
  require later.extends(earlier), signature.is_settled(earlier)
  require signature.is_shown_by(before, earlier), signature.is_shown_by(after, later)
  claim before == after

  signature_lasts(signature, earlier, later)
  tests_last(signature.any_of[before.alternative], earlier, later)
}

// Before such a signature wanted a range, it wanted one that began no later.
pub proof fn wants_move_on(signature: Signature, earlier: View, later: View, second: Range) {
  require later.extends(earlier), signature.is_direct(), signature.wants(:bytes(second), later)
  claim any first: Range {
    signature.wants(:bytes(first), earlier) and first.at <= second.at
  }

  alternatives_last(signature, earlier, later)

  prove every tests in signature.any_of {
    every index in 0..tests.size {
      if answer_of(tests, index, later).asks_for(:bytes(second)) {
        any first: Range {
          answer_of(tests, index, earlier).asks_for(:bytes(first)) and first.at <= second.at
        }
      }
    }
  } by {
    spec before = answer_of(tests, index - 1, earlier)
    spec after = answer_of(tests, index - 1, later)
    answer_moves_on(tests[index], earlier, later, before, after, second)
  }
}

// An alternative that has passed or failed stays so.
proof fn alternatives_last(signature: Signature, earlier: View, later: View) {
  require later.extends(earlier)
  claim every tests in signature.any_of {
    (not all_pass(tests, earlier) or all_pass(tests, later))
      and (not one_fails(tests, earlier) or one_fails(tests, later))
  } by {
    tests_last(tests, earlier, later)
  }
}

proof fn tests_last(tests: [Test], earlier: View, later: View) {
  require later.extends(earlier)
  claim every index in 0..tests.size {
    not answer_of(tests, index, earlier).is_settled()
      or answer_of(tests, index, later) == answer_of(tests, index, earlier)
  } by {
    chain_lasts(tests, index, earlier, later)
  }
}

proof fn chain_lasts(tests: [Test], index: Int, earlier: View, later: View) {
  require later.extends(earlier)
  decreases max(0, index + 1)
  claim not answer_of(tests, index, earlier).is_settled()
    or answer_of(tests, index, later) == answer_of(tests, index, earlier)

  if tests.get(index) is some(byte_test) {
    chain_lasts(tests, index - 1, earlier, later)
    spec before = answer_of(tests, index - 1, earlier)
    spec after = answer_of(tests, index - 1, later)
    answer_lasts(byte_test, earlier, later, before, after)
  }
}
