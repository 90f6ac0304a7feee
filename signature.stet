// Says how to recognize one type, and how far some data bears that out.

import ./byte_test { Test }
import ./view { Range, View }

pub data Signature {
  name: Text,

  // The alternatives. The signature matches if all the tests of any one of them pass, so `[[]]`
  // matches everything.
  any_of: List<List<Test>>,

  // The name of the type that this is a subtype of, whose signature has to match as well.
  parent: Text? = none,

  // A higher one beats the type's siblings, and their subtypes. Types with no parent are siblings.
  priority: Int = 0,

  // Patterns for the file names that suggest this type, such as "*.png". They only settle ties.
  hints: List<Text> = [],
}

// Why a signature matched.
pub data Evidence {
  name: Text,

  // The index in `any_of` of the first alternative that passed.
  alternative: Size,

  // Where each of that alternative's tests first found its bytes.
  ranges: List<Range>,
}

// A signature can have both of these, if an alternative has passed and an earlier one is still
// open. With neither, it's ruled out.
pub data Status { alternative: Size?, need: Range? }

internal fn Signature.check(self, view: View) -> Status {
  var need: Range? = none
  for alternative, tests in @any_of {
    match check_all(tests, view) {
      :passed => return Status { alternative, need }
      :failed => {}
      :needs(range) => need = earlier(need, range)
    }
  }

  Status { alternative: none, need }
}

// The tests are run again here, so that `check` allocates nothing for the types that lose.
internal fn Signature.evidence(self, view: View, alternative: Size) -> Evidence {
  var ranges = List<Range>()
  for byte_test in @any_of[alternative] {
    :found(at) = byte_test.check(view) else panic("evidence was wanted of a test that didn't pass")
    ranges.push(Range { at, size: byte_test.size() })
  }

  Evidence { name: @name, alternative, ranges }
}

type Progress = passed | failed | needs(Range)

// A test that fails settles the matter, even if an earlier one is still waiting for bytes.
fn check_all(tests: [Test], view: View) -> Progress {
  var need: Range? = none
  for byte_test in tests {
    match byte_test.check(view) {
      :found(_) => {}
      :absent => return :failed
      :needs(range) => need = earlier(need, range)
    }
  }

  if need is some(range) { :needs(range) } else { :passed }
}

// Chooses which of two requests to make first. The lower offset goes first, so that reading moves
// forward and begins with the header, which rules out the most. After that, the larger one does.
pub fn earlier(first: Range?, second: Range?) -> Range? {
  a = first else return second
  b = second else return first
  if b.at < a.at or (b.at == a.at and b.size > a.size) { b } else { a }
}
