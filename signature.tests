import ./sample { Sample }

fn check_prefix(signature: Signature, prefix: Str) -> Status {
  var sample = Sample()
  sample.push(prefix)
  signature.check(:partial(sample))
}

test "all of an alternative's tests have to pass" {
  wave = Signature { name: "wave", any_of: [[Test("WAVE", at: 8), Test("RIFF")]] }
  expect check_prefix(wave, "RIFF....WAVE") == Status { alternative: 0, need: none }
  expect check_prefix(wave, "RIFF....AVI ") == Status { alternative: none, need: none }
  expect check_prefix(wave, "RI").need == Need.bytes(Range { at: 2, size: 2 })
  expect check_prefix(wave, "X") == Status { alternative: none, need: none }
}

test "a later alternative counts while an earlier one is open, but isn't the last word" {
  signature = Signature { name: "a", any_of: [[Test("z", at: 3)], [Test("a")], [Test("y", at: 9)]] }
  expect check_prefix(signature, "a")
    == Status { alternative: 1, need: Need.bytes(Range { at: 3, size: 1 }) }
  expect check_prefix(signature, "a---") == Status { alternative: 1, need: none }
  expect check_prefix(signature, "a--z") == Status { alternative: 0, need: none }
}

test "an alternative with no tests matches even empty data" {
  expect Signature { name: "any", any_of: [[]] }.check(:whole("")).alternative == 0
}

test "evidence says where each test found its bytes" {
  signature = Signature { name: "a", any_of: [[Test("z")], [Test("cd", window: 9), Test("a")]] }
  expect signature.evidence(:whole("abcdcd"), 1) == Evidence {
    name: "a",
    alternative: 1,
    ranges: [Range { at: 2, size: 2 }, Range { at: 0, size: 1 }],
  }
}
