import random

const hints: List<Text> = ["*.gz", "*.TAR.gz", "Makefile", "*.mp?"]

// The longest hint that matches is the one that counts.
expect longest_match(hints, "a.tar.gz") == 8
expect longest_match(hints, "a.gz") == 4

// A hint covers the whole of the last part of a path, in either case.
expect longest_match(hints, "SONG.MP3") == 5
expect longest_match(hints, "src/makefile") == 8
expect longest_match(hints, `C:\src\Makefile`) == 8
expect longest_match(hints, "a.gz/readme") is none
expect longest_match(hints, "a.gz.exe") is none

// A name needn't be UTF-8.
expect longest_match(hints, "caf\xe9.gz") == 4

test "no hint fits a missing name" {
  anything: List<Text> = ["*"]
  expect longest_match(anything, each("", "folder/")) is none
}

fn is_match(hint: Str, path: [u8]) -> Bool { longest_match([Text(hint)], path) is not none }

test is_match {
  // A backslash makes the next character literal.
  `a\*`, "a*"      => true
  `a\*`, "ab"      => false
  `a\?`, "a?"      => true
  `a\?`, "ab"      => false
  `\A\é`, "aé"     => true

  // In a name it's always a separator, so no hint can match it.
  `a\\b`, `a\b`    => false
  `a\`, "a"        => false

  // A ? is one character, however many bytes that takes, or one byte that isn't UTF-8.
  "caf?", "café"   => true
  "caf??", "café"  => false
  "?.gz", "😀.gz"  => true
  "*??", "€"       => false
  "caf?", "caf"    => false
  "??", "\xe9\xe9" => true

  // Only ASCII letters have a case, and no other character is special.
  "é*", "É"        => false
  "[ab]", "a"      => false
  "[ab]", "[AB]"   => true
  "*", ".profile"  => true
}

test "a hint's length is in bytes, as it was written" {
  expect longest_match([Text("?é")], "éé") == 3
  expect longest_match([Text(`\a`)], "a") == 2
}

// A slow matcher that works on characters, and doesn't use glob.
fn model_matches(hint: [Char], name: [Char]) -> Bool {
  first = hint.first() else return name.is_empty()
  if first == '*' {
    return model_matches(hint[1..], name) or (name.size > 0 and model_matches(hint, name[1..]))
  }

  next = name.first() else return false
  if first == '?' { return model_matches(hint[1..], name[1..]) }
  at = if first == '\\' and hint.size > 1 { 1 } else { 0 }
  hint[at].lower_ascii() == next.lower_ascii() and model_matches(hint[at + 1..], name[1..])
}

fn random_text(edit rng: random.Rng, alphabet: Str, max_size: Size) -> Text {
  chars = alphabet.char_list()
  var text = ""
  for _ in 0..rng.between(0, max_size) { text.push_char(chars[rng.below(chars.size)]) }
  text
}

test "a hint matches the names that a plain matcher says it does" (seed: u32) {
  var rng = random.new(seed)
  for _ in 0..200 {
    hint = random_text(edit rng, `***??\aAé€`, 5)
    name = random_text(edit rng, "*?aAé€", 4)
    folder = random_text(edit rng, `a/\`, 3) + if rng.chance(0.5) { "/" } else { `\` }
    expected = name.size > 0 and model_matches(hint.char_list(), name.char_list())
    expect is_match(hint, name) == expected and is_match(hint, folder + name) == expected
  }
}
