# sniff
File names often lie about what a file holds. This Stet package tells you a file's type from its
bytes, using a table of signatures that you supply. You give it the bytes that you have, and it
either names the most specific type that they match, or tells you what it needs next. It does no
reading of its own, so it works with a file, an upload or a stream, and you can usually identify a
large file from a few small reads.

## Getting started
Add the package to your program with `stet add PATH/TO/THIS/FOLDER local/sniff`. Then make a
`Sniffer` from your signatures, keep what you've read in a `Sample`, and give it what `sniff` asks
for until the verdict is final. This program does that with two files that it holds in memory:

```stet
import local/sniff { Match, Pointer, Sample, Signature, Sniffer, Test }

fn read_until_final(sniffer: Sniffer, file: [u8], name: Str) -> Match? {
  var seen = Sample()
  loop {
    match sniffer.sniff(seen, name) {
      :final(best) => return best
      :needs(range, _) => {
        Console.print("{name} needs {range.size} bytes at {range.at}")
        if range.at >= file.size {
          seen.end_at(range.at)  // A read there would return nothing.
        } else {
          seen.add(range.at, file[range.at..].first_items(range.size))
        }
      }
      :needs_size(_) => {
        Console.print("{name} needs its size")
        seen.set_size(file.size)
      }
    }
  }
}

fn main() {
  sniffer = Sniffer([
    Signature { name: "gif", any_of: [[Test("GIF87a")], [Test("GIF89a")]] },
    Signature { name: "mp3", any_of: [[Test.from_end("TAG", at: 128)]], priority: -1 },
    Signature { name: "dos", any_of: [[Test("MZ"), Test("\0", window: 1024)]] },
    Signature {
      name: "windows",
      parent: "dos",
      any_of: [[Test("PE\0\0", at: 60, via: [Pointer { format: :le32 }])]],
    },
  ])

  program = concat(["MZ", [0; 58], u32(4096).le_bytes(), [0; 4032], "PE\0\0"])
  song = concat([[0; 5000], "TAG", [0; 125]])
  for (name, file) in [("notes.txt", program), ("song", song)] {
    best = read_until_final(sniffer, file, name)
    Console.print("{name} is {best?.name else "unknown"}")
  }

  // If you already have all of the data, one call is enough.
  best = sniffer.identify("GIF89a...", "report.pdf")
  Console.print("report.pdf is {best?.name else "unknown"}")
}
```

`stet run` prints this:

```text
notes.txt needs 1024 bytes at 0
notes.txt needs 4 bytes at 4096
notes.txt is windows
song needs 1024 bytes at 0
song needs its size
song needs 3 bytes at 5000
song is mp3
report.pdf is gif
```

A final verdict holds a `Match`, or none if no type matched, and more bytes never change it. The
other two verdicts hold the best match so far, which may not last. A match has the type's `name`,
and its `evidence` says which alternative passed and where, for the type and each of its ancestors.

The demo runs the same loop on real files, in demo/main.stet, with the table of real formats in
demo/formats.stet. To try it on its own program and on this page, run these commands in this folder:

    stet build demo/main.stet -o tmp/demo
    tmp/demo tmp/demo README.md

## Writing signatures
A `Signature` describes one type. Its `any_of` lists alternatives, and it matches if all the tests
of any one of them pass. If it names a `parent`, it's a subtype, and the parent has to match too.
An alternative with no tests, as in `any_of: [[]]`, matches all data. That makes a fallback type if
you give it the lowest priority.

`Test("GIF89a")` passes if the data begins with those bytes. These arguments change where and how
it looks:

| Argument | Meaning |
|-|-|
| `at: 8` | The bytes are at this offset, which is 0 if it's left out. |
| `mask: "\xff\xdf"` | Only these bits are compared. The mask has a byte for each of the test's. |
| `window: 1024` | The bytes may lie anywhere in this many, counting from the offset. Such a test is called a search. |
| `via: [Pointer { format: :le32 }]` | `at` holds an unsigned number, and the offset is `number * scale + add`. With `is_relative`, that counts from where the number is. In a longer list, each pointer leads to the next. |

A pointer's format is `:byte`, `:be16`, `:le16`, `:be32`, `:le32`, `:be64` or `:le64`. Its `scale`
is 1 and its `add` is 0 unless you set them.

There are three more kinds of test, whose edge cases are under "Fine points":

| Test | What it does |
|-|-|
| `Test.from_end("TAG", at: 128)` | It looks where the last 128 bytes begin. It takes the same arguments as `Test`. |
| `Test.from_previous("=", at: 3)` | It looks 3 bytes on from where the match of the test just before it begins, and `at` may be negative. It takes the same arguments too. |
| `Test("\0", window: 1024).absent()` | It passes if the bytes are nowhere in its window. Any test can be turned into such a test for absence. |

A test is refused if it has no bytes, a mask of another size, or a window smaller than its bytes.
`Sniffer(signatures)` takes the signatures in any order. It refuses a table that has a repeated
name, an unknown parent, a cycle of parents, an empty `any_of`, or an alternative that begins with
`Test.from_previous`.

### Which type wins
If several types match, these rules choose among them:
1. A subtype beats its parent, whatever their priorities are.
2. Between siblings, and between types with no parent, the higher `priority` wins, and takes its
   subtypes with it. If those priorities are equal, their subtypes are compared in the same way, and
   a type that has a matching subtype beats one that has none.
3. A tie goes to the type with the longest hint that matches the file's name, and then to the one
   that was listed first.

A match's `tied_with` names the other types that tied. Its `chosen_by` is `:contents` if there was
no tie, `:file_name` if the hints left just one type, and `:listing_order` if they didn't.

### Name hints
A signature's `hints` are patterns for the names that suggest its type, as in
`hints: ["*.tar.gz", "*.tgz"]`. They only settle ties, so you may leave the file's name out of
`sniff` and `identify`.
- A hint has to match the whole of the name's last part, after any `/` or `\`, ignoring ASCII
  case.
- `*` stands for any text, `?` stands for one character, and a backslash makes the next character
  literal.
- A hint's length is its size in bytes, counting its wildcards and backslashes. Only that counts, so
  for "Makefile" the hint `makefile*` beats `makefile`.
- No hint matches an empty name, and a parent's hints don't count for its subtypes.

## Giving it data
These calls tell a sample what you've learned:

| Call | What it says |
|-|-|
| `seen.add(at, bytes)` | These bytes are at this offset. They may come in any order, and needn't be just those asked for. |
| `seen.set_size(size)` | This is the data's exact size, such as an upload's declared length. |
| `seen.end_at(offset)` | A read at this offset returned nothing. That's only a bound on the size. |
| `seen.push(bytes)`, `seen.finish()` | This is a stream's next chunk, or its end. Both count from the furthest byte seen, even one given by `add`. |

A call fails if it contradicts the sample, as when a file changes while you read it, or a stream
finishes short of its stated size.

A test from the end waits until the size is known: it has been stated, or the stream has finished,
or the byte just before the bound has been seen, or the bound is 0. `seen.size()` returns it then.
If a type that could still win or tie is waiting for that, and no range is wanted, the verdict is
`:needs_size`. If you can't learn the size, read on to the end and call `finish`.

A sample keeps every byte that it's given, since a pointer may lead backward. A pointer can also
lead far ahead, so if you can't seek, set yourself a limit, and then use the match so far that comes
with `:needs`.

### How large a request can be
A request has no fixed limit, but it's never larger than 64 KB or half of your widest window,
whichever is more, and one more byte for a test for absence.
- A pointer asks for the rest of its number, which is at most 8 bytes.
- Any other request is for part of a test's window. It's for 64 KB from the first missing byte that
  matters, or for as much of the window as the search has been through if that's more. It stops at
  the end of the window, or at the end of the data if that's known.
- A test from the end with no pointers asks from the back, even if it has no `window`. Its range
  ends at the last missing byte that matters, and begins at the lowest missing one within the same
  limits.
- A test for absence may add the one byte before its window, as "Fine points" says.

A range may span bytes that you've given. You can give less than all of it, but each `sniff` tests
the table afresh, so it's faster to read the whole range before you call it again.

## What a signature can't tell
### Signatures that text could match
Text can match a signature that's only letters. The demo takes text for a GIF if it begins with
"GIF87a" or "GIF89a", and for an ISO image if it has "CD001" at offset 32,769. Its tar and DOS
signatures avoid that by testing for a zero byte too.

The demo calls a file a tar if, at 257, it has "ustar" and a zero byte, or "ustar", two spaces and a
zero byte. That misses the oldest tars, which have no such mark, and an empty one. It doesn't test
the header's checksum, so any file with those bytes there is a tar, even a valid ZIP.

It calls a file a DOS program if it begins with "MZ" and has a zero byte in its first 1,024.
Contents can't always settle this. Other binary data that begins with "MZ" passes too, and a program
with no zero there, or one that's cut off before its first, is taken for text. A Windows program is
a subtype, so the same goes for it.

### Plain text
The demo calls a file text if there's no zero byte in its first 1,024, and no other type matches:

```stet
Signature { name: "text/plain", any_of: [[Test("\0", window: 1024).absent()]], priority: -2 },
```

That's only a rule of thumb. It misses UTF-16, where each ASCII character has a zero byte, and it
takes in binary data that happens to have no zero there.

### Looking in a ZIP's directory
A ZIP's last record says where its directory is. This finds the record, follows the number at 16 in
it, and searches from there to the end. If that number is 0xFFFFFFFF, as in an archive of over 4 GB,
it follows ZIP64's 64-bit offset instead, and if ZIP64's records are missing, the file is just a
`zip`. For a docx of 30 MB, it reads 4 bytes and the last 64 KB.

```stet
last_record = Test.from_end("PK\x05\x06", at: 65_557, window: 65_557)
zip64_mark = Test.from_previous("\xff\xff\xff\xff", at: 16)
le32 = Pointer { format: :le32 }
le64 = Pointer { format: :le64 }
sniffer = Sniffer([
  Signature { name: "zip", any_of: [[Test("PK\x03\x04")]] },
  Signature {
    name: "docx",
    parent: "zip",
    any_of: [
      [
        last_record,
        zip64_mark.absent(),  // Its match is at 16, so the next test finds the number at 0.
        Test.from_previous("word/document.xml", at: 0, window: 1 << 56, via: [le32]),
      ],
      [
        last_record,
        zip64_mark,
        Test.from_previous("PK\x06\x07", at: -36),  // ZIP64's locator, 20 bytes before the record.
        Test.from_previous("PK\x06\x06", at: 8, via: [le64]),  // Its end record.
        Test.from_previous("word/document.xml", at: 48, window: 1 << 56, via: [le64]),
      ],
    ],
  },
])
```

A ZIP that merely stores a docx stays a `zip`. But there's a good deal that this can't tell:
- It finds text, and not a member, so "old/word/document.xml.bak" or a comment will do. The demo
  rules out longer paths, by matching the whole directory entry with a mask.
- It doesn't look inside a member, so it can't tell a docx from a docm or from a forgery. It misses
  a docx whose main part has another name, as the demo misses a jar with no manifest.
- It doesn't allow for data that was put in front of the archive. Then it searches from the wrong
  place or not at all, and may read far more.
- It trusts the last "PK\x05\x06". One in the archive's comment hides the real record, and a ZIP
  that's cut off soon after a stored docx is judged by that docx's record.

## Fine points
### Tests from the end, and from the previous test
A window always runs forward from its offset, and a search takes the first match in it. The
exception is a test from the end with no pointers, which takes the last. A search doesn't pass, even
for the match so far, while a place that it would take first could still match.

A test from the previous one only tries that one's match, and asks for nothing until it's found.

For both kinds, a window that would begin before the data is cut at offset 0, so bytes that would
lie there aren't found. A pointer that would lie there fails the test. Otherwise, pointers lead on
just as they do from the start. Evidence and requests always count from the start.

### Tests for absence
A test for absence looks in the same place as the plain test. Its match is 0 bytes where its window
begins, after any cut at offset 0, and a test that counts from it counts from there. It isn't quite
the plain test's opposite: both fail if the offset is beyond the end, a pointer leads outside the
data, or the test that they count from fails.

While the plain test is undecided, the test for absence asks for the same range, or for the size. If
it has no pointers, and the data isn't known to reach its offset, it adds the one byte before that
range.

### Speed
If you call `sniff` after every chunk of a stream, and not once you have the whole range that it
asked for, a wide search takes time in the square of the stream's size.

A search takes linear time, in whatever order the bytes came. With a mask it can take the window's
size times the pattern's, and each gap in the sample can cost it the square of the pattern's size.
The unread rest of the data counts as a gap, even in a new sample that's read as it's asked for.
Adding bytes in a random order slows down once there are tens of thousands of gaps. So does filling
them from the middle of the sample, so give a range from the back in one `add`.

## What's proved
Stet's prover has checked these promises for every table and all data. After each are the claims
behind it. A plain name is a law in proved.stet, and a name with a dot is a function that has the
claims at its top.

Verdicts:
- For a given file name, a final verdict never changes, whatever the sample is told. Nor do its
  evidence and its ties. It's what `identify` returns for any whole file that fits the sample.
  (`final_verdict_lasts`, `final_verdict_is_right`)
- A type is reported only if its signature and each of its ancestors' match the bytes seen. Its
  evidence gives the first alternative that has passed, and the place and the size of each test's
  match. (`Sniffer.sniff`, `Sniffer.identify`, `Signature.evidence`)
- If any type has matched, one is reported. No type that has matched is a subtype of that one, or
  outranks it. (`Sniffer.sniff`, `Sniffer.identify`, `leader_is_most_specific`)
- A file's name only chooses among the types that tie, by the longest hint that matches, and
  `chosen_by` says what settled it. The others are named in the order in which you listed them.
  (`name_only_settles_ties`, `Sniffer.settle_tie`, `hints.longest_match`, `ties_follow_the_listing`)

Tests:
- A search takes the first match in its window, and only passes once no earlier place could match.
  One from the end with no pointers takes the last, and waits for the later places instead.
  (`Test.search`, `Pattern.search`, `Pattern.search_backward`)
- A test from the end is measured from the exact size, and is undecided until that's known. A test
  from the previous one is measured from that one's match, and asks for nothing until it's found.
  If they have no pointers, their windows are cut at offset 0. (`Test.check`, `signature.check_all`)
- A pointer is read in the size and byte order that its format names, and its arithmetic is exact.
  If it lies or leads outside the data, its test fails. (`formats_are_as_named`, `Pointer.follow`,
  `Test.check`)
- A test for absence never passes, even on a sample, if the file has those bytes wholly inside its
  window. On complete data it passes whenever they aren't there, unless its offset is beyond the
  end, or a pointer or the test that it counts from fails. While the plain test is undecided, it
  asks for the same thing, but for the one byte that's added as "Fine points" says.
  (`absence_is_never_wrong`, `absence_is_exact`, `absence_asks_alike`, `Test.check`)

Requests:
- A range or the size is asked for only if a type that could still win or tie is waiting for it,
  for its own signature or an ancestor's. (`Sniffer.sniff`)
- A range starts at a missing byte, and stops by the known end. It's the lowest that's wanted, and
  the largest at that offset. It covers the rest of a pointer, or else as much as the list under
  "How large a request can be" says. (`Sniffer.sniff`, `Pointer.follow`, `Pattern.search`,
  `Pattern.search_backward`, `Test.check_absence`)
- If all the tests count from the start and have no pointers, no request begins before an earlier
  one, whatever the sample is told between them, and even if only an empty read shows the end.
  (`requests_move_forward`)
- If you give all of each range, and call `end_at` where the file falls short of one, a search makes
  at most one request for the first 64 KB of its window, and one more for each doubling of that.
  That holds in either direction, whatever gaps the sample has. It counts one search by itself, and
  not the requests for a pointer, the size, the byte before a test for absence or any other test.
  (`search_needs_few_requests`)
- The size is asked for only if it isn't known, and no range is wanted. (`known_size_is_not_needed`,
  `Sniffer.sniff`)
- Complete data always gets a final verdict. If you give what's asked for from a file that doesn't
  change, even a byte at a time, and call `end_at` when a read returns nothing, you reach the whole
  file's verdict. When the size is asked for, you may state it, or read on to the end from the
  furthest byte seen. (`complete_data_is_final`, `reading_finds_the_answer`)

Samples and tables:
- A sample holds exactly the bytes that it was given. It refuses just what contradicts them, its
  bound or its size. A refusal changes nothing, and names the offset that's at fault, or the two
  numbers that disagree. (`Sample.new`, `Sample.add`, `Sample.push`, `Sample.end_at`,
  `Sample.set_size`, `Sample.finish`)
- A sample knows its size in just the four cases under "Giving it data", and a known size never
  changes. (`Sample.size`, `Sample.set_size`, `Sample.finish`, `known_size_lasts`)
- A sample that's only told the truth about a file refuses nothing, and any size that it knows is
  the file's. A `push` or a `finish` is only true if it follows the furthest byte seen, even one
  given by `add`. (`known_size_is_right`)
- A table or a test is refused just when it has one of the faults under "Writing signatures".
  (`Sniffer.new`, `Test.new`, `Test.from_end`, `Test.from_previous`)
- `Sniffer(…)`, `sniff` and `identify` always end, and never panic. (`Sniffer.new`, `Sniffer.sniff`,
  `Sniffer.identify`)

The proofs assume the claims of Stet's standard library and of `glob`, and that memory doesn't run
out. No rule rests on a check at run time. They don't say that a verdict comes quickly.

## What's only tested
- Whether a hint matches a name is left to `glob`, and is only tested. It's proved that `glob` is
  given the name's last part and the hint in lower case, and that the longest hint that it accepts
  counts.
- Tests check which fault and which type a refused table or test is blamed on, which contradiction
  is named if a size has several, and the wording of messages.
- The number of requests that a search makes through `sniff` is only tested, since the proof calls
  the search itself.
- Speed is only tested. test/large.stet searches 64 MB of data in both directions, with and without
  gaps, runs 10,000 signatures and a chain of a million tests, and checks the answers. It prints the
  times but sets no limit on them, so it only notices a slowdown that's drastic. The same goes for
  the tests that give a million blocks out of order, close 400,000 gaps in one call, or put a long
  pattern beside a gap.
- The demo's loop and its formats are only tested, and so are this page's first example and its
  text, tar, DOS and ZIP signatures.

The tests also compare verdicts, requests and hints with plain models, on random tables of up to 40
types and with bytes arriving in any order. To check everything yourself, run
`stet prove --thorough` and then `stet test --thorough --scripts`.
