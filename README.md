# sniff
A Stet package that says what type some data is, from a table of byte signatures that you supply.
Give it the bytes that you have. It returns the most specific type with its evidence, or else
what it needs next: a range, or the data's size. It does no reading of its own.

Add it to a program with `stet add PATH/TO/THIS/FOLDER local/sniff`.

```stet
import local/sniff { Pointer, Sample, Signature, Sniffer, Test }

fn main() {
  sniffer = Sniffer([
    Signature { name: "gif", any_of: [[Test("GIF87a")], [Test("GIF89a")]] },
    Signature { name: "pdf", any_of: [[Test("%PDF-", window: 1024)]], priority: -1 },
    Signature { name: "dos", any_of: [[Test("MZ"), Test("\0", window: 1024)]] },
    Signature {
      name: "windows",
      parent: "dos",
      any_of: [[Test("PE\0\0", at: 60, via: [Pointer { format: :le32 }])]],
    },
  ])

  // Complete data takes one call. This prints "gif", whatever the name says.
  Console.print(sniffer.identify("GIF89a...", "report.pdf")?.name else "unknown")

  // Otherwise, keep what you've read in a Sample.
  var seen = Sample()
  seen.add(0, "MZ\x90\0")
  seen.add(60, [128, 0, 0, 0])
  match sniffer.sniff(seen) {
    :final(best) => Console.print(best?.name else "unknown")
    :needs(range, _) => Console.print("read {range.size} bytes at {range.at}")  // 4 bytes at 128
    :needs_size(_) => Console.print("call seen.set_size, or read on to the end")
  }
}
```

demo/main.stet has the whole loop for a file, and demo/formats.stet has a table of real formats:

    stet build demo/main.stet -o tmp/demo
    tmp/demo tmp/demo README.md

## Signatures
A `Signature` matches if all the tests of any one of its alternatives pass. `Sniffer(signatures)`
takes them in any order, and fails on a repeated name, an unknown parent, a cycle of parents, an
empty `any_of`, or an alternative that begins with `Test.from_previous`.

| `Test(bytes, …)` | Meaning |
|-|-|
| `at: 8` | The offset of the bytes, which is 0 if it's left out. |
| `mask: "\xff\xdf"` | Only these bits are compared. It has a byte for each of `bytes`. |
| `window: 1024` | The bytes may lie anywhere in this many, counting from the offset. |
| `via: [Pointer { format: :le32 }]` | `at` holds an unsigned number, and the offset is `number * scale + add`. With `is_relative`, that counts from where the number is. In a longer list, each pointer leads to the next. |

Two more kinds of test take the same arguments, and count `at` from somewhere else:

| Test | Where it looks |
|-|-|
| `Test.from_end("TAG", at: 128)` | Where the last 128 bytes begin. A window still runs forward from there. With no pointers, it takes the last match in its window, and asks for bytes from the back. |
| `Test.from_previous("=", at: 3)` | 3 bytes on from where the match of the test just before it begins. `at` may be negative. Only that one match is tried, and nothing is asked for until it's found. |

For both, a window that would begin before the data is cut at offset 0. Other bytes there aren't
found, and a number there fails the test. Pointers lead on just as they do from the start. Evidence
and requests always count from the start.

`.absent()` turns any of these into a test for absence, as in
`Test.from_end("%%EOF", at: 1024, window: 1024).absent()`. It looks in the same place, and passes if
the bytes are nowhere in its window. Its match is 0 bytes where its window begins, after any cut at
offset 0, and a test that counts from it counts from there. It isn't quite the plain test's
opposite: both fail if the offset is beyond the end, a pointer leads outside the data, or the test
that they count from fails. While the plain test is undecided, it asks for the same range, or for
the size. If it has no pointers, and the data isn't known to reach its offset, it adds the one byte
before that range.

Among the types that match:
1. A subtype beats its parent.
2. Between siblings, and between types with no parent, the higher `priority` wins, and takes its
   subtypes with it. If those priorities are equal, their subtypes are compared in the same way, and
   a type that has a matching subtype beats one that has none.
3. A tie goes to the longest of the `hints` that matches the file's name, such as `"*.tar.gz"`, and
   then to the type that was listed first. A match's `tied_with` names the other types. Its
   `chosen_by` is `:file_name` if the hints left just one, and `:listing_order` if they didn't.

A match's `evidence` says, for the type and each ancestor, which alternative passed and where.

### Plain text
The demo calls a file text if there's no zero byte in its first 1,024, and no other type matches:

```stet
Signature { name: "text/plain", any_of: [[Test("\0", window: 1024).absent()]], priority: -2 },
```

That's only a rule of thumb. It misses UTF-16, where each ASCII character has a zero byte, and it
takes in binary data that happens to have no zero there.

### Signatures that text could match
The demo calls a file a tar if, at 257, it has "ustar" and a zero byte, or "ustar", two spaces and a
zero byte. That misses the oldest tars, which have no such mark, and an empty one. It doesn't test
the header's checksum, so any file with those bytes there is a tar, even a valid ZIP.

It calls a file a DOS program if it begins with "MZ" and has a zero byte in its first 1,024.
Contents can't always settle this. Other binary data that begins with "MZ" passes too, and a program
with no zero there, or one that's cut off before its first, is taken for text. A Windows program is
a subtype, so the same goes for it.

### Looking in a ZIP's directory
A ZIP's last record says where its directory is. This finds the record, follows the number at 16 in
it, and searches from there to the end. If that number is 0xFFFFFFFF, as in an archive of over 4 GB,
it follows ZIP64's 64-bit offset instead, and if ZIP64's records are missing, the file is just a
`zip`. For a docx of 30 MB, it reads 4 bytes and the last 64 KB.

```stet
last_record = Test.from_end("PK\x05\x06", at: 65_557, window: 65_557)
zip64_mark = Test.from_previous("\xff\xff\xff\xff", at: 16)
le32 = Pointer { format: :le32 }
le64 = Pointer { format: :le64 }
sniffer = Sniffer([
  Signature { name: "zip", any_of: [[Test("PK\x03\x04")]] },
  Signature {
    name: "docx",
    parent: "zip",
    any_of: [
      [
        last_record,
        zip64_mark.absent(),
        Test.from_previous("word/document.xml", at: 0, window: 1 << 56, via: [le32]),
      ],
      [
        last_record,
        zip64_mark,
        Test.from_previous("PK\x06\x07", at: -36),  // ZIP64's locator.
        Test.from_previous("PK\x06\x06", at: 8, via: [le64]),  // Its end record.
        Test.from_previous("word/document.xml", at: 48, window: 1 << 56, via: [le64]),
      ],
    ],
  },
])
```

A ZIP that merely stores a docx stays a `zip`. But there's a good deal that this can't tell:
- It finds text, and not a member, so "old/word/document.xml.bak" or a comment will do. The demo
  rules out longer paths, by matching the whole directory entry with a mask.
- It doesn't look inside a member, so it can't tell a docx from a docm or from a forgery. It misses
  a docx whose main part has another name, as the demo misses a jar with no manifest.
- It doesn't allow for data that was put in front of the archive. Then it searches from the wrong
  place or not at all, and may read far more.
- It trusts the last "PK\x05\x06". One in the archive's comment hides the real record, and a ZIP
  that's cut off soon after a stored docx is judged by that docx's record.

## Partial data
| Call | Use |
|-|-|
| `seen.add(at, bytes)` | Bytes from anywhere, in any order. They needn't be just those asked for. |
| `seen.set_size(size)` | The data's exact size, such as an upload's declared length. `seen.size()` returns it, if it's known in this or another way. |
| `seen.end_at(offset)` | Any offset at which a read returned nothing. It's only a bound on the size. |
| `seen.push(bytes)`, `seen.finish()` | The next chunk of a stream, and its end. Both count from the furthest byte seen, even one given by `add`. |

A test from the end waits until the size is known: it has been stated, or the stream has finished,
or the byte just before the bound has been seen, or the bound is 0. If a type that could still win
or tie is waiting for that, and no range is wanted, the verdict is `:needs_size`, with the match so
far. If you can't learn the size, read on to the end and call `finish`.

A sample keeps every byte that it's given, since a pointer may lead backward. A pointer can also
lead far ahead, so if you can't seek, set yourself a limit, and then use the match so far that comes
with `:needs`. A call fails if it contradicts the sample, as when a file changes while you read it,
or a stream finishes short of its stated size.

Each `sniff` tests the table afresh, so read all of a range before you call it again, though it may
span bytes that you've given. If you call it after every chunk of a stream instead, a wide search
takes time in the square of the stream's size.

A search takes linear time, in whatever order the bytes came. With a mask it can take the window's
size times the pattern's, and each gap in the sample can cost it the square of the pattern's size.
The unread rest of the data counts as a gap, even in a new sample that's read as it's asked for.
Adding bytes in a random order slows down once there are tens of thousands of gaps. So does filling
them from the middle of the sample, so give a range from the back in one `add`.

## What's proved
These hold for every table and all data.

Verdicts:
- For a given file name, a final verdict never changes, whatever the sample is told. Nor do its
  evidence and its ties. It's what `identify` returns for any whole file that fits the sample.
- A type is reported only if its signature and each of its ancestors' match the bytes seen. Its
  evidence gives the first alternative that has passed, and the place and the size of each test's
  match.
- If any type has matched, one is reported. No type that has matched is a subtype of that one, or
  outranks it.
- A file's name only chooses among the types that tie, by the longest hint that matches, and
  `chosen_by` says what settled it. The others are named in the order in which you listed them.

Tests:
- A search takes the first match in its window, and only passes once no earlier place could match.
  One from the end with no pointers takes the last, and waits for the later places instead.
- A test from the end is measured from the exact size, and is undecided until that's known. A test
  from the previous one is measured from that one's match, and asks for nothing until it's found.
  If they have no pointers, their windows are cut at offset 0.
- A pointer is read in the size and byte order that its format names, and its arithmetic is exact.
  If it lies or leads outside the data, its test fails.
- A test for absence never passes, even on a sample, if the file has those bytes wholly inside its
  window. On complete data it passes whenever they aren't there, unless its offset is beyond the
  end, or a pointer or the test that it counts from fails. While the plain test is undecided, it
  asks for the same thing, but for the one byte that's added as "Signatures" says.

Requests:
- A range or the size is asked for only if a type that could still win or tie is waiting for it,
  for its own signature or an ancestor's.
- A range starts at a missing byte, and stops by the known end. It's the lowest that's wanted, and
  the largest at that offset. It covers the rest of a pointer, or else as much as NOTES.md says.
- If all the tests count from the start and have no pointers, no request begins before an earlier
  one, whatever the sample is told between them, and even if only an empty read shows the end.
- If you give all of each range, and call `end_at` where the file falls short of one, a search makes
  at most one request for the first 64 KB of its window, and one more for each doubling of that.
  That holds in either direction, whatever gaps the sample has. It counts one search by itself, and
  not the requests for a pointer, the size, the byte before a test for absence or any other test.
- The size is asked for only if it isn't known, and no range is wanted.
- Complete data always gets a final verdict. If you give what's asked for from a file that doesn't
  change, even a byte at a time, and call `end_at` when a read returns nothing, you reach the whole
  file's verdict. When the size is asked for, you may state it, or read on to the end from the
  furthest byte seen.

Samples and tables:
- A sample holds exactly the bytes that it was given. It refuses just what contradicts them, its
  bound or its size. A refusal changes nothing, and names the offset that's at fault, or the two
  numbers that disagree.
- A sample knows its size in just the four cases under "Partial data", and a known size never
  changes.
- A sample that's only told the truth about a file refuses nothing, and any size that it knows is
  the file's. A `push` or a `finish` is only true if it follows the furthest byte seen, even one
  given by `add`.
- A table or a test is refused just when it has one of the faults that are listed here or in
  NOTES.md.
- `Sniffer(…)`, `sniff` and `identify` always end, and never panic.

The proofs assume the claims of Stet's standard library and of `glob`, and that memory doesn't run
out. No rule rests on a check at run time. They don't say that a verdict comes quickly.

## What's only tested
- Whether a hint matches a name, which is left to `glob`. It's proved only that `glob` is given the
  name's last part and the hint in lower case, and that the longest hint that it accepts counts.
- Which fault and which type a refused table or test is blamed on, which contradiction is named if a
  size has several, and the wording of all messages.
- How many requests a search makes through `sniff`. The proof calls the search itself.
- Speed. test/large.stet searches 64 MB of data in both directions, with and without gaps, runs
  10,000 signatures and a chain of a million tests, and checks the answers. It prints the times but
  sets no limit on them, so it only notices a slowdown that's drastic. The same goes for the tests
  that give a million blocks out of order, close 400,000 gaps in one call, or put a long pattern
  beside a gap.
- The text, tar, DOS and ZIP signatures above, the demo's loop and some of its other formats.

The tests also compare verdicts, requests and hints with plain models, on random tables of up to 40
types and with bytes arriving in any order.
