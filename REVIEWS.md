# Reviews

## 2027-01-06, at 5f0adb9
One bug, which is about speed. I saw no wrong verdict from the package, and no panic.

### Bug: a wide search from the end takes minutes if the sample has many gaps
**Input.** A half-finished download. The file is 512 MB of random bytes with no "%%EOF", and the
sample holds a random half of its 16 KB blocks. The table's only test is
`Test.from_end("%%EOF", at: 512 << 20, window: 512 << 20)`. State the size when it's asked for, and
give all of each range before calling `sniff` again, as README.md advises.

**Right answer.** A final verdict with no type, in about a second. README.md says that "a search
takes linear time, in whatever order the bytes came", and that a gap costs at most the square of the
pattern's size.

**What it did.** It gave that verdict after 460 s and 8,266 requests. The last two rows below look
for "END!" in a file of "t", of which every other 4 KB block is held. From 8 MB to 64 MB, each
doubling of that file took four times as long.

| File | From the end, with gaps | From the start, with those gaps | From the end, with a new sample |
|-|-|-|-|
| 512 MB, as above | 460 s, 8,266 requests | 0.3 s, 14 | 0.4 s, 14 |
| 64 MB | 9.5 s, 8,192 requests | 0.03 s, 11 | 0.04 s, 11 |
| 64 MB, mask `"\xdf\xdf\xdf\xff"` | 217 s, 8,192 requests | 0.15 s, 11 | 0.14 s, 11 |

The requests follow NOTES.md, but no page warns of this cost. It takes both a wide window and many
gaps: a ZIP's window of 65,557 took under 1 ms on the 512 MB sample.

### For the owner to decide
README.md or NOTES.md names each of these gaps. I tried them, and they could hurt a user.
1. **A test for absence fails if its offset is outside the data.** This is the open question in
   NOTES.md. In the ticket's case 6, "MZ\x40.NE", "MZ\x04." and "MZ" are `dos` and not `old`, though
   none has a "PE". So such a test can't spot a file that was cut off before a pointer's target. The
   edge differs too: "no x at 9" passes on 9 bytes, but a pointer to 4 fails on 4 bytes.
2. **`push` after an `add` further ahead misplaces the chunk, with no warning.** `push("ab")`,
   `add(8, "yz")`, `push("cd")` and `finish()` all succeed, and give a size of 12. A caller who peeks
   at a 10-byte file's trailer, and then goes on streaming, has a sample of some other file.
3. **Calling `sniff` after every chunk is slow for a wide search.** "No byte above 127 anywhere", on
   16 MB in chunks of 4 KB, took 27 s. Read as asked, it took 0.06 s. A test for absence meets this
   on every file that passes, since it has to go through its whole window.
4. **A ZIP goes by its last "PK\x05\x06".** The demo calls a ZIP that stores a docx a docx, once its
   last 60 bytes are cut off. It calls a real docx with those four bytes in its comment a ZIP.

These aren't named anywhere, but are just what the demo's table asks for:
- Text, HTML or a valid ZIP with "mustard" at offset 256 is a tar file, with no tie reported.
- A CSV that begins "MZ,Mozambique" is a DOS program.
- `<html>A PDF starts with %PDF-1.7</html>`, named pdf.html, is a PDF that "could also be" HTML.

### What else I tried
- 500,000 random tables against a model of my own, from a project that imports the package. They
  mixed all three starting points, absence, masks, chains of pointers, subtypes and ties, with
  offsets at 2^56 and at both ends of Int. `identify` agreed on the type and its tests' places.
- Each of those again through a sample, with short reads, and half with stray bytes and bounds. Each
  reached `identify`'s answer and kept it, and no request was in vain.
- 100,000 tied types with a hint each, which took 62 ms, and README.md's docx of 30 MB, which took
  two reads.
- The demo, on ZIPs made by Python: nested, doubled, with the longest comment and with 200,001
  members. Also on a tar, a link, an empty file, UTF-16, devices, a pointer far past the end, and
  names that aren't UTF-8. It refuses a folder, a missing file and a pipe, each with a message.

## 2027-01-07, at e67464b
The code is the same as in the review above, so its bug and its questions stand. I looked where it
didn't, and found one more bug, which is about the order of requests. I saw no wrong verdict from
the package, and no panic.

### Bug: a test for absence makes requests go backward, with no pointers
**Input.** The table's only test is `Test("x", at: 9).absent()`, and the file is "123456789". Start
with a new sample, give what's asked for, and call `end_at` when a read returns nothing.

**Right answer.** No request below offset 9, once 9 has been asked for. README.md says that
"requests only move forward if all the tests count from the start and have no pointers". Its test in
tests/requests.tests says what that's for: "a caller that can't seek back can skip what isn't asked
for".

**What it did.** It asked for 1 byte at 9, and after `end_at(9)`, for 1 byte at 8. A caller that
skipped to 9 can't give that, so it gets no final verdict unless it can state the size. Nor can it
guess: "hello" gets the same two requests, but has no type, while "123456789" matches.

It can happen on any file that ends by such a test's offset. With `[Test("GIF89a"), Test("ustar",
at: 257).absent()]`, a file of 43 bytes is asked for 6 bytes at 0, 5 at 257, and then 1 at 256. Of
200,000 random tables from the start with no pointers, 9,723 went backward when 30% of their tests
were for absence. Of 200,000 with no such test, none did. NOTES.md allows this request, under "Tests
for absence", so the two pages disagree.

### For the owner to decide
README.md names each of these gaps. I tried them, and they could hurt a user.
1. **A ZIP of over 4 GB can get the wrong type, or fill memory.** These are valid archives from
   Python's zipfile, with their members stored, given to the demo:

   | Members | Answer | Time | Memory |
   |-|-|-|-|
   | 3.9 GB of zeros, then a.docx | ZIP | 1 ms | 14 MB |
   | 4 GB of zeros, then a.docx | **docx** | 1 ms | 14 MB |
   | 6 GB of zeros | ZIP | 12 s | 3.1 GB |
   | 8 GB of zeros | ZIP | 31 s | 6.3 GB |

   The other way round, a tiny archive that lists word/document.xml is only a ZIP if `zip -fz` made
   it.
2. **A long pattern can be slow even on a new sample that's read just as asked.** The pattern is
   64 KB of zeros with a 1 in the middle, and the window is a file of 4 MB of zeros. It took 44 s,
   where `identify` took under 1 ms. A pattern of 16 KB took 2 s. README.md puts this cost on "each
   gap in the sample", and a reader may not count the unread rest of the file as one.
3. **Adding blocks in a random order takes time in the square of their number.** With blocks of 512
   bytes, 32 MB took 0.6 s, 128 MB took 5 s, and 512 MB took 98 s.

This isn't named anywhere: if a file changes while the demo reads it, the message doesn't say which
file it was, as in "there's a byte at offset N, so the size can't be N".

### What else I tried
- Searches in both directions through 32 MB of repeating bytes, for near misses of 2 bytes to 1 MB.
  The two agreed on whether there was a match, and the slowest took 0.3 s.
- One sniffer used by 2,000 tasks, each with its own sample and a copy of it.
- A line of 20,000 subtypes, which took 6 s to build, and a cycle of 200,000, refused in 0.1 s.
- Hints with 500 wildcards on a name of 1 MB, which took 18 ms.
- 20 subtypes that each count from a masked search of 64 MB, which took 7 s through a sample.
- The demo, 20,000 times each on a file that was being replaced, rewritten and appended to. One that
  was replaced by a rename always had the old type or the new.
- The demo, on real objects, a jar, four kinds of tar, and streamed, split, padded and encrypted
  ZIPs.
