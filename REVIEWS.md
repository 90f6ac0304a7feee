# Reviews

## 2027-01-06, at 5f0adb9
One bug, which is about speed. I saw no wrong verdict from the package, and no panic.

### Bug: a wide search from the end takes minutes if the sample has many gaps
**Input.** A half-finished download. The file is 512 MB of random bytes with no "%%EOF", and the
sample holds a random half of its 16 KB blocks. The table's only test is
`Test.from_end("%%EOF", at: 512 << 20, window: 512 << 20)`. State the size when it's asked for, and
give all of each range before calling `sniff` again, as README.md advises.

**Right answer.** A final verdict with no type, in about a second. README.md says that "a search
takes linear time, in whatever order the bytes came", and that a gap costs at most the square of the
pattern's size.

**What it did.** It gave that verdict after 460 s and 8,266 requests. The last two rows below look
for "END!" in a file of "t", of which every other 4 KB block is held. From 8 MB to 64 MB, each
doubling of that file took four times as long.

| File | From the end, with gaps | From the start, with those gaps | From the end, with a new sample |
|-|-|-|-|
| 512 MB, as above | 460 s, 8,266 requests | 0.3 s, 14 | 0.4 s, 14 |
| 64 MB | 9.5 s, 8,192 requests | 0.03 s, 11 | 0.04 s, 11 |
| 64 MB, mask `"\xdf\xdf\xdf\xff"` | 217 s, 8,192 requests | 0.15 s, 11 | 0.14 s, 11 |

The requests follow NOTES.md, but no page warns of this cost. It takes both a wide window and many
gaps: a ZIP's window of 65,557 took under 1 ms on the 512 MB sample.

### For the owner to decide
README.md or NOTES.md names each of these gaps. I tried them, and they could hurt a user.
1. **A test for absence fails if its offset is outside the data.** This is the open question in
   NOTES.md. In the ticket's case 6, "MZ\x40.NE", "MZ\x04." and "MZ" are `dos` and not `old`, though
   none has a "PE". So such a test can't spot a file that was cut off before a pointer's target. The
   edge differs too: "no x at 9" passes on 9 bytes, but a pointer to 4 fails on 4 bytes.
2. **`push` after an `add` further ahead misplaces the chunk, with no warning.** `push("ab")`,
   `add(8, "yz")`, `push("cd")` and `finish()` all succeed, and give a size of 12. A caller who peeks
   at a 10-byte file's trailer, and then goes on streaming, has a sample of some other file.
3. **Calling `sniff` after every chunk is slow for a wide search.** "No byte above 127 anywhere", on
   16 MB in chunks of 4 KB, took 27 s. Read as asked, it took 0.06 s. A test for absence meets this
   on every file that passes, since it has to go through its whole window.
4. **A ZIP goes by its last "PK\x05\x06".** The demo calls a ZIP that stores a docx a docx, once its
   last 60 bytes are cut off. It calls a real docx with those four bytes in its comment a ZIP.

These aren't named anywhere, but are just what the demo's table asks for:
- Text, HTML or a valid ZIP with "mustard" at offset 256 is a tar file, with no tie reported.
- A CSV that begins "MZ,Mozambique" is a DOS program.
- `<html>A PDF starts with %PDF-1.7</html>`, named pdf.html, is a PDF that "could also be" HTML.

### What else I tried
- 500,000 random tables against a model of my own, from a project that imports the package. They
  mixed all three starting points, absence, masks, chains of pointers, subtypes and ties, with
  offsets at 2^56 and at both ends of Int. `identify` agreed on the type and its tests' places.
- Each of those again through a sample, with short reads, and half with stray bytes and bounds. Each
  reached `identify`'s answer and kept it, and no request was in vain.
- 100,000 tied types with a hint each, which took 62 ms, and README.md's docx of 30 MB, which took
  two reads.
- The demo, on ZIPs made by Python: nested, doubled, with the longest comment and with 200,001
  members. Also on a tar, a link, an empty file, UTF-16, devices, a pointer far past the end, and
  names that aren't UTF-8. It refuses a folder, a missing file and a pipe, each with a message.
