# Notes

## Open questions about the spec
None.

## Rules that must always hold
1. A final verdict is the whole file's, and never changes when more bytes or the size arrive, in
   whatever order they come. If I give whatever is asked for, I reach one.
2. A type is reported only if its signature matches the data, and so does each of its ancestors'.
3. No type that matches is more specific than the one reported, or outranks it.
4. A file's name only chooses among types that tie on their contents.
5. An offset that points outside the data fails that test, even one for absence, and nothing else.
   The exception is a window that counts from the end or from the previous test, with no pointers,
   which is cut at offset 0. No data causes a panic.
6. I'm never asked for anything in vain. A range starts at a byte that I haven't given, and stays
   within the end that I've told of, and a size that's known isn't asked for. So complete data
   always gets a final verdict.
7. A test is only ever measured from the data's exact size, never from a bound, and a known size
   never changes.
8. A test for absence never passes on data that has those bytes in its window.
9. If all my tests count from the start and have no pointers, and I give what's asked for, no
   request begins before an earlier one.
10. If I give all of each range, the number of requests for one search grows only with the logarithm
    of its window, in either direction, whatever gaps my sample has.

## Other rules
### Verdicts
- A verdict may wait for bytes, or a size, that can't change the type but could change its evidence
  or its ties: those of an earlier alternative, of another part of a search window, or of a type
  that might tie.

### Tests
- A test from the end waits for the size even if the bound is already too small for it.
- A window that's cut at offset 0 still ends where it would have.
- A masked byte has to be present and seen, even if its mask is 0.
- Offsets go up to 2^56, the largest size in Stet. A pointer that leads further, or to a negative
  offset, fails its test without asking for bytes.

### Tests for absence
- A window may begin just where the data ends, but a pointer has to lead to one of the data's bytes,
  as it does for any test. So "no x at 9" passes on 9 bytes and fails on 8, while "no PE where this
  number points" fails if the number points to the data's end.
- A test with no `window` has one of its bytes' size, which is cut at offset 0 like any other. It
  passes if the cut leaves too little to hold the bytes, or nothing. So "no # before KEY" passes on
  "KEY".
- If a bound leaves no room for the bytes, but the offset may yet be outside the data, the test asks
  for the one byte that settles that: the one before its window, or the one that a pointer leads to.
- Turning a test for absence into one again changes nothing.

### Samples
- A stated size is also a bound. If stating it is refused, the refusal names a size that's known, or
  else a smaller bound, or else the furthest byte seen. After it, a smaller bound is refused.
- A refused `add` or `push` names the first byte given that's past the end, or if there's none, the
  first that changed. If no size was stated, a refused `end_at` names the furthest byte seen.

### The demo
- An empty file has no zero byte, so it's text/plain.
- A ZIP that lists the members of two of docx, xlsx and jar is a tie. An EPUB's header beats them.
- A device has no size to give, so the demo reports the match so far, and a docx on one is a ZIP.
