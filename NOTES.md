# Notes

## Open questions about the spec
None.

## Rules that must always hold
1. A final verdict is the whole file's, and never changes when more bytes or the size arrive, in
   whatever order they come. If I give whatever is asked for, I reach one.
2. A type is reported only if its signature matches the data, and so does each of its ancestors'.
3. No type that matches is more specific than the one reported, or outranks it.
4. A file's name only chooses among types that tie on their contents.
5. An offset that points outside the data fails that test, even one for absence, and nothing else.
   The exception is a window that counts from the end or from the previous test, with no pointers,
   which is cut at offset 0. No data causes a panic.
6. I'm never asked for anything in vain. A range starts at a byte that I haven't given, and stays
   within the end that I've told of, and a size that's known isn't asked for. So complete data
   always gets a final verdict.
7. A test is only ever measured from the data's exact size, never from a bound, and a known size
   never changes.
8. A test for absence never passes on data that has those bytes in its window.
9. If all my tests count from the start and have no pointers, and I give what's asked for, no
   request begins before an earlier one.
10. If I give all of each range, the number of requests for one search grows only with the logarithm
    of its window, in either direction, whatever gaps my sample has.

## Other rules
### Verdicts
- Two types are compared by the priorities along their lines of descent, from the root down, and a
  longer line beats its own beginning. So a subtype always beats its parent, but its priority can't
  lift it over a type whose root has a higher priority than its own root.
- The evidence and the list of tied types are part of a final verdict. So a verdict may wait for
  bytes, or a size, that can't change the type: those of an earlier alternative, of another part of
  a search window, or of a type that might tie.
- If a tie is left after the hints, the type that was listed first is reported, and the verdict says
  so and names the others.
- The match so far doesn't count a search while a place that it would take first could still match.
  So "%PDF-" at offset 100, with nothing seen before it, gives no match so far.
- `sniff` keeps nothing between calls, so each search starts again.

### Hints
- A hint is compared with the last part of the name, after any `/` or `\`, ignoring ASCII case. `*`
  stands for any text, `?` for one character, and a backslash makes the next character literal. No
  hint matches an empty name, and a parent's hints don't count for its subtypes.
- A hint's length is its size in bytes, counting its wildcards and backslashes. Only that counts, so
  for "Makefile" the hint `makefile*` beats `makefile`.

### Tests
- A test from the end is undecided until the size is known, even if the bound is too small for it.
- A window that's cut at offset 0 still ends where it would have.
- A pointer that leads before the data fails its test, wherever the test counts from. Its window
  isn't cut at offset 0.
- A masked byte has to be present and seen, even if its mask is 0.
- An alternative with no tests, `[[]]`, matches all data. That makes a fallback type, given the
  lowest priority. As a subtype, it always beats its parent.
- A test is refused if it has no bytes, a mask of another size, or a window smaller than its bytes.
- Offsets go up to 2^56, the largest size in Stet. A pointer that leads further, or to a negative
  offset, fails its test without asking for bytes.

### Tests for absence
- A test for absence fails if its offset is outside the data, though the bytes aren't there. So
  "no x at 9" fails on 8 bytes.
- A window may begin just where the data ends, and then the test passes. So "no x at 9" passes on 9
  bytes, and "no = after KEY" passes on "KEY".
- A pointer has to lead to one of the data's bytes, as it does for any test. So "no PE where this
  number points" fails if the number is cut off, or points before the data, to its end or beyond.
- A test with no `window` has one of its bytes' size, which is cut at offset 0 like any other. It
  passes if the cut leaves too little to hold the bytes, or nothing. So "no # before KEY" passes on
  "KEY".
- If a bound leaves no room for the bytes, but the offset may yet be outside the data, the test asks
  for the one byte that settles that: the one before its window, or the one that a pointer leads to.
- Turning a test for absence into one again changes nothing.

### Requests
- The lowest missing offset is asked for first, among the types that could still win or tie. Of
  two ranges at that offset, the larger is. A subtype waits for its ancestors' bytes as well as its
  own.
- A search asks for 64 KB from its first missing byte that matters, or for as much as it has been
  through if that's more, but never goes beyond its window.
- A test from the end with no pointers asks from the back, even if it has no window. Its range ends
  at the last missing byte that matters, and begins at the lowest missing one in the same limits.
- In either direction, a range may span bytes that have been given.

### Samples
- A pushed chunk lands after the furthest byte seen, even one that `add` gave further ahead.
- A stated size is also a bound. Stating it is refused if it contradicts a size that's known, or
  else a smaller bound or the furthest byte seen. After it, a smaller bound is refused, and so is
  finishing short of it. Each of these refusals gives the two numbers that disagree.
- A refused `add` or `push` names the first byte given that's past the end, or if there's none, the
  first that changed. If no size was stated, a refused `end_at` names the furthest byte seen.

### The demo
- An empty file has no zero byte, so it's text/plain.
- A ZIP that lists the members of two of docx, xlsx and jar is a tie. An EPUB's header beats them.
- A device has no size to give, so the demo reports the match so far, and a docx on one is a ZIP.
