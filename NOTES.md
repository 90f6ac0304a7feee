# Notes

## Open questions about the spec
- **How do priority and "most specific" combine?** SPEC.md doesn't say. Here two types are compared
  by the priorities along their lines of descent, from the root down, and a longer line beats its
  own beginning. So a subtype always beats its parent, but its priority can't lift it over a type
  whose root has a higher priority than its own root.
- **Is the evidence part of a final verdict?** Here it is, and so is the list of tied types. So a
  verdict may wait for bytes that can't change the type: those of an earlier alternative, of an
  earlier part of a search window, or of a type that might tie.
- **What if a tie is left after the hints?** The type that was listed first is reported, and the
  verdict says so and names the others.
- **Should an exact name beat a wildcard?** Here only a hint's length counts, so for "Makefile" the
  hint `makefile*` beats `makefile`.
- **Should the match so far count a search whose bytes are in sight?** Here it doesn't while an
  earlier place in the window is unseen. So "%PDF-" at offset 100, with nothing before it, gives no
  match so far, though the data has to be of that type.
- **Should `sniff` be cheap to call after every chunk of a stream?** Here it keeps nothing between
  calls, so each search starts again. Resuming would take a value that the caller keeps for each
  file, beside the sample.

## Rules that must always hold
1. A final verdict never changes when more bytes arrive, in whatever order they come.
2. A type is reported only if its signature matches the data, and so does each of its ancestors'.
3. No type that matches is more specific than the one reported, or outranks it.
4. A file's name only chooses among types that tie on their contents.
5. An offset that points outside the data fails that test, and nothing else. No data causes a panic.
6. I'm never asked for bytes in vain: a range starts at a byte that I haven't given, and stays
   within the end that I've told of. So complete data always gets a final verdict.

## Other rules
- A hint is compared with the last part of the name, after any `/` or `\`, ignoring ASCII case. `*`
  stands for any text, `?` for one character, and a backslash makes the next character literal. No
  hint matches an empty name, and a parent's hints don't count for its subtypes.
- A hint's length is its size in bytes, counting its wildcards and backslashes.
- The lowest missing offset is asked for first, among the types that could still win or tie. Of
  two ranges at that offset, the larger is. A subtype waits for its ancestors' bytes as well as its
  own.
- A search asks for 64 KB from its first missing byte that matters, or for as much as it has been
  through if that's more, but never goes beyond its window.
- A refused `add` or `push` names the first byte given that's past the end, or if there's none, the
  first that changed. A refused `end_at` names the furthest byte seen.
- A masked byte has to be present and seen, even if its mask is 0.
- An alternative with no tests, `[[]]`, matches all data. That makes a fallback type, given the
  lowest priority. As a subtype, it always beats its parent.
- A test is refused if it has no bytes, a mask of another size, or a window smaller than its bytes.
- Offsets go up to 2^56, the largest size in Stet. A pointer that leads further, or to a negative
  offset, fails its test without asking for bytes.
