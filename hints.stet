// Compares a file's name with a type's hints.

import glob

// Returns the size of the longest hint that matches a name, or none if no hint does. It's a measure
// of how well the name fits, by which "*.tar.gz" beats "*.gz".
pub fn longest_match(hints: [Text], path: [u8]) -> Size? {
  claim (result is none) == every hint in hints { not fits(hint, path) }
  claim if result is some(size) {
    (any hint in hints { fits(hint, path) and hint.size == size })
      and every hint in hints { hint.size <= size or not fits(hint, path) }
  }

  name = base_name(path).lower_ascii()
  if name.is_empty() { return none }

  hints.filter(hint => glob.matches_wildcard(hint.lower_ascii(), name)).map(hint => hint.size).max()
}

// Uploads can come with either kind of separator, whatever system this runs on.
fn base_name(path: [u8]) -> [u8] {
  claim result.size <= path.size and result == path[path.size - result.size..]
  claim not result.has('/') and not result.has('\\')
  claim result.size == path.size or path[path.size - result.size - 1] is '/' | '\\'

  separator = path.find_last_where(byte => byte is '/' | '\\') else return path
  path[separator + 1..]
}

// The claims are written in terms of this definition. What a wildcard means is left to `glob`.
spec fn fits(hint: Text, path: [u8]) -> Bool {
  name = base_name(path)
  name.size > 0 and glob.matches_wildcard(hint.lower_ascii(), name.lower_ascii())
}
