// Compares a file's name with the hints of types that tie.

import glob

// Returns the index of the list that has the longest hint for a name, so that "*.tar.gz" beats
// "*.gz". If several have, it's the first of them, and if no hint fits, it's none.
pub fn best_fit(hint_lists: [[Text]], path: [u8]) -> Size? {
  claim if result is some(index) { index < hint_lists.size }

  name = base_name(path).lower_ascii()
  if name.is_empty() { return none }

  var best: Size? = none, longest = 0
  for index, hints in hint_lists {
    for hint in hints {
      if hint.size > longest and glob.matches_wildcard(hint.lower_ascii(), name) {
        best = index
        longest = hint.size
      }
    }
  }

  best
}

// Uploads can come with either kind of separator, whatever system this runs on.
fn base_name(path: [u8]) -> [u8] {
  separator = path.find_last_where(byte => byte is '/' | '\\') else return path
  path[separator + 1..]
}
