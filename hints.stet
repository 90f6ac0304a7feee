// Compares a file's name with a type's hints.

import glob

// Returns the size of the longest hint that matches a name, or none if no hint does. It's a measure
// of how well the name fits, by which "*.tar.gz" beats "*.gz".
pub fn longest_match(hints: [Text], path: [u8]) -> Size? {
  name = base_name(path).lower_ascii()
  if name.is_empty() { return none }

  hints.filter(hint => glob.matches_wildcard(hint.lower_ascii(), name)).map(hint => hint.size).max()
}

// Uploads can come with either kind of separator, whatever system this runs on.
fn base_name(path: [u8]) -> [u8] {
  separator = path.find_last_where(byte => byte is '/' | '\\') else return path
  path[separator + 1..]
}
