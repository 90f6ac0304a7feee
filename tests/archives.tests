// Makes ZIP files whose members are stored uncompressed. Their dates and checksums are left at 0.

import random { Rng }
import sniff { Match, Sample, Sniffer }

// Where an archive says that its directory is.
pub type Ending =
  | plain            // In the last record, unless the offset is too large for that.
  | zip64            // In ZIP64's end record, and the last record has 0xFFFFFFFF.
  | records_missing  // Nowhere, since ZIP64's two records have been taken out.

// A file with a run of zeros in it, which may be too large to hold.
pub data SparseFile { head: List<u8>, zeros: Size, tail: List<u8> }

pub fn zip_of(
  members: [(Text, List<u8>)],
  comment_size: u16 = 0,
  ending: Ending = :plain,
) -> List<u8> {
  rest_of_zip(0, [], members, comment_size, ending)
}

// Makes a ZIP that stores this many zeros before its other members.
pub fn large_zip_of(
  zeros: Size,
  members: [(Text, List<u8>)],
  comment_size: u16 = 0,
  ending: Ending = :plain,
) -> SparseFile {
  (head, entry) = header_and_entry("zeros", zeros, 0)
  tail = rest_of_zip(head.size + zeros, [entry], members, comment_size, ending)
  SparseFile { head, zeros, tail }
}

// Makes a ZIP of any size and form, and returns it with those of the names that a reader would find
// in its directory. Its members are ZIPs too, and list all of the names.
pub fn random_zip(names: [Text], edit rng: Rng) -> (SparseFile, List<Text>) {
  listed = names.filter(_ => rng.chance(0.4))
  decoy = zip_of(names.map(name => (name, List<u8>())), ending: random_ending(edit rng))
  members = (listed + ["stored.zip"]).map(name => (name, decoy))

  // The third kind puts the directory, or a member, right around the offset 0xFFFFFFFF.
  zeros = match rng.below(3) {
    0 => rng.below(100_000)
    1 => rng.below(1 << 36)
    else => too_large - rng.between(-100, 2000)
  }

  comment_size = u16(if rng.chance(0.8) { 0 } else { 65_535 - rng.below(100) })
  ending = random_ending(edit rng)
  file = large_zip_of(zeros, members, comment_size, ending)
  (file, if ending == :records_missing { [] } else { listed })
}

fn random_ending(edit rng: Rng) -> Ending { Ending.all[rng.below(Ending.all.size)] }

// Returns what follows the first `start` bytes of a ZIP, whose members so far have these entries.
fn rest_of_zip(
  start: Size,
  take entries: List<List<u8>>,
  members: [(Text, List<u8>)],
  comment_size: u16,
  ending: Ending,
) -> List<u8> {
  var stored = List<u8>()
  for (name, contents) in members {
    (header, entry) = header_and_entry(name, contents.size, start + stored.size)
    entries.push(entry)
    stored.extend(concat([header, contents]))
  }

  directory = entries.join([])
  at = start + stored.size
  is_zip64 = ending != :plain or at >= too_large
  records: List<u8> = if is_zip64 and ending != :records_missing {
    zip64_records(entries.size, at, directory.size)
  } else {
    []
  }

  count = u16(entries.size).le_bytes()
  place = concat([le32(directory.size), le32(if is_zip64 { too_large } else { at })])
  comment = concat([comment_size.le_bytes(), List.filled(comment_size, u8('c'))])
  concat([stored, directory, records, "PK\x05\x06", [0; 4], count, count, place, comment])
}

// Returns a member's own header, and its entry in the directory.
fn header_and_entry(name: Str, size: Size, at: Size) -> (List<u8>, List<u8>) {
  numbers = [size, size, at].filter(number => number >= too_large).flat_map(number => le64(number))
  extra: List<u8> = if numbers.is_empty() {
    []
  } else {
    concat(["\x01\0", le16(numbers.size), numbers])
  }

  details = concat([[0; 14], le32(size), le32(size), le16(name.size), le16(extra.size)])
  (
    concat(["PK\x03\x04", details, name, extra]),
    concat(["PK\x01\x02", [0; 2], details, [0; 10], le32(at), name, extra]),
  )
}

// Returns ZIP64's end record and then its locator, for a directory of this size at this offset.
fn zip64_records(count: Size, at: Size, size: Size) -> List<u8> {
  record = concat(["PK\x06\x06", le64(44), [0; 12], le64(count), le64(count), le64(size), le64(at)])
  concat([record, "PK\x06\x07", [0; 4], le64(at + size), le32(1)])
}

// A field of 32 bits holds this if its number is in one of ZIP64's.
const too_large = 0xffff_ffff

fn le16(number: Size) -> List<u8> { concat([u16(number).le_bytes()]) }
fn le32(number: Size) -> List<u8> { concat([u32(min(number, too_large)).le_bytes()]) }
fn le64(number: Size) -> List<u8> { concat([u64(number).le_bytes()]) }

// Gives a sniffer what it asks for, which has to come to less than 1 MB.
pub fn identify_sparse(sniffer: Sniffer, file: SparseFile) -> Match? {
  tail_at = file.head.size + file.zeros
  var seen = Sample(), total = 0
  seen.set_size(tail_at + file.tail.size)
  loop {
    match sniffer.sniff(seen) {
      :final(best) => return best
      :needs_size(_) => panic("the size was stated")
      :needs(range, _) => {
        total += range.size
        expect total < 1_000_000
        seen.add(range.at, List.filled_by(range.size, index => {
          file.head.get(range.at + index) else file.tail.get(range.at + index - tail_at) else 0
        }))
      }
    }
  }
}
