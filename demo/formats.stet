// A small table of real formats. It shows most features of a signature, but none of its pointers
// needs `scale`, `add` or `is_relative`.

import sniff { Format, Pointer, Signature, Sniffer, Test }

const zip = "application/zip"
const office = "application/vnd.openxmlformats-officedocument"
const dos = "application/x-dosexec"
const elf = "application/x-elf"
const ole = "application/x-ole-storage"
const ole_header: [u8] = "\xd0\xcf\x11\xe0\xa1\xb1\x1a\xe1"

pub fn sniffer() -> Sniffer {
  early_zero = Test("\0", window: 1024)
  Sniffer([
    // Bytes at fixed offsets.
    Signature { name: "image/png", any_of: [[Test("\x89PNG\r\n\x1a\n")]] },
    Signature { name: "image/jpeg", any_of: [[Test("\xff\xd8\xff")]] },
    Signature { name: "image/gif", any_of: [[Test("GIF87a")], [Test("GIF89a")]] },
    Signature { name: "audio/wav", any_of: [[Test("RIFF"), Test("WAVE", at: 8)]] },
    Signature { name: "application/gzip", any_of: [[Test("\x1f\x8b\x08")]] },
    Signature { name: "application/x-iso9660-image", any_of: [[Test("CD001", at: 0x8001)]] },

    // A tar file begins with its first member's name, which could look like another signature.
    // The zero byte keeps a word such as "mustard" from passing for its mark.
    Signature {
      name: "application/x-tar",
      any_of: [[Test("ustar\0", at: 257)], [Test("ustar  \0", at: 257)]],
      priority: 1,
    },

    // Searches have a low priority, since an archive that holds such a file would match too.
    Signature {
      name: "application/pdf",
      any_of: [[Test("%PDF-1.", window: 1024)], [Test("%PDF-2.", window: 1024)]],
      priority: -1,
    },
    Signature {
      name: "text/html",
      any_of: [[Test("<HTML", mask: "\xff\xdf\xdf\xdf\xdf", window: 256)]],  // In either case.
      priority: -1,
    },

    // This is only a rule of thumb, so it comes below every other type.
    Signature { name: "text/plain", any_of: [[early_zero.absent()]], priority: -2 },

    // Subtypes.
    Signature { name: zip, any_of: [[Test("PK\x03\x04")], [Test("PK\x05\x06")]] },
    Signature {
      name: "application/epub+zip",
      parent: zip,
      any_of: [[Test("mimetypeapplication/epub+zip", at: 30)]],
      priority: 1,  // Its header settles the matter, so the directory needn't be read.
    },
    zip_with("word/document.xml", "{office}.wordprocessingml.document", "*.docx"),
    zip_with("xl/workbook.xml", "{office}.spreadsheetml.sheet", "*.xlsx"),
    zip_with("META-INF/MANIFEST.MF", "application/java-archive", "*.jar"),
    Signature { name: elf, any_of: [[Test("\x7fELF")]] },
    Signature {
      name: "application/x-object",
      parent: elf,
      any_of: [[Test("\x01\0", at: 16)], [Test("\0\x01", at: 16)]],
    },

    // Text can begin with "MZ" too. The DOS header says where the Windows header is.
    Signature { name: dos, any_of: [[Test("MZ"), early_zero]] },
    Signature {
      name: "application/vnd.microsoft.portable-executable",
      parent: dos,
      any_of: [[Test("PE\0\0", at: 0x3c, via: [Pointer { format: :le32 }])]],
    },

    // These have the same header, so they tie. The first is for a name that suggests nothing.
    Signature { name: ole, any_of: [[Test(ole_header)]] },
    Signature { name: "application/msword", any_of: [[Test(ole_header)]], hints: ["*.doc"] },
    Signature { name: "application/vnd.ms-excel", any_of: [[Test(ole_header)]], hints: ["*.xls"] },
  ])
}

// A subtype for each ZIP whose directory lists a member.
fn zip_with(member: Str, name: Str, hint: Str) -> Signature {
  Signature {
    name,
    parent: zip,
    any_of: [ordinary_lists(member), zip64_lists(member)],
    hints: [hint],
  }
}

// An ordinary ZIP's last record points to the directory.
fn ordinary_lists(member: Str) -> List<Test> {
  [
    last_record(),
    zip64_mark().absent(),

    // That test's match is where the mark would have been, which is just where the pointer is.
    directory_lists(member, pointer_at: 0, format: :le32),
  ]
}

// In ZIP64 form, a locator just before the last record points to ZIP64's end record, and that
// points to the directory.
fn zip64_lists(member: Str) -> List<Test> {
  locator_size = 20
  [
    last_record(),
    zip64_mark(),

    // This counts back from the mark to the start of the last record, and then over the locator.
    Test.from_previous("PK\x06\x07", at: -mark_at - locator_size),
    Test.from_previous("PK\x06\x06", at: 8, via: [Pointer { format: :le64 }]),
    directory_lists(member, pointer_at: 48, format: :le64),
  ]
}

// The last record has 22 bytes and a comment of up to 65,535.
fn last_record() -> Test { Test.from_end("PK\x05\x06", at: 65_557, window: 65_557) }

// This far into the last record is a pointer to the directory, or else a mark for ZIP64 form.
const mark_at = 16

fn zip64_mark() -> Test { Test.from_previous("\xff\xff\xff\xff", at: mark_at) }

// Follows a pointer to the directory, and searches from there for a member's entry. `pointer_at`
// counts from the previous test's match.
fn directory_lists(member: Str, pointer_at: Int, format: Format) -> Test {
  // An entry has its name's size at 28, and its name at 46. Testing both rules out a longer path.
  entry = concat(["PK\x01\x02", [0; 24], u16(member.size).le_bytes(), [0; 16], member])
  mask = concat([[0xff; 4], [0; 24], [0xff; 2], [0; 16], List.filled(member.size, u8(0xff))])
  Test.from_previous(entry, at: pointer_at, mask: mask, window: 1 << 56, via: [Pointer { format }])
}
