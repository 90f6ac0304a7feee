// A small table of real formats, which uses every feature of a signature.

import sniff { Pointer, Signature, Sniffer, Test }

const zip = "application/zip"
const office = "application/vnd.openxmlformats-officedocument"
const dos = "application/x-dosexec"
const elf = "application/x-elf"
const ole = "application/x-ole-storage"

pub fn sniffer() -> Sniffer {
  early_zero = Test("\0", window: 1024)
  Sniffer([
    // Bytes at fixed offsets.
    Signature { name: "image/png", any_of: [[Test("\x89PNG\r\n\x1a\n")]] },
    Signature { name: "image/jpeg", any_of: [[Test("\xff\xd8\xff")]] },
    Signature { name: "image/gif", any_of: [[Test("GIF87a")], [Test("GIF89a")]] },
    Signature { name: "audio/wav", any_of: [[Test("RIFF"), Test("WAVE", at: 8)]] },
    Signature { name: "application/gzip", any_of: [[Test("\x1f\x8b\x08")]] },
    Signature { name: "application/x-iso9660-image", any_of: [[Test("CD001", at: 0x8001)]] },

    // A tar file begins with its first member's name, which could look like another signature.
    // The zero byte keeps a word such as "mustard" from passing for its mark.
    Signature {
      name: "application/x-tar",
      any_of: [[Test("ustar\0", at: 257)], [Test("ustar  \0", at: 257)]],
      priority: 1,
    },

    // Searches have a low priority, since an archive that holds such a file would match too.
    Signature {
      name: "application/pdf",
      any_of: [[Test("%PDF-1.", window: 1024)], [Test("%PDF-2.", window: 1024)]],
      priority: -1,
    },
    Signature {
      name: "text/html",
      any_of: [[Test("<HTML", mask: "\xff\xdf\xdf\xdf\xdf", window: 256)]],  // In either case.
      priority: -1,
    },

    // This is only a rule of thumb, so it comes below every other type.
    Signature { name: "text/plain", any_of: [[early_zero.absent()]], priority: -2 },

    // Subtypes.
    Signature { name: zip, any_of: [[Test("PK\x03\x04")], [Test("PK\x05\x06")]] },
    Signature {
      name: "application/epub+zip",
      parent: zip,
      any_of: [[Test("mimetypeapplication/epub+zip", at: 30)]],
      priority: 1,  // Its header settles the matter, so the directory needn't be read.
    },
    zip_with("word/document.xml", "{office}.wordprocessingml.document", "*.docx"),
    zip_with("xl/workbook.xml", "{office}.spreadsheetml.sheet", "*.xlsx"),
    zip_with("META-INF/MANIFEST.MF", "application/java-archive", "*.jar"),
    Signature { name: elf, any_of: [[Test("\x7fELF")]] },
    Signature {
      name: "application/x-object",
      parent: elf,
      any_of: [[Test("\x01\0", at: 16)], [Test("\0\x01", at: 16)]],
    },

    // Text can begin with "MZ" too. The DOS header says where the Windows header is.
    Signature { name: dos, any_of: [[Test("MZ"), early_zero]] },
    Signature {
      name: "application/vnd.microsoft.portable-executable",
      parent: dos,
      any_of: [[Test("PE\0\0", at: 0x3c, via: [Pointer { format: :le32 }])]],
    },

    // These have the same header, so they tie. The first is for a name that suggests nothing.
    Signature { name: ole, any_of: [[Test(ole_header)]] },
    Signature { name: "application/msword", any_of: [[Test(ole_header)]], hints: ["*.doc"] },
    Signature { name: "application/vnd.ms-excel", any_of: [[Test(ole_header)]], hints: ["*.xls"] },
  ])
}

// A subtype for each ZIP whose directory lists a member.
fn zip_with(member: Str, name: Str, hint: Str) -> Signature {
  // An entry has its name's size at 28, and its name at 46. Testing both rules out a longer path.
  entry = concat(["PK\x01\x02", [0; 24], u16(member.size).le_bytes(), [0; 16], member])
  mask = concat([[0xff; 4], [0; 24], [0xff; 2], [0; 16], List.filled(member.size, u8(0xff))])

  // The last record has 22 bytes and a comment of up to 65,535. At 16 it has the directory's
  // offset, or else a mark that leaves that to ZIP64.
  last_record = Test.from_end("PK\x05\x06", at: 65_557, window: 65_557)
  zip64_mark = Test.from_previous("\xff\xff\xff\xff", at: 16)
  ordinary = [
    last_record,
    zip64_mark.absent(),
    Test.from_previous(entry, at: 0, mask: mask, window: 1 << 56, via: [Pointer { format: :le32 }]),
  ]

  // ZIP64's locator is the 20 bytes before the last record. It leads to ZIP64's end record, which
  // has the directory's offset at 48.
  offset = Pointer { format: :le64 }
  zip64 = [
    last_record,
    zip64_mark,
    Test.from_previous("PK\x06\x07", at: -16 - 20),
    Test.from_previous("PK\x06\x06", at: 8, via: [offset]),
    Test.from_previous(entry, at: 48, mask: mask, window: 1 << 56, via: [offset]),
  ]

  Signature { name, parent: zip, any_of: [ordinary, zip64], hints: [hint] }
}

const ole_header: [u8] = "\xd0\xcf\x11\xe0\xa1\xb1\x1a\xe1"
