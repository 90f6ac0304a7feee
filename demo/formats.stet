// A small table of real formats, which uses every feature of a signature.

import sniff { Pointer, Signature, Sniffer, Test }

const zip = "application/zip"
const dos = "application/x-dosexec"
const elf = "application/x-elf"
const ole = "application/x-ole-storage"

pub fn sniffer() -> Sniffer {
  Sniffer([
    // Bytes at fixed offsets.
    Signature { name: "image/png", any_of: [[Test("\x89PNG\r\n\x1a\n")]] },
    Signature { name: "image/jpeg", any_of: [[Test("\xff\xd8\xff")]] },
    Signature { name: "image/gif", any_of: [[Test("GIF87a")], [Test("GIF89a")]] },
    Signature { name: "audio/wav", any_of: [[Test("RIFF"), Test("WAVE", at: 8)]] },
    Signature { name: "application/gzip", any_of: [[Test("\x1f\x8b\x08")]] },
    Signature { name: "application/x-iso9660-image", any_of: [[Test("CD001", at: 0x8001)]] },

    // A tar file begins with its first member's name, which could look like another signature.
    Signature { name: "application/x-tar", any_of: [[Test("ustar", at: 257)]], priority: 1 },

    // Searches have a low priority, since an archive that holds such a file would match too.
    Signature {
      name: "application/pdf",
      any_of: [[Test("%PDF-1.", window: 1024)], [Test("%PDF-2.", window: 1024)]],
      priority: -1,
    },
    Signature {
      name: "text/html",
      any_of: [[Test("<HTML", mask: "\xff\xdf\xdf\xdf\xdf", window: 256)]],  // In either case.
      priority: -1,
    },

    // Subtypes.
    Signature { name: zip, any_of: [[Test("PK\x03\x04")], [Test("PK\x05\x06")]] },
    Signature {
      name: "application/epub+zip",
      parent: zip,
      any_of: [[Test("mimetypeapplication/epub+zip", at: 30)]],
    },
    Signature { name: elf, any_of: [[Test("\x7fELF")]] },
    Signature {
      name: "application/x-object",
      parent: elf,
      any_of: [[Test("\x01\0", at: 16)], [Test("\0\x01", at: 16)]],
    },

    // The DOS header says where the Windows header is.
    Signature { name: dos, any_of: [[Test("MZ")]] },
    Signature {
      name: "application/vnd.microsoft.portable-executable",
      parent: dos,
      any_of: [[Test("PE\0\0", at: 0x3c, via: [Pointer { format: :le32 }])]],
    },

    // These have the same header, so they tie. The first is for a name that suggests nothing.
    Signature { name: ole, any_of: [[Test(ole_header)]] },
    Signature { name: "application/msword", any_of: [[Test(ole_header)]], hints: ["*.doc"] },
    Signature { name: "application/vnd.ms-excel", any_of: [[Test(ole_header)]], hints: ["*.xls"] },
  ])
}

const ole_header: [u8] = "\xd0\xcf\x11\xe0\xa1\xb1\x1a\xe1"
