// Reads a ZIP's directory with the signature that README.md shows.

import random
import sniff { Pointer, Range, Sample, Signature, Sniffer, Test }
import ./archives { identify_sparse, random_zip, zip_of }

fn zip_and_docx() -> Sniffer {
  last_record = Test.from_end("PK\x05\x06", at: 65_557, window: 65_557)
  zip64_mark = Test.from_previous("\xff\xff\xff\xff", at: 16)
  le32 = Pointer { format: :le32 }
  le64 = Pointer { format: :le64 }
  Sniffer([
    Signature { name: "zip", any_of: [[Test("PK\x03\x04")]] },
    Signature {
      name: "docx",
      parent: "zip",
      any_of: [
        [
          last_record,
          zip64_mark.absent(),
          Test.from_previous("word/document.xml", at: 0, window: 1 << 56, via: [le32]),
        ],
        [
          last_record,
          zip64_mark,
          Test.from_previous("PK\x06\x07", at: -36),             // ZIP64's locator.
          Test.from_previous("PK\x06\x06", at: 8, via: [le64]),  // Its end record.
          Test.from_previous("word/document.xml", at: 48, window: 1 << 56, via: [le64]),
        ],
      ],
    },
  ])
}

fn docx_of(size: Size, comment_size: u16 = 0) -> List<u8> {
  zip_of(
    [("word/media/image1.png", List.filled(size, u8(7))), ("word/document.xml", [])],
    comment_size,
  )
}

test "a docx of 30 MB is known by its header, its size and its last 64 KB" {
  file = docx_of(30 << 20, each(0, 1000))
  sniffer = zip_and_docx()
  var seen = Sample()
  expect sniffer.sniff(seen) == :needs(Range { at: 0, size: 4 }, none)
  seen.add(0, file[..4])
  expect sniffer.sniff(seen) is :needs_size(some(so_far)) and so_far.name == "zip"
  seen.set_size(file.size)
  tail = Range { at: file.size - 65_536, size: 65_536 }
  expect sniffer.sniff(seen) is :needs(range, _) and range == tail
  seen.add(tail.at, file[tail.at..])
  expect sniffer.sniff(seen) is :final(some(best)) and best.name == "docx"

  expect sniffer.identify(file[..file.size / 2])?.name == "zip"
}

test "a ZIP that only stores a docx isn't one" {
  expect zip_and_docx().identify(docx_of(9))?.name == "docx"
  expect zip_and_docx().identify(zip_of([("r.docx", docx_of(9))]))?.name == "zip"
}

test "a ZIP of any size and form is a docx just if its own directory says so" (seed: u32) {
  var rng = random.new(seed)
  (file, listed) = random_zip(["word/document.xml"], edit rng)
  expect identify_sparse(zip_and_docx(), file)?.name
    == if listed.is_empty() { "zip" } else { "docx" }
}
