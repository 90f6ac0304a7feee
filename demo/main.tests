import random { Rng }
import sniff { Range }
import system { FakeDisk }
import ../tests/archives { identify_sparse, large_zip_of, random_zip, zip_of }

with Fs, Disk, FileInfo, FileControl = FakeDisk.new()

fn match_of(bytes: [u8], name: Str = "data") -> Match? {
  io.save("./{name}", bytes)
  identify_file(formats.sniffer(), "./{name}")
}

fn type_of(bytes: [u8], name: Str = "data") -> Text? { match_of(bytes, name)?.name }

fn zeros(count: Size) -> List<u8> { List.filled(count, u8(0)) }

test "files are identified by what they hold" {
  expect type_of("") == "text/plain"
  expect type_of("\x89PNG\r\n\x1a\n", "photo.doc") == "image/png"
  expect type_of("\n%PDF-2.0") == "application/pdf"
  expect type_of("Notes on what follows %PDF- in a header") == "text/plain"
  expect type_of("<!doctype html>\n<Html>") == "text/html"
  expect type_of(concat(["PK\x03\x04", zeros(26), "%PDF-1.7"])) == "application/zip"
  expect type_of(concat([zeros(0x8001), "CD001"])) == "application/x-iso9660-image"
}

test "a JPEG, a gzip and a WAV go by their headers, and an AVI isn't a WAV" {
  expect type_of("\xff\xd8\xff\xe0") == "image/jpeg"
  expect type_of("\x1f\x8b\x08\0") == "application/gzip"
  expect type_of("RIFF\0\0\0\0WAVE") == "audio/wav"
  expect type_of("RIFF\0\0\0\0AVI ") is none
}

test "an ELF file of type 1 is an object file, in either byte order" {
  header = concat(["\x7fELF", zeros(12)])
  best = try match_of(concat([header, each("\x01\0", "\0\x01")]))
  expect best.name == "application/x-object"
  expect best.evidence.map(step => step.name) == ["application/x-elf", "application/x-object"]
  expect best.evidence[0].ranges == [Range { at: 0, size: 4 }]
  expect best.evidence[1].ranges == [Range { at: 16, size: 2 }]
  expect type_of(concat([header, "\x02\0"])) == "application/x-elf"
}

test "a file with no zero byte in its first 1,024 is text, unless it has another type" {
  expect type_of("hello\n", "a.png") == "text/plain"
  expect type_of("<html>hello") == "text/html"
  expect type_of("GIF89a") == "image/gif"
  expect type_of("hello\0") is none
  expect type_of("\0".pad_start(1024)) is none
  expect type_of("\0".pad_start(1025)) == "text/plain"
}

test "plain text doesn't tie with the next lowest types" {
  expect formats.sniffer().identify(each("<html>", "%PDF-1.4"))?.chosen_by == :contents
}

test "mustard doesn't make a tar file" {
  expect type_of(".".repeat(256) + "mustard and cress\n") == "text/plain"
  expect type_of("<html>".pad_end(256) + "mustard</html>") == "text/html"

  archive = zip_of([("a", concat([".".repeat(225), "mustard"]))])
  expect archive.find_bytes("mustard") == 256 and type_of(archive) == "application/zip"
}

// Makes up text from the letters that the table's signatures use, with no zero byte.
fn random_text(edit rng: Rng, size: Size) -> List<u8> {
  letters = "  \n,0EMPZadrstu"
  List.filled_by(size, _ => letters[rng.below(letters.size)])
}

test "no words at a tar's mark change the type of text, HTML or a ZIP" (seed: u32) {
  var rng = random.new(seed)
  words = concat(["ustar"[..rng.between(3, 5)], " ".repeat(rng.below(4)), random_text(edit rng, 3)])
  expect type_of(concat([".".repeat(257), words])) == "text/plain"
  expect type_of(concat(["<html>".pad_end(257), words])) == "text/html"
  expect type_of(zip_of([("a", concat([".".repeat(226), words]))])) == "application/zip"
}

test "a tar has either mark, whatever its first member is named" {
  header = concat(["GIF89a", zeros(251), each("ustar\0", "ustar  \0")])
  expect type_of(header) == "application/x-tar"
}

test "binary data with only part of a tar's mark isn't a tar" {
  mark = each("ustar", "ustar ", "ustar  ", "ustar \0", "ustar   \0", "ustar00\0", "usta\0")
  expect type_of(concat([zeros(257), mark])) is none
}

test "a list of countries isn't a DOS program" {
  expect type_of(each("MZ,Mozambique\nNA,Namibia\n", "MZ")) == "text/plain"
  expect type_of(concat(["MZ", zeros(62)])) == "application/x-dosexec"
}

test "two letters never turn text into a program, though they do binary data" (seed: u32) {
  var rng = random.new(seed)
  size = if rng.chance(0.5) { rng.below(1020) } else { rng.between(1020, 1024) }
  rest = concat([random_text(edit rng, size), zeros(rng.below(3))])
  is_text = type_of(concat(["..", rest])) == "text/plain"
  expect type_of(concat(["MZ", rest]))
    == if is_text { "text/plain" } else { "application/x-dosexec" }
}

test "a pointer is followed, unless the file was cut short" {
  header = concat(["MZ", zeros(58), "\0\x10\0\0"])
  program = concat([header, zeros(0x1000 - 64), "PE\0\0"])
  expect type_of(program) == "application/vnd.microsoft.portable-executable"
  expect type_of(header) == "application/x-dosexec"
}

test "an old Office file's name says which kind it is" {
  header: [u8] = "\xd0\xcf\x11\xe0\xa1\xb1\x1a\xe1"
  expect type_of(header, "Budget.XLS") == "application/vnd.ms-excel"
  expect type_of(header) == "application/x-ole-storage"

  word = try match_of(header, "a.doc")
  expect word.name == "application/msword" and word.chosen_by == :file_name
  expect word.tied_with == ["application/x-ole-storage", "application/vnd.ms-excel"]

  other = try match_of(header, "a.bin")
  expect other.name == "application/x-ole-storage" and other.chosen_by == :listing_order
  expect other.tied_with == ["application/msword", "application/vnd.ms-excel"]
}

const docx = "application/vnd.openxmlformats-officedocument.wordprocessingml.document"
const xlsx = "application/vnd.openxmlformats-officedocument.spreadsheetml.sheet"
const jar = "application/java-archive"

test "a ZIP's directory says whether it's a docx, an xlsx or a jar" {
  (member, name) =
    each(("word/document.xml", docx), ("xl/workbook.xml", xlsx), ("META-INF/MANIFEST.MF", jar))

  archive = zip_of([("first", zeros(100_000)), (member, zeros(9))], each(0, 65_535))
  expect type_of(archive, "wrong.jar") == name
  expect type_of(archive[..archive.size / 2]) == "application/zip"
}

test "a ZIP that only stores a docx, or has a longer path, is just a ZIP" {
  stored = zip_of([("word/document.xml", zeros(9))])
  member = each("r.docx", "r/word/document.xml", "word/document.xml.bak")
  expect type_of(zip_of([(member, stored)])) == "application/zip"
  expect type_of(zip_of([])) == "application/zip"
}

fn ordinary_docx() -> List<u8> { zip_of([("word/document.xml", zeros(9))]) }

test "a last record with an offset of 0xFFFFFFFF leaves it to ZIP64's records" {
  expect type_of(zip_of([("word/document.xml", zeros(9))], ending: :zip64)) == docx
  expect type_of(zip_of([("word/document.xml", zeros(9))], ending: :records_missing))
    == "application/zip"
  expect type_of(zip_of([("a.docx", ordinary_docx())], ending: :zip64)) == "application/zip"
}

fn type_after_zeros(count: Size, members: [(Text, List<u8>)]) -> Text? {
  identify_sparse(formats.sniffer(), large_zip_of(count, members))?.name
}

test "a ZIP of over 4 GB goes by its own directory" {
  expect type_after_zeros(4 << 30, [("a.docx", ordinary_docx())]) == "application/zip"
  expect type_after_zeros(4 << 30, [("word/document.xml", zeros(9))]) == docx
}

test "a ZIP of 6 GB takes little reading" {
  expect type_after_zeros(6 << 30, []) == "application/zip"
}

test "a ZIP of any size and form has just the types that its own directory lists" (seed: u32) {
  kinds = Map<Text, Text>.of_pairs([
    ("word/document.xml", docx),
    ("xl/workbook.xml", xlsx),
    ("META-INF/MANIFEST.MF", jar),
  ])
  var rng = random.new(seed)
  (file, listed) = random_zip(kinds.keys(), edit rng)
  best = identify_sparse(formats.sniffer(), file) else panic("a ZIP has no type")
  expect [best.name] + best.tied_with
    == if listed.is_empty() { ["application/zip"] } else { listed.map(member => kinds[member]) }
}

test "a ZIP that lists the members of two kinds goes by its name" {
  both = zip_of([("word/document.xml", zeros(9)), ("META-INF/MANIFEST.MF", zeros(9))])
  expect type_of(both, "a.jar") == jar and type_of(both, "a.docx") == docx
}

test "an EPUB goes by its header, whatever its directory lists" {
  book =
    zip_of([("mimetype", concat(["application/epub+zip"])), ("META-INF/MANIFEST.MF", zeros(9))])
  expect type_of(book, "a.jar") == "application/epub+zip"
}
