// A PNG is a series of chunks, each with a length, a name, a body and a checksum.
import crc
import cursor
import ./excerpt { Excerpt, Malformed }
import ./exif

pub const signature: List<u8> = concat([[0x89], "PNG\r\n\u{1a}\n"])

// A chunk that's too long for its kind holds something else too, and decoders don't use it.
fn is_for_display(name: Str, size: Int) -> Bool {
  match name {
    "IDAT" | "fdAT" | "iCCP" => true
    "IHDR" => size == 13
    "PLTE" => size <= 768
    "tRNS" => size <= 256
    "bKGD" => size <= 6
    "sBIT" => size <= 4
    "sRGB" => size == 1
    "gAMA" | "cICP" => size == 4
    "cHRM" => size == 32
    "mDCV" | "mDCv" => size == 24
    "cLLI" | "cLLi" => size == 8
    "pHYs" => size == 9
    "acTL" => size == 8
    "fcTL" => size == 26
    else => false
  }
}

pub fn shown(file: [u8]) -> Excerpt {
  var input = cursor.new(file), picture = Excerpt()
  var has_header = false, has_image = false, has_orientation = false
  picture.keep(0, input.bytes(signature.size).size)
  loop {
    start = input.position()
    size = Int(input.be32())
    name = input.bytes(4).utf8() else fail Malformed {}
    body = input.bytes(size)
    _checksum = input.be32()
    if not name.bytes.all(byte => byte.is_letter()) { fail Malformed {} }

    // The header comes first, and only once.
    if has_header == (name == "IHDR") { fail Malformed {} }
    if name == "IEND" { break }
    if is_for_display(name, size) {
      picture.keep(start, input.position())
      if name == "IHDR" { has_header = true }
      if name == "IDAT" { has_image = true }
    } else if name == "eXIf" and not has_orientation {
      picture.add(chunk(name, exif.orientation_only(body) else continue))
      has_orientation = true
    }
  }

  if not has_image { fail Malformed {} }
  picture.add(chunk("IEND", []))
  picture
}

fn chunk(name: Str, body: [u8]) -> List<u8> {
  checked = concat([name, body])
  concat([u32(body.size).be_bytes(), checked, crc.crc32(0, checked).be_bytes()])
}
