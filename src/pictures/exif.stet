// Exif data, as it's found in a JPEG, a PNG or a WebP.
import cursor { ByteOrder }

// A JPEG's record starts with this, and so do some in the other formats.
pub const label = "Exif\u{0}\u{0}"

const big_endian_header = "MM\u{0}*"
const little_endian_header = "II*\u{0}"
const orientation_tag = 0x0112
const short_type = 3
const long_type = 4

type Orientation = Int where 1 <= it <= 8

// Returns a new record that only says which way up the picture is, or none if this one doesn't say.
pub fn orientation_only(record: [u8]) -> List<u8>? {
  prefix = if record.starts_with(label) { label[..] } else { "" }
  orientation = orientation_in(record[prefix.size..]) catch _ { none }
  concat([prefix, tiff_with(try orientation)])
}

// The first directory describes the picture. A later one may have the thumbnail's orientation.
fn orientation_in(tiff: [u8]) -> Orientation? {
  is_big_endian = tiff.starts_with(big_endian_header)
  if not is_big_endian and not tiff.starts_with(little_endian_header) { return none }
  order: ByteOrder = if is_big_endian { :big } else { :little }

  var header = cursor.new(tiff[4..])
  var directory = cursor.new(try tiff.slice(header.u32(order), tiff.size))
  for _ in 0..directory.u16(order) {
    var entry = cursor.new(directory.bytes(12))
    (tag, value_type, count) = (entry.u16(order), entry.u16(order), entry.u32(order))
    if tag != orientation_tag or count != 1 { continue }
    if value_type == short_type { return Orientation.of(entry.u16(order)) }
    if value_type == long_type { return Orientation.of(entry.u32(order)) }
  }

  none
}

fn tiff_with(orientation: Orientation) -> List<u8> {
  var tiff = copy big_endian_header.bytes
  tiff.put_be32(8)  // where the directory starts
  tiff.put_be16(1)  // how many entries it has
  tiff.put_be16(orientation_tag)
  tiff.put_be16(short_type)
  tiff.put_be32(1)  // how many values the entry has
  tiff.extend([0, u8(orientation), 0, 0])
  tiff.put_be32(0)  // No directory follows.
  tiff
}
