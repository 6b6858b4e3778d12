// A JPEG is a series of segments, each with a marker and a length. Image data follows each scan's
// segment, and has no length of its own.
import cursor { Cursor }
import ./excerpt { Excerpt, Malformed }
import ./exif

pub const signature: List<u8> = [0xff, 0xd8]

type Marker = frame | coding | scan | end | jfif | app1 | icc | adobe | no_length | invalid | other

table marker_for(code: u8) -> Marker {
  0xc0..=0xc3 or 0xc5..=0xc7 or 0xc9..=0xcb or 0xcd..=0xcf => :frame
  0xc4 or 0xcc or 0xdb..=0xdf => :coding
  0xda                        => :scan
  0xd9                        => :end
  0xe0                        => :jfif
  0xe1                        => :app1
  0xe2                        => :icc
  0xee                        => :adobe
  0x01 or 0xd0..=0xd7         => :no_length
  0x00 or 0xd8                => :invalid
  else                        => :other
}

// These two segments say how colors are encoded. A thumbnail follows JFIF's fields.
const jfif_fields_size = 12
const adobe_fields_size = 12

pub fn shown(file: [u8]) -> Excerpt {
  var input = cursor.new(file), picture = Excerpt(), seen = List<Marker>()
  picture.keep(0, input.bytes(signature.size).size)
  while not seen.has(:end) {
    start = input.position()
    code = read_code(edit input)
    marker = marker_for(code)
    body = input.bytes(if marker is :end | :no_length { 0 } else { Int(input.be16()) - 2 })
    match marker {
      :invalid => fail Malformed {}
      :frame | :coding | :end => picture.keep(start, input.position())
      :scan => {
        _ = input.bytes(image_data_size(input.rest))
        picture.keep(start, input.position())
      }
      :icc if body.starts_with("ICC_PROFILE\u{0}") => picture.keep(start, input.position())
      :jfif | :app1 | :adobe if not seen.has(marker) => {
        picture.add(segment(code, display_fields(marker, body) else continue))
      }
      else => continue
    }

    _ = seen.push_unique(marker)
  }

  if not seen.has(:frame) or not seen.has(:scan) { fail Malformed {} }
  picture
}

// A marker's code comes after one or more bytes of 0xff.
fn read_code(edit input: Cursor) -> u8 {
  if input.u8() != 0xff { fail Malformed {} }
  loop {
    code = input.u8()
    if code != 0xff { return code }
  }
}

// Image data runs up to the next marker, apart from an escaped 0xff, padding and restart markers.
fn image_data_size(rest: [u8]) -> Int {
  var input = cursor.new(rest)
  loop {
    _ = input.bytes_until(0xff)
    code = input.rest.first() else fail Malformed {}
    if code is not 0x00 | 0xff | 0xd0..=0xd7 { return input.position() - 1 }
  }
}

// Returns what's needed of a segment that may also hold hidden records.
fn display_fields(marker: Marker, body: [u8]) -> List<u8>? {
  match marker {
    :jfif if body.starts_with("JFIF\u{0}") => concat([try body.slice(0, jfif_fields_size), [0, 0]])
    :adobe if body.starts_with("Adobe") => copy (try body.slice(0, adobe_fields_size))
    :app1 if body.starts_with(exif.label) => exif.orientation_only(body)
    else => none
  }
}

fn segment(code: u8, body: [u8]) -> List<u8> {
  concat([[0xff, code], u16(body.size + 2).be_bytes(), body])
}
