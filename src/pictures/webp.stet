// A WebP is a series of chunks, each with a name, a length and a body. A simple one is just its
// image. An extended one starts with a chunk of flags, and may have frames that hold more chunks.
import cursor { Cursor }
import ./excerpt { Excerpt, Malformed }
import ./exif

const file_header_size = 12
const chunk_header_size = 8
const frame_header_size = 16

const animation_flag: u8 = 0x02
const xmp_flag: u8 = 0x04
const exif_flag: u8 = 0x08

pub fn has_signature(file: [u8]) -> Bool {
  file.starts_with("RIFF") and file.slice(8, file_header_size) == "WEBP".bytes
}

// `start..end` also covers the chunk's header, and the byte that pads it to an even size.
type Chunk { name: Str, body: [u8], start: Int, end: Int }

fn Chunk.is_image(self) -> Bool { @name is "VP8 " | "VP8L" }

// The cursor's positions count from the start of the file.
fn chunks_in(file: [u8], from: Int, upto: Int) -> Cursor {
  var input = cursor.new(file.slice(0, upto) else fail Malformed {})
  _ = input.bytes(from)
  input
}

fn read_chunk(edit input: Cursor) -> Chunk {
  start = input.position()
  name = input.bytes(4).utf8() else fail Malformed {}
  body = input.bytes(Int(input.le32()))
  _ = input.bytes(body.size % 2)
  Chunk { name, body, start, end: input.position() }
}

// What follows an image isn't shown, but it still has to be whole chunks.
fn skip_chunks(edit input: Cursor) {
  while not input.is_at_end() { _ = read_chunk(edit input) }
}

pub fn shown(file: [u8]) -> Excerpt {
  size = Int(file.le32(4) else fail Malformed {})
  var input = chunks_in(file, file_header_size, chunk_header_size + size)
  first = read_chunk(edit input)
  if first.name == "VP8X" and first.body.size == 10 { return extended(file, first, edit input) }
  if not first.is_image() { fail Malformed {} }
  skip_chunks(edit input)

  var picture = file_header(first.end - first.start)
  picture.keep(first.start, first.end)
  picture
}

fn file_header(chunks_size: Int) -> Excerpt {
  var header = Excerpt()
  header.add(concat(["RIFF", u32(chunks_size + 4).le_bytes(), "WEBP"]))
  header
}

fn extended(file: [u8], header: Chunk, edit input: Cursor) -> Excerpt {
  flags = header.body[0]
  is_animated = (flags & animation_flag) != 0
  var chunks = Excerpt(), has_image = false, has_orientation = false
  while not input.is_at_end() {
    chunk = read_chunk(edit input)
    match chunk.name {
      "ICCP" => chunks.keep(chunk.start, chunk.end)
      "ALPH" | "VP8 " | "VP8L" if not is_animated and not has_image => {
        chunks.keep(chunk.start, chunk.end)
        has_image = chunk.is_image()
      }
      "ANIM" if is_animated => {
        if chunk.body.size != 6 { fail Malformed {} }
        chunks.keep(chunk.start, chunk.end)
      }
      "ANMF" if is_animated => {
        keep_frame(file, chunk, edit chunks)
        has_image = true
      }
      "EXIF" if (flags & exif_flag) != 0 and not has_orientation => {
        record = exif.orientation_only(chunk.body) else continue
        chunks.add(concat(["EXIF", u32(record.size).le_bytes(), record]))
        has_orientation = true
      }
      else => {}
    }
  }

  if not has_image { fail Malformed {} }

  // The flags mustn't promise a record that's gone.
  removed = if has_orientation { xmp_flag } else { xmp_flag | exif_flag }
  flags_at = header.start + chunk_header_size
  var picture = file_header(header.end - header.start + chunks.size)
  picture.keep(header.start, flags_at)
  picture.add([flags & ~removed])
  picture.keep(flags_at + 1, header.end)
  picture.append(chunks)
  picture
}

fn keep_frame(file: [u8], frame: Chunk, edit picture: Excerpt) {
  body_at = frame.start + chunk_header_size
  var input = chunks_in(file, body_at + frame_header_size, frame.end), image = Excerpt()
  loop {
    chunk = read_chunk(edit input)
    if chunk.name == "ALPH" or chunk.is_image() { image.keep(chunk.start, chunk.end) }
    if chunk.is_image() { break }
  }

  skip_chunks(edit input)
  picture.keep(frame.start, frame.start + frame.name.size)
  size = frame_header_size + image.size
  if size == frame.body.size {
    picture.keep(body_at - 4, body_at)  // This leaves an ordinary animation in one piece.
  } else {
    picture.add(u32(size).le_bytes())
  }

  picture.keep(body_at, body_at + frame_header_size)
  picture.append(image)
}
