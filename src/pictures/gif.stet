// A GIF is a series of images and extensions, whose data is split into sub-blocks. Each of those
// starts with its length, and an empty one ends them.
import cursor { Cursor }
import ./excerpt { Excerpt, Malformed }

pub const signature = "GIF8"

const control_label = 0xf9
const plain_text_label = 0x01
const application_label = 0xff

// A control block has the timing and transparency of the next image or plain text.
type Block = image | control | plain_text | looping | color_profile | other | end

// Where the later sub-blocks start, in those two kinds of extension.
const control_header_size = 7
const application_header_size = 14

pub fn shown(file: [u8]) -> Excerpt {
  var input = cursor.new(file), picture = Excerpt(), has_image = false
  header = input.bytes(13)
  skip_color_table(edit input, flags: header[10])
  picture.keep(0, input.position())
  loop {
    start = input.position()
    match read_block(edit input) {
      :image => {
        picture.keep(start, input.position())
        has_image = true
      }
      :control => if not is_before_plain_text(input.rest) {
        picture.keep(start, start + control_header_size)
        picture.keep(input.position() - 1, input.position())
      }
      :looping => {
        picture.keep(start, start + application_header_size)
        keep_loop_count(file, start + application_header_size, edit picture)
        picture.keep(input.position() - 1, input.position())
      }
      :color_profile => picture.keep(start, input.position())
      :plain_text | :other => {}
      :end => {
        if not has_image { fail Malformed {} }
        picture.keep(start, input.position())
        return picture
      }
    }
  }
}

fn read_block(edit input: Cursor) -> Block {
  match input.u8() {
    ',' => {
      descriptor = input.bytes(9)
      skip_color_table(edit input, flags: descriptor[8])
      _code_size = input.u8()
      skip_sub_blocks(edit input)
      :image
    }
    '!' => {
      label = input.u8()
      first = read_sub_block(edit input)
      if not first.is_empty() { skip_sub_blocks(edit input) }
      extension_kind(label, first)
    }
    ';' => :end
    else => fail Malformed {}
  }
}

fn extension_kind(label: u8, first: [u8]) -> Block {
  if label == plain_text_label { return :plain_text }
  if label == control_label {
    if first.size != 4 { fail Malformed {} }
    return :control
  }

  if label != application_label { return :other }
  match first.utf8() {
    some("NETSCAPE2.0" | "ANIMEXTS1.0") => :looping
    some("ICCRGBG1012") => :color_profile
    else => :other
  }
}

fn skip_color_table(edit input: Cursor, flags: u8) {
  if (flags & 0x80) != 0 { _ = input.bytes(3 * (2 << Int(flags & 7))) }
}

fn read_sub_block(edit input: Cursor) -> [u8] {
  size = input.u8()
  input.bytes(size)
}

fn skip_sub_blocks(edit input: Cursor) {
  while not read_sub_block(edit input).is_empty() {}
}

// Text is removed, so its control block has to go too, or it would apply to the next image.
fn is_before_plain_text(rest: [u8]) -> Bool {
  var input = cursor.new(rest)
  loop {
    block = read_block(edit input)
    if block is not :looping | :color_profile | :other { return block is :plain_text }
  }
}

// The count's sub-block has three bytes, of which the first is 1.
fn keep_loop_count(file: [u8], sub_blocks_at: Int, edit picture: Excerpt) {
  var at = sub_blocks_at
  while file[at] != 0 {
    next = at + 1 + Int(file[at])
    if file[at..].starts_with([3, 1]) { return picture.keep(at, next) }
    at = next
  }
}
