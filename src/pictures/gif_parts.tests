// Builds GIFs from every kind of part.
import ./parts { Sample, hidden, home, joined, kept, xmp }

fn sub_blocks(bytes: [u8]) -> List<u8> {
  var blocks = List<u8>()
  for block in bytes.chunks(5) { blocks += concat([[u8(block.size)], block]) }
  blocks + [0]
}

fn application(name: Str) -> List<u8> { concat([[0x21, 0xff, 11], name]) }

// The last sub-blocks of an extension that's kept.
fn padded_end() -> Sample { Sample { sent: sub_blocks(home), shown: [0] } }

pub type Part =
  | frame(delay: u8, has_colors: Bool, bits: List<u8>)
  | looping(count: u8)
  | profile(List<u8>)
  | comment(List<u8>)
  | xmp
  | plain_text
  | unknown(List<u8>)

fn Part.sample(self) -> Sample {
  match self {
    :frame(delay, has_colors, bits) => joined([
      kept([0x21, 0xf9, 4, 5, delay, 0, 1]),
      padded_end(),
      kept([0x2c, 0, 0, 0, 0, 1, 0, 1, 0]),
      kept(if has_colors { concat([[0x81], [0x3b; 12]]) } else { [0] }),
      kept(concat([[2], sub_blocks(bits)])),
    ])
    :looping(count) => joined([kept(application("NETSCAPE2.0") + [3, 1, count, 0]), padded_end()])
    :profile(bytes) => kept(application("ICCRGBG1012") + sub_blocks(bytes))
    :comment(bytes) => hidden(concat([[0x21, 0xfe], sub_blocks(bytes)]))

    // XMP isn't split into sub-blocks. It ends with bytes that lead a reader of those to its end.
    :xmp => hidden(concat([
      application("XMP DataXMP"),
      xmp,
      [1],
      List.filled_by(256, i => u8(255 - i)),
      [0],
    ]))
    :plain_text => hidden(concat([
      [0x21, 0xf9, 4, 0, 99, 0, 0, 0],
      [0x21, 0xfe, 0],
      [0x21, 0x01, 12],
      [0; 12],
      sub_blocks(home),
    ]))
    :unknown(bytes) => hidden(concat([
      application("UNKNOWN 1.0"),
      sub_blocks(bytes),
      [0x21, 0x99],
      sub_blocks(bytes),
    ]))
  }
}

pub data Gif { first: List<Part> = [], later: List<Part> = [], trailer: List<u8> = [] }

pub fn Gif.sample(self) -> Sample {
  joined([
    kept(concat(["GIF89a", [1, 0, 1, 0, 0x80, 0, 0], [0x21; 6]])),
    joined(@first.map(part => part.sample())),
    Part.frame(10, false, [0x44, 1]).sample(),
    joined(@later.map(part => part.sample())),
    kept(";"),
    hidden(@trailer),
  ])
}
