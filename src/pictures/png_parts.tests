// Builds PNGs from every kind of part.
import crc
import ./parts { CameraExif, Sample, hidden, home, joined, kept, xmp }

pub fn chunk(name: Str, body: [u8]) -> List<u8> {
  checksum = crc.crc32(crc.crc32(0, name), body)
  concat([u32(body.size).be_bytes(), name, body, checksum.be_bytes()])
}

pub const start: List<u8> =
  concat([[0x89], "PNG\r\n\u{1a}\n", chunk("IHDR", [0, 0, 0, 1, 0, 0, 0, 1, 8, 0, 0, 0, 0])])

pub const one_pixel: List<u8> = chunk("IDAT", [0x78, 0x9c, 0x63, 0x60, 0, 0, 0, 2, 0, 1])
pub const end: List<u8> = chunk("IEND", [])

pub type Part =
  | transparency
  | colors
  | profile(List<u8>)
  | animation(List<u8>)
  | text
  | unknown(List<u8>)
  | too_long

fn zeroed(chunks: [(Str, Int)]) -> List<u8> {
  chunks.flat_map(((name, size)) => chunk(name, List.filled(size, u8(0))))
}

fn Part.sample(self) -> Sample {
  match self {
    :transparency => kept(chunk("tRNS", [0, 0]))
    :colors => kept(concat([
      zeroed([("gAMA", 4), ("cHRM", 32), ("sRGB", 1), ("cICP", 4), ("mDCV", 24), ("cLLI", 8)]),
      zeroed([("sBIT", 4), ("PLTE", 768), ("tRNS", 256), ("bKGD", 6), ("pHYs", 9)]),
    ]))
    :profile(bytes) => kept(chunk("iCCP", concat(["P3", [0, 0], bytes])))
    :animation(bytes) => kept(zeroed([("acTL", 8), ("fcTL", 26)]) + chunk("fdAT", bytes))
    :text => hidden(concat([
      chunk("tEXt", concat(["Comment", [0], home])),
      chunk("zTXt", concat(["Comment", [0, 0], home])),
      chunk("iTXt", concat(["XML:com.adobe.xmp", [0; 5], xmp])),
      zeroed([("tIME", 7)]),
    ]))
    :unknown(bytes) => hidden(chunk("caBX", bytes) + chunk("HOME", concat([home, end])))
    :too_long => hidden(chunk("gAMA", concat([[0; 4], home])))
  }
}

pub data Png {
  camera: CameraExif,
  first: List<Part> = [],
  later: List<Part> = [],
  trailer: List<u8> = [],
}

pub fn Png.sample(self) -> Sample {
  joined([
    kept(start),
    joined(@first.map(part => part.sample())),
    @camera.sample(tiff => chunk("eXIf", tiff)),
    kept(one_pixel),
    joined(@later.map(part => part.sample())),
    kept(end),
    hidden(@trailer),
  ])
}
