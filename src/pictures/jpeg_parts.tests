// Builds JPEGs from every kind of part.
import ./parts { CameraExif, Sample, hidden, home, joined, kept, xmp }

pub fn segment(code: u8, body: [u8]) -> List<u8> {
  concat([[0xff, code], u16(body.size + 2).be_bytes(), body])
}

// An application's segment, a reserved one or a comment.
pub type RecordCode = u8 where 0xe0 <= it <= 0xfe

pub type Part =
  | scan(List<u8>)
  | tables(List<u8>)
  | profile(List<u8>)
  | record(RecordCode, List<u8>)
  | known_records

fn Part.sample(self) -> Sample {
  match self {
    :scan(bits) => {
      escaped = bits.replace([0xff], [0xff, 0])
      kept(concat([segment(0xda, [1, 1, 0, 0, 63, 0]), escaped, [0xff, 0xff, 0xd0], escaped]))
    }
    :tables(values) =>
      kept(concat([segment(0xdb, values), [0xff], segment(0xc4, values), segment(0xdd, [0, 1])]))
    :profile(bytes) => kept(segment(0xe2, concat(["ICC_PROFILE", [0, 1, 1], bytes])))
    :record(code, bytes) => hidden(segment(code, concat([home, [0xff, 0xd9], bytes])))
    :known_records => hidden(concat([
      segment(0xe0, concat(["JFXX", [0, 0x10, 0xff, 0xd8, 0xff, 0xd9]])),
      segment(0xe1, "http://ns.adobe.com/xap/1.0/\u{0}{xmp}"),
      segment(0xe2, "MPF\u{0}MM"),
      segment(0xed, "Photoshop 3.0\u{0}8BIM{home}"),
    ]))
  }
}

pub data Jpeg {
  camera: CameraExif,
  is_progressive: Bool = false,
  first: List<Part> = [],
  later: List<Part> = [],
  trailer: List<u8> = [],
}

pub fn Jpeg.sample(self) -> Sample {
  jfif = concat(["JFIF", [0, 1, 2, 1, 0, 72, 0, 72]])
  adobe = concat(["Adobe", [0, 100, 0, 0, 0, 0, 1]])
  joined([
    kept([0xff, 0xd8]),
    Sample { sent: segment(0xe0, jfif + [1, 1, 9, 9, 9]), shown: segment(0xe0, jfif + [0, 0]) },
    joined(@first.map(part => part.sample())),
    @camera.sample(tiff => segment(0xe1, concat(["Exif", [0, 0], tiff]))),
    Sample { sent: segment(0xee, concat([adobe, home])), shown: segment(0xee, adobe) },
    kept(segment(if @is_progressive { 0xc2 } else { 0xc0 }, [8, 0, 8, 0, 16, 1, 1, 0x11, 0])),
    Part.scan([1, 0xff, 0xd9]).sample(),
    joined(@later.map(part => part.sample())),
    kept([0xff, 0xd9]),
    hidden(@trailer),
  ])
}
