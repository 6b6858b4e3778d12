// Builds extended WebPs from every kind of part.
import ./parts { CameraExif, Sample, hidden, home, joined, kept, xmp }

pub fn chunk(name: Str, body: [u8]) -> List<u8> {
  concat([name, u32(body.size).le_bytes(), body, List.filled(body.size % 2, u8(0))])
}

pub fn chunk_of(name: Str, contents: [Sample]) -> Sample {
  body = joined(contents)
  Sample { sent: chunk(name, body.sent), shown: chunk(name, body.shown) }
}

pub data Frame {
  image: List<u8>,
  alpha: List<u8>? = none,
  duration: u8 = 100,
  has_unknown_chunks: Bool = false,
}

fn Frame.still(self) -> Sample {
  unknown = hidden(if @has_unknown_chunks { chunk("HOME", home) } else { [] })
  alpha = @alpha else return joined([unknown, kept(chunk("VP8L", @image))])
  joined([kept(chunk("ALPH", alpha)), unknown, kept(chunk("VP8 ", @image)), unknown])
}

fn Frame.animated(self) -> Sample {
  chunk_of("ANMF", [kept([0; 12]), kept([@duration, 0, 0, 2]), @still()])
}

// It's animated if it has later frames.
pub data Webp { camera: CameraExif, first: Frame, later: List<Frame> = [], trailer: List<u8> = [] }

fn Webp.images(self) -> Sample {
  if @later.is_empty() {
    return joined([@first.still(), hidden(chunk("VP8 ", "second picture"))])
  }

  joined([
    kept(chunk("ANIM", [1, 2, 3, 4, 5, 0])),
    @first.animated(),
    joined(@later.map(frame => frame.animated())),
  ])
}

pub fn Webp.sample(self) -> Sample {
  flags: u8 = if @later.is_empty() { 0x30 } else { 0x32 }
  shown_flags = if @camera.orientation is none { flags } else { flags + 8 }
  file = chunk_of("RIFF", [
    kept("WEBP"),
    chunk_of("VP8X", [Sample { sent: [flags + 12], shown: [shown_flags] }, kept([0; 9])]),
    kept(chunk("ICCP", "a profile")),
    @images(),
    @camera.sample(tiff => chunk("EXIF", tiff)),
    hidden(chunk("XMP ", xmp)),
  ])

  joined([file, hidden(@trailer)])
}
