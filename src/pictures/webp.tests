import ./parts { CameraExif, hidden, kept }
import ./webp_parts { Webp, chunk, chunk_of }

test "a WebP keeps just what displays it, unless it's cut short" (webp: Webp) {
  webp.sample().check(webp.trailer, shown)
}

test "a simple WebP is only its image, since decoders look no further" (image: List<u8>) {
  record = hidden(chunk("EXIF", CameraExif { orientation: 6 }.tiff()))
  for name in ["VP8 ", "VP8L"] {
    chunk_of("RIFF", [kept("WEBP"), kept(chunk(name, image)), record]).check([], shown)
  }
}

fn file_of(chunks: [u8]) -> List<u8> { chunk("RIFF", concat(["WEBP", chunks])) }

test "a WebP is refused if it has no image, or a chunk overruns its frame or the file" {
  header = chunk("VP8X", concat([[2], [0; 9]]))
  overrun = chunk("ANMF", concat([[0; 16], "VP8L", [12, 0, 0, 0]])) + chunk("XMP ", "home")
  expect shown(file_of(header)) fails _
  expect shown(file_of(header + overrun)) fails _
  expect shown(file_of(chunk("VP8L", "image") + chunk("XMP ", "home")[..10])) fails _
  expect shown(file_of(chunk("XMP ", "home"))) fails _
}
