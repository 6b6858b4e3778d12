// Builds the parts of a photo, each with what should be shown of it.
import cursor { ByteOrder }
import sim
import ./excerpt { Excerpt, Malformed }

pub data Sample { sent: List<u8>, shown: List<u8> }

pub fn kept(bytes: [u8]) -> Sample { Sample { sent: bytes, shown: bytes } }

pub fn hidden(bytes: [u8]) -> Sample { Sample { sent: bytes, shown: [] } }

pub fn joined(parts: [Sample]) -> Sample {
  Sample { sent: parts.flat_map(part => part.sent), shown: parts.flat_map(part => part.shown) }
}

pub const home = "60.1699 N, 24.9384 E"
pub const xmp: Text = "<x:xmpmeta><exif:GPSLatitude>{home}</exif:GPSLatitude></x:xmpmeta>"

pub type Turn = u8 where 1 <= it <= 8

// What a camera writes: its name, a GPS position, and a thumbnail with an orientation of its own.
pub data CameraExif { orientation: Turn?, order: ByteOrder = :little }

fn CameraExif.number(self, value: Int, size: Int) -> List<u8> {
  bytes = u32(value).le_bytes()
  if @order is :big { bytes[..size].reversed() } else { copy bytes[..size] }
}

// Each entry has a tag, a type, a count, and a value or its offset.
fn CameraExif.directory(self, entries: [(Int, Int, Int, Int)], next: Int) -> List<u8> {
  var bytes = @number(entries.size, 2)
  for (tag, value_type, count, value) in entries {
    bytes += @number(tag, 2) + @number(value_type, 2) + @number(count, 4)
    bytes += if value_type == 3 { @number(value, 2) + @number(0, 2) } else { @number(value, 4) }
  }

  bytes + @number(next, 4)
}

pub fn CameraExif.tiff(self) -> List<u8> {
  turn_or_unit = if @orientation is some(turn) {
    (0x112, 3, 1, Int(turn))
  } else {
    (0x128, 3, 1, 2)
  }

  concat([
    if @order is :big { "MM" } else { "II" },
    @number(42, 2) + @number(16, 4),
    "Kamera1\u{0}",
    @directory([(0x110, 2, 8, 8), turn_or_unit, (0x8825, 4, 1, 58)], next: 76),
    @directory([(0x1c, 7, home.size, 118)], next: 0),
    @directory([(0x112, 3, 1, 3), (0x201, 4, 1, 118 + home.size), (0x202, 4, 1, 4)], next: 0),
    home,
    [0xff, 0xd8, 0xff, 0xd9],
  ])
}

pub fn bare_tiff(turn: Turn) -> List<u8> {
  concat(["MM", [0, 42, 0, 0, 0, 8, 0, 1, 0x01, 0x12, 0, 3, 0, 0, 0, 1, 0, turn], [0; 6]])
}

// `wrap` makes a segment or a chunk of the record.
pub fn CameraExif.sample(self, wrap: fn([u8]) -> List<u8>) -> Sample {
  turn = @orientation else return hidden(wrap(@tiff()))
  Sample { sent: wrap(@tiff()), shown: wrap(bare_tiff(turn)) }
}

// Checks what a format's `shown` makes of the file, of its own result, and of the file when it's
// cut short or damaged.
pub fn Sample.check(
  self,
  trailer: [u8],
  shown: fn([u8]) -> Excerpt fails Malformed | cursor.Error,
) {
  expect shown(@sent).bytes(@sent) == @shown
  expect shown(@shown).bytes(@shown) == @shown
  end = @sent.size - trailer.size
  for size in [Sim.below(end), end - 1] { expect shown(@sent[..size]) fails _ }

  // A damaged file may be refused. If it isn't, what's shown has nothing more to remove.
  for _ in 0..20 {
    var damaged = copy @sent
    damaged[Sim.below(end)] = u8(Sim.below(256))
    once = shown(damaged).bytes(damaged) catch _ { continue }
    expect shown(once).bytes(once) == once
  }
}
