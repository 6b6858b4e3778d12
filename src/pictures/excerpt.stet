// A file that's made of parts of another, with a few bytes added. It holds the parts' positions and
// not their bytes, so a photo needn't stay in memory while a slow visitor downloads it.

pub type Piece = kept(from: u32, upto: u32) | added(u8)

pub type Excerpt { pub readonly pieces: List<Piece> = [], pub readonly size: Size = 0 }

// The file's parts can't be told apart, or none of them is a picture.
pub data Malformed {}

pub fn Excerpt.new() -> Excerpt { Excerpt {} }

pub fn Excerpt.keep(edit self, from: Int, upto: Int) {
  require from <= upto

  @size += upto - from
  if @pieces.last() is some(:kept(start, end)) and end == from {
    @pieces[@pieces.size - 1] = :kept(start, u32(upto))
  } else {
    @pieces.push(:kept(u32(from), u32(upto)))
  }
}

pub fn Excerpt.add(edit self, bytes: [u8]) {
  @size += bytes.size
  for byte in bytes { @pieces.push(:added(byte)) }
}

pub fn Excerpt.append(edit self, other: Excerpt) {
  for piece in other.pieces {
    match piece {
      :kept(from, upto) => @keep(from, upto)
      :added(byte) => @add([byte])
    }
  }
}

// Returns the excerpt whose bytes are this one's `from..upto`.
pub fn Excerpt.slice(self, from: Int, upto: Int) -> Excerpt {
  var part = Excerpt {}, at = 0
  for piece in @pieces {
    match piece {
      :kept(start, end) => {
        (first, last) = (max(from - at, 0), min(upto - at, Int(end - start)))
        if first < last { part.keep(start + first, start + last) }
        at += end - start
      }
      :added(byte) => {
        if from <= at < upto { part.add([byte]) }
        at += 1
      }
    }
  }

  part
}

pub fn Excerpt.bytes(self, file: [u8]) -> List<u8> {
  var bytes = List<u8>()
  bytes.reserve(@size)
  for piece in @pieces {
    match piece {
      :kept(from, upto) => bytes.extend(file[from..upto])
      :added(byte) => bytes.push(byte)
    }
  }

  bytes
}
