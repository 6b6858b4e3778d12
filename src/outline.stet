// A grid's outline marks, for each stitch, whether the color changes to its right and below it.
// Recoloring doesn't change it.
import ./grid { Grid }

// Each distinct row of marks is kept once, and `order` says which one each row of the grid has.
type Outline { distinct_rows: List<List<u8>>, order: List<Size> }

// The grid is repeated to fill `width`.
fn Outline.new(source: Grid, width: Size, height: Size) -> Outline {
  var numbers = Map<List<u8>, Size>(), order = List<Size>()
  for y in 0..height {
    (row, below) = (source.rows[y], source.rows[(y + 1) % source.height])
    once = List.filled_by(source.width, x => {
      right = row[if x + 1 == source.width { 0 } else { x + 1 }]
      u8(Int(row[x] != right) + 2 * Int(row[x] != below[x]))
    })

    var marks = once.repeat(width.ceil_div(source.width))
    marks.truncate(width)
    next_number = numbers.size
    order.push(numbers.get_or_insert(marks, next_number))
  }

  Outline { distinct_rows: numbers.keys(), order }
}

// How many marks differ between two rows, at one shift.
data RowDistance { left: u8, unequal: u8 }

// Two almost regular grids nearly match at thousands of shifts, so those can't be ruled out early.
// But such grids have few distinct rows, so `known` keeps the latest answer for each pair of them.
pub type Comparison { tile: Outline, target: Outline, known: List<RowDistance?> }

pub fn Comparison.new(tile: Grid, target: Grid) -> Comparison {
  repeated = Outline(tile, tile.width + target.width, tile.height)

  // The target's last row and column are left out, since its edge may cut a repeat short.
  inner = Outline(target, max(target.width - 1, 1), max(target.height - 1, 1))
  pairs = repeated.distinct_rows.size * inner.distinct_rows.size
  Comparison { tile: repeated, target: inner, known: List.filled(pairs, none) }
}

// Returns how many marks differ with the tile shifted so, or none as soon as that's over the limit.
// Ask about every `up` before going on to the next `left`.
pub simd fn Comparison.distance(edit self, left: Size, up: Size, limit: Int) -> Int? {
  var distance = 0, y = up
  for target_row in @target.order {
    tile_row = @tile.order[y]
    pair = target_row * @tile.distinct_rows.size + tile_row
    if @known[pair] is some(known) and known.left == left {
      distance += known.unequal
    } else {
      marks = @target.distinct_rows[target_row]
      unequal = count_unequal(marks, @tile.distinct_rows[tile_row][left..left + marks.size])
      @known[pair] = RowDistance { left: u8(left), unequal }
      distance += unequal
    }

    if distance > limit { return none }
    y = if y + 1 == @tile.order.size { 0 } else { y + 1 }
  }

  distance
}

// A count that fits in a byte lets a vector compare 32 marks at once.
inline fn count_unequal(a: [u8], b: [u8]) -> u8 {
  require a.size == b.size, a.size <= 255

  var count: u8 = 0
  for at in 0..a.size {
    count += if a[at] == b[at] { 0 } else { 1 }
  }

  count
}
