// Why `least_rotation` never rules out the best start.
part of rotation

spec fn starting_at(items: [u32], width: Side, height: Side, row: Int) -> [u32] {
  opaque

  require items.size == width * height, 0 <= row
  claim result.size == items.size
  claim if row < height { result == rotated(items, row * width) }

  rotated(items, row % height * width)
}

spec fn row_of(items: [u32], width: Side, height: Side, row: Int) -> [u32] {
  require items.size == width * height, 0 <= row

  items[row % height * width..row % height * width + width]
}

// Of the first `count` starts, the earliest that sorts first.
spec fn best_start(items: [u32], width: Side, height: Side, count: Int) -> Int {
  require items.size == width * height, 1 <= count <= height
  claim 0 <= result < count
  claim every up in 0..count {
    starting_at(items, width, height, result) <= starting_at(items, width, height, up)
  }

  claim every up in 0..result {
    starting_at(items, width, height, result) < starting_at(items, width, height, up)
  }

  if count == 1 { return 0 }
  best = best_start(items, width, height, count - 1)
  if starting_at(items, width, height, count - 1) < starting_at(items, width, height, best) {
    count - 1
  } else {
    best
  }
}

// Whether two starts give the same first `rows` rows.
spec fn agree(items: [u32], width: Side, height: Side, a: Int, b: Int, rows: Int) -> Bool {
  require items.size == width * height, 0 <= a, 0 <= b, 0 <= rows <= height

  starting_at(items, width, height, a)[..rows * width]
    == starting_at(items, width, height, b)[..rows * width]
}

proof fn start_later(items: [u32], width: Side, height: Side, start: Int, rows: Int) {
  require items.size == width * height, 0 <= start < height, 0 <= rows < height
  claim rotated(starting_at(items, width, height, start), rows * width)
    == starting_at(items, width, height, start + rows)
  claim starting_at(items, width, height, start + rows)
    == starting_at(items, width, height, (start + rows) % height)
}

proof fn row_after_start(items: [u32], width: Side, height: Side, start: Int, rows: Int) {
  require items.size == width * height, 0 <= start < height, 0 <= rows < height
  claim starting_at(items, width, height, start)[rows * width..rows * width + width]
    == row_of(items, width, height, start + rows)

  start_later(items, width, height, start, rows)
}

proof fn agree_further(items: [u32], width: Side, height: Side, a: Int, b: Int, rows: Int) {
  require items.size == width * height, 0 <= a < height, 0 <= b < height, 0 <= rows < height
  require agree(items, width, height, a, b, rows)
  require row_of(items, width, height, a + rows) == row_of(items, width, height, b + rows)
  claim agree(items, width, height, a, b, rows + 1)

  row_after_start(items, width, height, a, rows)
  row_after_start(items, width, height, b, rows)  // and from the other start
}

// A rotation within the part that two lists share leaves their order as it is.
proof fn order_outlasts_rotation(a: [u32], b: [u32], shared: Int, end: Int, by: Int) {
  require a.size == b.size, 0 <= by <= shared <= end <= a.size
  require a[..shared] == b[..shared], a[shared..end] < b[shared..end]
  claim rotated(a, by) < rotated(b, by)
}

proof fn loser_is_not_best(
  items: [u32],
  width: Side,
  height: Side,
  winner: Int,
  loser: Int,
  rows: Int,
) {
  require items.size == width * height,
    0 <= winner < height,
    0 <= loser < height,
    0 <= rows < height
  require agree(items, width, height, winner, loser, rows)
  require row_of(items, width, height, winner + rows) < row_of(items, width, height, loser + rows)
  claim not (loser <= best_start(items, width, height, height) <= loser + rows)

  later = best_start(items, width, height, height) - loser
  if 0 <= later <= rows {
    row_after_start(items, width, height, winner, rows)
    row_after_start(items, width, height, loser, rows)
    order_outlasts_rotation(
      starting_at(items, width, height, winner),
      starting_at(items, width, height, loser),
      rows * width,
      rows * width + width,
      later * width,
    )
    start_later(items, width, height, winner, later)
    start_later(items, width, height, loser, later)
  }
}

// If two starts tie, the rows repeat, and every start from the second on ties with an earlier one.
proof fn tie_is_not_best(items: [u32], width: Side, height: Side, first: Int, second: Int) {
  require items.size == width * height, 0 <= first < second < height
  require agree(items, width, height, first, second, height)
  claim best_start(items, width, height, height) < second

  later = best_start(items, width, height, height) - second
  if later >= 0 {
    start_later(items, width, height, first, later)
    start_later(items, width, height, second, later)
  }
}
