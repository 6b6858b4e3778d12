// What a gap is, and the steps that the claims about gaps take.
part of gaps

// A negative position counts from the end.
spec fn around(stitches: [Color], at: Int) -> Color {
  require -stitches.size <= at < stitches.size

  stitches[if at < 0 { at + stitches.size } else { at }]
}

spec fn is_gap(stitches: [Color], at: Int, distance: Int) -> Bool {
  require 0 <= at < stitches.size

  1 <= distance <= stitches.size
    and around(stitches, at - distance) == stitches[at]
    and every between in at - distance + 1..at { around(stitches, between) != stitches[at] }
}

// The gap, if it's known to be at least `least`.
spec fn gap_from(stitches: [Color], at: Int, least: Int) -> Int {
  require 0 <= at < stitches.size, 1 <= least <= stitches.size
  decreases stitches.size - least
  claim least <= result <= stitches.size and around(stitches, at - result) == stitches[at]
  claim every between in at - result + 1..at - least + 1 {
    around(stitches, between) != stitches[at]
  }

  if around(stitches, at - least) == stitches[at] {
    least
  } else {
    gap_from(stitches, at, least + 1)
  }
}

spec fn gap(stitches: [Color], at: Int) -> Int {
  opaque

  require 0 <= at < stitches.size
  claim is_gap(stitches, at, result)

  gap_from(stitches, at, 1)
}

pub spec fn gaps_of(stitches: [Color]) -> [Int] {
  opaque

  claim result.size == stitches.size
  claim every at in 0..stitches.size { result[at] == gap(stitches, at) }

  range_list(0, stitches.size).map(at => gap(stitches, at))
}

// Whether `latest` is the last position before `end` that has the color of the stitch at `like`.
spec fn is_latest(stitches: [Color], like: Int, latest: Int, end: Int) -> Bool {
  require 0 <= like < stitches.size, end <= stitches.size

  0 <= latest < end
    and stitches[latest] == stitches[like]
    and every between in latest + 1..end { stitches[between] != stitches[like] }
}

spec fn is_latest_around(stitches: [Color], like: Int, latest: Int, end: Int) -> Bool {
  require 0 <= like < stitches.size, end <= stitches.size

  -stitches.size <= latest < end
    and around(stitches, latest) == stitches[like]
    and every between in latest + 1..end { around(stitches, between) != stitches[like] }
}

// Following the gaps back from a stitch reaches every earlier one of its color.
proof fn gaps_link_a_color(a: [Color], b: [Color], i: Int, j: Int) {
  require gaps_of(a) == gaps_of(b), 0 <= i <= j < a.size
  decreases j
  claim if a[i] == a[j] { b[i] == b[j] }

  if i < j and a[i] == a[j] {
    prove around(a, i) == a[j]
    gaps_link_a_color(a, b, i, j - gap(a, j))
  }
}

proof fn gap_moves(stitches: [Color], by: Int, at: Int) {
  require 0 <= by <= stitches.size, 0 <= at < stitches.size

  from = if at + by < stitches.size { at + by } else { at + by - stitches.size }
  claim gap(rotated(stitches, by), at) == gap(stitches, from)

  prove every i in at - stitches.size..at + 1 {
    around(rotated(stitches, by), i) == around(stitches, i + from - at)
  }
}
