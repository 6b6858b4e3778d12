// Describes a list of stitches in a way that no recoloring changes.
part proofs/gaps

import ./grid { Color, max_colors }
import ./rotation { rotated }

// Whether one list is a recoloring of the other.
pub spec fn are_alike(a: [Color], b: [Color]) -> Bool {
  a.size == b.size and every i in 0..a.size {
    every j in 0..a.size { (a[i] == a[j]) == (b[i] == b[j]) }
  }
}

// For each stitch, how far back the last one of its color is, going around from the first stitch to
// the last.
pub fn gaps(stitches: [Color]) -> List<u32> {
  claim result == gaps_of(stitches)

  var last_seen = [0; max_colors]
  for at, color in stitches {
    invariant every i in 0..at {
      is_latest(stitches, i, last_seen[stitches[i]] + stitches.size, at)
    }

    last_seen[color] = at - stitches.size
  }

  var distances = List.filled(stitches.size, u32(0))
  for at, color in stitches {
    invariant distances.size == stitches.size
    invariant every i in 0..at { distances[i] == gap(stitches, i) }
    invariant every i in 0..stitches.size {
      is_latest_around(stitches, i, last_seen[stitches[i]], at)
    }

    prove is_gap(stitches, at, at - last_seen[color])
    distances[at] = u32(at - last_seen[color])
    last_seen[color] = at
  }

  distances
}

// Two lists have the same gaps exactly when one is a recoloring of the other.
pub proof fn gaps_ignore_just_colors(a: [Color], b: [Color]) {
  claim (gaps_of(a) == gaps_of(b)) == are_alike(a, b)

  if are_alike(a, b) {
    prove every at in 0..a.size { gap(a, at) == gap(b, at) } by { prove is_gap(b, at, gap(a, at)) }
  }

  if gaps_of(a) == gaps_of(b) {
    prove every j in 0..a.size {
      every i in 0..j { (a[i] == a[j]) == (b[i] == b[j]) }
    } by {
      gaps_link_a_color(a, b, i, j)
      gaps_link_a_color(b, a, i, j)  // and the other way round
    }
  }
}

pub proof fn gaps_rotate_with_stitches(stitches: [Color], by: Int) {
  require 0 <= by <= stitches.size
  claim gaps_of(rotated(stitches, by)) == rotated(gaps_of(stitches), by)

  prove every at in 0..stitches.size {
    gap(rotated(stitches, by), at) == rotated(gaps_of(stitches), by)[at]
  } by {
    gap_moves(stitches, by, at)
  }
}
