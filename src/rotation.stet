// Finds the row to begin a list of rows with, so that it sorts first.
part proofs/rotation

import ./grid { Side }
import ./transformation { Shift }

pub spec fn rotated<T: Exact>(items: [T], by: Int) -> [T] {
  require 0 <= by <= items.size

  items[by..] + items[..by]
}

// `items` has the rows one after another. Two starts are compared until they differ, which rules
// out the loser and every start within the part of it that matched.
pub fn least_rotation(items: [u32], width: Side, height: Side) -> Shift {
  require items.size == width * height
  claim result < height
  claim every up in 0..height { rotated(items, result * width) <= rotated(items, up * width) }

  spec best = best_start(items, width, height, height)
  var first = 0, second = 1, matched = 0
  while second < height and matched < height {
    invariant 0 <= first < second and 0 <= matched <= height and (best == first or best >= second)
    invariant if second < height { agree(items, width, height, first, second, matched) }
    decreases (2 * height - min(second, 2 * height), height - matched)

    a = items.chunk((first + matched) % height, width)
    b = items.chunk((second + matched) % height, width)
    if a == b {
      proof agree_further(items, width, height, first, second, matched)
      matched += 1
      continue
    }

    if a < b {
      proof loser_is_not_best(items, width, height, first, second, matched)
      second += matched + 1
    } else {
      proof loser_is_not_best(items, width, height, second, first, matched)
      (first, second) = (max(first + matched + 1, second), max(first + matched + 1, second) + 1)
    }

    matched = 0
  }

  proof if second < height { tie_is_not_best(items, width, height, first, second) }
  prove first == best
  first
}
