// The endless pattern that a tile gives when it's repeated in every direction. Only proofs use
// this. With no edges to wrap around, mirrors and shifts are easy to combine and to undo.
import ../grid { Color, Grid, Side }
import ../transformation { Mirror, Placement, Recoloring, Transformation, color_at, turns_into }

pub spec data Point { x: Int, y: Int }

pub spec fn wrap(at: Int, size: Side) -> Int {
  claim 0 <= result < size

  (at % size + size) % size
}

pub spec fn stitch_at(tile: Grid, at: Point) -> Color {
  tile.rows[wrap(at.y, tile.height)][wrap(at.x, tile.width)]
}

// A mirror, and then a shift of any length.
pub spec data Move { flips_x: Bool, flips_y: Bool, x: Int, y: Int }

pub spec fn unmoved() -> Move { Move { flips_x: false, flips_y: false, x: 0, y: 0 } }

pub spec fn Move.of(self, at: Point) -> Point {
  Point {
    x: if @flips_x { @x - at.x } else { @x + at.x },
    y: if @flips_y { @y - at.y } else { @y + at.y },
  }
}

pub spec fn Move.after(self, first: Move) -> Move {
  origin = @of(Point { x: first.x, y: first.y })
  Move {
    flips_x: @flips_x != first.flips_x,
    flips_y: @flips_y != first.flips_y,
    x: origin.x,
    y: origin.y,
  }
}

pub spec fn Move.undone(self) -> Move {
  Move { ..self, x: if @flips_x { @x } else { -@x }, y: if @flips_y { @y } else { -@y } }
}

// Whether `b`'s pattern is `a`'s, moved and recolored.
pub spec fn same_pattern(a: Grid, move: Move, b: Grid) -> Bool {
  opaque
  every p: Point {
    every q: Point {
      (stitch_at(a, move.of(p)) == stitch_at(a, move.of(q))) == (stitch_at(b, p) == stitch_at(b, q))
    }
  }
}

pub proof fn same_at(a: Grid, move: Move, b: Grid, p: Point, q: Point) {
  require same_pattern(a, move, b)
  claim (stitch_at(a, move.of(p)) == stitch_at(a, move.of(q)))
    == (stitch_at(b, p) == stitch_at(b, q))
}

pub proof fn same_pattern_both_ways(a: Grid, move: Move, b: Grid) {
  require same_pattern(a, move, b)
  claim same_pattern(b, move.undone(), a)
}

pub proof fn same_pattern_carries_on(a: Grid, to_b: Move, b: Grid, to_c: Move, c: Grid) {
  require same_pattern(a, to_b, b), same_pattern(b, to_c, c)
  claim same_pattern(a, to_b.after(to_c), c)

  both = to_b.after(to_c)
  prove every p: Point {
    every q: Point {
      (stitch_at(a, both.of(p)) == stitch_at(a, both.of(q))) == (stitch_at(c, p) == stitch_at(c, q))
    }
  } by {
    same_at(a, to_b, b, to_c.of(p), to_c.of(q))
  }
}

pub spec fn move_for(placement: Placement) -> Move {
  Placement { mirror, left, up } = placement
  Move {
    flips_x: mirror.flips_x,
    flips_y: mirror.flips_y,
    x: if mirror.flips_x { -1 - left } else { left },
    y: if mirror.flips_y { -1 - up } else { up },
  }
}

pub spec fn placement_for(tile: Grid, move: Move) -> Placement {
  mirror: Mirror = match (move.flips_x, move.flips_y) {
    (false, false) => :unmirrored
    (true, false) => :left_right
    (false, true) => :top_bottom
    (true, true) => :both
  }

  Placement {
    mirror,
    left: wrap(if move.flips_x { -1 - move.x } else { move.x }, tile.width),
    up: wrap(if move.flips_y { -1 - move.y } else { move.y }, tile.height),
  }
}

pub proof fn wrap_first(a: Int, b: Int, size: Side) {
  claim wrap(wrap(a, size) + b, size) == wrap(a + b, size)
  claim wrap(b - wrap(a, size), size) == wrap(b - a, size)
}

pub proof fn placement_is_a_move(tile: Grid, placement: Placement, x: Int, y: Int) {
  require 0 <= x, 0 <= y
  claim color_at(tile, placement, x, y) == stitch_at(tile, move_for(placement).of(Point { x, y }))
}

pub proof fn move_is_a_placement(tile: Grid, move: Move, x: Int, y: Int) {
  require 0 <= x, 0 <= y
  claim color_at(tile, placement_for(tile, move), x, y) == stitch_at(tile, move.of(Point { x, y }))

  placement_is_a_move(tile, placement_for(tile, move), x, y)
  wrap_first(move.x, x, tile.width)
  wrap_first(-1 - move.x, -1 - x, tile.width)
  wrap_first(move.y, y, tile.height)
  wrap_first(-1 - move.y, -1 - y, tile.height)
}

// A pattern still repeats once it's moved.
pub proof fn moved_pattern_repeats(tile: Grid, move: Move, at: Point) {
  first = Point { x: wrap(at.x, tile.width), y: wrap(at.y, tile.height) }
  claim stitch_at(tile, move.of(at)) == stitch_at(tile, move.of(first))

  wrap_first(at.x, move.x, tile.width)
  wrap_first(at.y, move.y, tile.height)
}

pub proof fn transformation_keeps_pattern(a: Grid, how: Transformation, b: Grid) {
  require turns_into(a, how, b)
  claim same_pattern(a, move_for(how.placement), b)

  move = move_for(how.placement)
  prove every at: Point {
    how.colors.has(Recoloring { from: stitch_at(a, move.of(at)), to: stitch_at(b, at) })
  } by {
    moved_pattern_repeats(a, move, at)
    placement_is_a_move(a, how.placement, wrap(at.x, a.width), wrap(at.y, a.height))
  }

  unfold same_pattern(a, move, b)
}
