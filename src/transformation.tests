import ./samples { grid_of, shown }

fn placed(placement: Placement) -> Text { shown(placement.lay(grid_of(".XO/+AB/CDE"), 3, 3)) }

expect placed(Placement {}) == ".XO/+AB/CDE"
expect placed(Placement { mirror: :left_right }) == "OX./BA+/EDC"
expect placed(Placement { mirror: :top_bottom }) == "CDE/+AB/.XO"
expect placed(Placement { mirror: :both }) == "EDC/BA+/OX."
expect placed(Placement { left: 1 }) == "XO./AB+/DEC"
expect placed(Placement { up: 1 }) == "+AB/CDE/.XO"
expect placed(Placement { mirror: :both, left: 1, up: 2 }) == "X.O/DCE/A+B"
expect shown(Placement { left: 1 }.lay(grid_of(".X/OO"), 5, 3)) == "X.X.X/OOOOO/X.X.X"

fn turns(tile: Str, left: Shift, colors: [(Color, Color)], into: Str) -> Bool {
  Transformation {
    placement: Placement { left },
    colors: colors.map(((from, to)) => Recoloring { from, to }),
  }.turns(grid_of(tile), grid_of(into))
}

test "a transformation has to give every stitch, and keep the colors apart" {
  expect turns(".XX", 1, [(0, 1), (1, 0)], "..X")
  expect not turns(".XX", 2, [(0, 1), (1, 0)], "..X")
  expect not turns(".XX", 1, [(1, 0)], "..X")
  expect not turns(".XO", 0, [(0, 0), (1, 1), (2, 1)], ".XX")
  expect not turns(".XX", 0, [(0, 0), (1, 1), (1, 2)], ".XO")
  expect not turns(".X", 0, [(0, 0), (1, 1)], ".X.X")
  expect not turns(".X", 0, [(0, 0), (1, 1)], ".X/.X")
}
