import ./samples { box_of, grid_of, shown }

expect parse("1,0,8,2") == RepeatBox { left: 1, top: 0, width: 8, height: 2 }
expect parse("255,255,256,0256") == RepeatBox { left: 255, top: 255, width: 256, height: 256 }
expect parse(each("", "1,0,8", "1,0,8,2,", "1,0,8,2,1", "1,,8,2", "1 0 8 2")) is none
expect parse(each("-1,0,4,2", "-0,0,4,2", "+1,0,4,2", "1, 0,4,2", "1,0,4.0,2", "1,0,4,2\n")) is none
expect parse(each("1,0,0,2", "1,0,8,0", "256,0,1,1", "0,0,257,1")) is none
expect parse(each("0,18446744073709551615,1,1", "0,18446744073709551616,1,1")) is none

expect box_of(each("0,0,3,2", "2,1,1,1")).fits_in(grid_of(".../..."))
expect not box_of(each("1,0,3,2", "0,1,3,2", "3,0,1,1", "0,2,1,1")).fits_in(grid_of(".../..."))

expect shown(box_of("2,1,2,2").stitches_in(grid_of("...../..XO./..OO."))) == "XO/OO"

fn step_of(rows: Str, box: Str) -> (Int, Int) {
  step = box_of(box).step_in(grid_of(rows))
  (step.across, step.down)
}

expect step_of("oX...X...o/oXX..XX..o", "1,0,8,2") == (4, 2)
expect step_of("X.X.X", "0,0,5,1") == (5, 1)

// A border on any side can make a step larger than the tile, but a corner can't.
expect step_of("--=--=/X.X.X./.X.X.X", "0,1,6,2") == (6, 2)
expect step_of("X.X.X./.X.X.X/--=--=", "0,0,6,2") == (6, 2)
expect step_of("-X./=X./-X./=X.", "1,0,2,4") == (2, 2)
expect step_of("X.-/X.=/X.-/X.=", "0,0,2,4") == (2, 2)
expect step_of("a--b/|XX|/|XX|/c--d", "1,1,2,2") == (1, 1)
