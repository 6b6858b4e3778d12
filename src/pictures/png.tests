import ./parts { home }
import ./png_parts { Png, end, one_pixel, start }

test "a PNG keeps just what displays it, unless it's cut short" (png: Png) {
  png.sample().check(png.trailer, shown)
}

test "nothing is shown from inside a PNG's end" {
  file = concat([start, one_pixel, png_parts.chunk("IEND", home)])
  expect shown(file).bytes(file) == concat([start, one_pixel, end])
}

test "a PNG is refused unless it has one header, a picture and names of letters" {
  expect shown(concat([signature, one_pixel, end])) fails _
  expect shown(concat([start, one_pixel, start[8..], one_pixel, end])) fails _
  expect shown(concat([start, end])) fails _
  expect shown(concat([start, one_pixel, [0; 12], end])) fails _
}
