import ./gif_parts { Gif }

test "a GIF keeps just what displays it, unless it's cut short" (gif: Gif) {
  gif.sample().check(gif.trailer, shown)
}

test "a GIF is refused if it has stray bytes, a bad control block or no picture" {
  file = Gif {}.sample().sent
  (header, blocks) = (file[..19], file[19..])
  expect shown(concat([header, "stray", blocks])) fails _
  expect shown(concat([header, [0x21, 0xf9, 0], blocks])) fails _
  expect shown(concat([header, ";"])) fails _
}
