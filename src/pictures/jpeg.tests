import ./jpeg_parts { Jpeg }
import ./parts { CameraExif }

test "a JPEG keeps just what displays it, unless it's cut short" (jpeg: Jpeg) {
  jpeg.sample().check(jpeg.trailer, shown)
}

test "a JPEG is refused if it runs into another, has stray bytes or has no picture" {
  file = Jpeg { camera: CameraExif { orientation: 6 } }.sample().sent
  expect shown(concat([file[..file.size - 2], file])) fails _
  expect shown(concat([signature, [0xff, 0xfe, 0, 2], "stray", file[2..]])) fails _
  expect shown(concat([signature, [0xff, 0xfe, 0, 1], file[2..]])) fails _
  expect shown([0xff, 0xd8, 0xff, 0xd9]) fails _
}
