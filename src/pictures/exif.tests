import sim
import ./parts { CameraExif, bare_tiff }

test "only the picture's own orientation is kept" (camera: CameraExif, has_label: Bool) {
  prefix = if has_label { "Exif\u{0}\u{0}" } else { "" }
  expect orientation_only(concat([prefix, camera.tiff()]))
    == camera.orientation.map(turn => concat([prefix, bare_tiff(turn)]))
}

test "an orientation that was written as a long is kept too" {
  record = concat(["MM", [0, 42, 0, 0, 0, 8, 0, 1, 0x01, 0x12, 0, 4, 0, 0, 0, 1, 0, 0, 0, 6]])
  expect orientation_only(record) == bare_tiff(6)
}

test "a damaged record gives away nothing but an orientation" (camera: CameraExif, byte: u8) {
  var record = camera.tiff()
  record[Sim.below(record.size)] = byte
  for size in 0..=record.size {
    shown = orientation_only(record[..size]) else continue
    expect [1, 2, 3, 4, 5, 6, 7, 8].any(turn => shown == bare_tiff(u8(turn)))
  }
}
