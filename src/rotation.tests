type Width = Int where 1 <= it <= 3

test "the least rotation is the least" (bits: List<Bool>, width: Width) {
  items: List<u32> = bits.first_items(40 * width).map(bit => if bit { 1 } else { 0 })
  height = Side.of(items.size / width) else return
  rows = items.chunks(width).list().first_items(height).map(row => copy row)
  best = least_rotation(rows.flatten(), width, height)
  for start in 0..height {
    expect rows[best..] + rows[..best] <= rows[start..] + rows[..start]
  }
}
