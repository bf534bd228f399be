test "floor_sum agrees with a loop" (start: u32, slope: i32, rows: u16) {
  var total = 0
  for row in 0..Int(rows) { total += (Int(start) + row * slope).floor_div(65_536) }
  expect floor_sum(start, slope, rows) == total
}
