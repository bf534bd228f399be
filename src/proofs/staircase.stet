// Why Euclid's algorithm skips no record low.
part of staircase

spec fn depth_of(origin: Int, slope: Int, row: Int, lean: Int) -> Int {
  (origin + row * slope).floor_mod(unit) + row * lean
}

// How much the fraction goes down over some rows, if it doesn't go up instead.
spec fn drop(slope: Int, rows: Int) -> Int { unit - (rows * slope).floor_mod(unit) }

// Whether no stride that's shorter than `end` can lower this fraction.
spec fn falls_too_far(slope: Int, end: Int, fraction: Int) -> Bool {
  every rows in 1..end { drop(slope, rows) > fraction }
}

// Whether every stride of the line is made up of whole numbers of these two.
spec fn is_basis(rise: Stride, fall: Stride, slope: Int) -> Bool {
  rise.rows > 0
    and rise.change > 0
    and fall.rows > 0
    and fall.change > 0
    and (rise.rows * slope - rise.change).floor_mod(unit) == 0
    and (fall.rows * slope + fall.change).floor_mod(unit) == 0
    and rise.rows * fall.change + fall.rows * rise.change == unit
}

// How many rises and falls make up a drop.
spec fn rises_in(fall: Stride, slope: Int, rows: Int) -> Int {
  (rows * fall.change - drop(slope, rows) * fall.rows).floor_div(unit)
}

spec fn falls_in(rise: Stride, slope: Int, rows: Int) -> Int {
  (rows * rise.change + drop(slope, rows) * rise.rows).floor_div(unit)
}

proof fn is_made_up(rise: Stride, fall: Stride, slope: Int, rows: Int) {
  require is_basis(rise, fall, slope), rows > 0

  spec (rises, falls) = (rises_in(fall, slope, rows), falls_in(rise, slope, rows))
  claim rows == rises * rise.rows + falls * fall.rows and falls > 0
  claim drop(slope, rows) == falls * fall.change - rises * rise.change

  (down, turns) = (drop(slope, rows), (rows * slope).floor_div(unit) + 1)
  prove down == turns * unit - rows * slope
  prove rises * unit == rows * fall.change - down * fall.rows
    and falls * unit == rows * rise.change + down * rise.rows
  prove (falls * fall.change - rises * rise.change) * unit
    == down * (rise.rows * fall.change + fall.rows * rise.change)
}

proof fn drops_at_least(rise: Stride, fall: Stride, slope: Int, rows: Int, times: Int) {
  require is_basis(rise, fall, slope), 0 < rows < fall.rows + times * rise.rows
  claim drop(slope, rows) >= fall.change - (times - 1) * rise.change

  is_made_up(rise, fall, slope, rows)
}

proof fn drops_by_whole_strides(rise: Stride, fall: Stride, slope: Int, rows: Int) {
  require is_basis(rise, fall, slope), rows > 0, rise.change == fall.change
  claim drop(slope, rows) >= fall.change

  is_made_up(rise, fall, slope, rows)
}

proof fn is_no_lower(origin: Int, slope: Int, row: Int, rows: Int, lean: Int) {
  require rows >= 0,
    lean >= 0,
    rows == 0 or drop(slope, rows) > (origin + row * slope).floor_mod(unit)
  claim depth_of(origin, slope, row + rows, lean) >= depth_of(origin, slope, row, lean)
}

proof fn falls_evenly(origin: Int, slope: Int, row: Int, fall: Stride, times: Int) {
  spec fraction = (origin + row * slope).floor_mod(unit)

  require (fall.rows * slope + fall.change).floor_mod(unit) == 0,
    0 <= times * fall.change <= fraction

  claim (origin + (row + times * fall.rows) * slope).floor_mod(unit)
    == fraction - times * fall.change
}

proof fn is_above_the_ends(
  origin: Int,
  slope: Int,
  row: Int,
  fall: Stride,
  times: Int,
  passed: Int,
  lean: Int,
) {
  spec fraction = (origin + row * slope).floor_mod(unit)

  require fall.rows > 0, fall.change > 0, (fall.rows * slope + fall.change).floor_mod(unit) == 0
  require falls_too_far(slope, fall.rows, fraction), times * fall.change <= fraction
  require row <= passed <= row + times * fall.rows, lean >= 0

  claim depth_of(origin, slope, passed, lean) >= min(
    depth_of(origin, slope, row, lean),
    depth_of(origin, slope, row + times * fall.rows, lean),
  )

  (whole, rest) = ((passed - row) / fall.rows, (passed - row) % fall.rows)
  prove 0 <= whole <= times and passed == row + whole * fall.rows + rest
  falls_evenly(origin, slope, row, fall, whole)
  is_no_lower(origin, slope, row + whole * fall.rows, rest, lean)
  each = fall.rows * lean - fall.change
  prove whole * each >= min(0, times * each)
}
