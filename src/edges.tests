import random
import ./helpers { any_platter, random_slope }

fn random_rows(edit rng: random.Rng) -> List<Row> {
  var rows = List<Row>(), track = rng.below(4_000_000)
  for _ in 0..rng.between(1, 12) {
    track += rng.between(1, 9)
    first = rng.between(-20, 20)
    rows.push(Row { track: i32(track), first, last: first + rng.below(4) })
  }

  rows
}

fn holds(strip: Strip, rows: [Row]) -> Bool {
  rows.all(row => {
    start = (strip.origin + (row.track - strip.top) * strip.slope).floor_div(65_536)
    strip.top <= row.track < strip.end and start <= row.first and row.last < start + strip.width
  })
}

fn spread(rows: [Row], slope: Int) -> Int {
  (rows.map(row => row.last * 65_536 - row.track * slope).max() else panic("there's a row"))
    - (rows.map(row => row.first * 65_536 - row.track * slope).min() else panic("there's a row"))
}

test "both strips hold every row, and no slope gives a narrower band" (seed: u32) {
  var rng = random.new(seed)
  rows = random_rows(edit rng)
  edges = Edges.of(rows)
  [level, slanted] = edges.strips()
  expect holds(level, rows) and holds(slanted, rows)
  expect level.slope == 0 and level.width == spread(rows, 0) / 65_536 + 1

  // The spread is convex, so a slope that beats its neighbors beats them all.
  band = edges.narrowest()
  expect band.right - band.left == spread(rows, band.slope)
  expect spread(rows, band.slope) <= spread(rows, band.slope + each(-1, 1))
}

test "any tracks of a streak give back its width, however tall or steep it is" (seed: u32) {
  var rng = random.new(seed)
  platter = any_platter(edit rng)
  (origin, slope) = (rng.below(platter.sectors << 16), random_slope(edit rng, 1, platter))
  width = rng.between(1, platter.sectors)
  tracks = Set.of(List.filled_by(30, _ => rng.below(platter.tracks))).keys().sorted()
  rows = tracks.map(track => {
    first = (origin + track * slope).floor_div(65_536)
    Row { track: i32(track), first, last: first + width - 1 }
  })

  slanted = Edges.of(rows).strips()[1]
  expect slanted.width == width and holds(slanted, rows)
}
