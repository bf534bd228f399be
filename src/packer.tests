import crc
import random
import ./helpers {
  any_platter, arc, at, cells, covered_by, patch, random_platter, random_scan, random_slope,
  runs_of, scratched_scan, sorted, wide,
}
import ./plain/packer as plain

fn request_for(
  bad: [Position],
  platter: Platter,
  limit: Int,
  partners: PartnerCount,
  page: PageSize = 1,
) -> Request {
  Request { bad: runs_of(bad), platter, limit, partners, page }
}

test "the table fits, covers every bad sector, and loses what it says" (seed: u32, room: u8) {
  var rng = random.new(seed)
  platter = random_platter(edit rng)
  bad = random_scan(edit rng, platter)
  limit = 23 + Int(room) % 120
  packing = pack(request_for(bad, platter, limit, rng.between(1, 8)))
  expect packing.bytes.size <= limit

  table = packed.decode(packing.bytes)
  covered = covered_by(table.shapes, platter)
  expect covered.has_all(Set.of(bad))
  expect packing.lost == covered.size - bad.size

  // It didn't fit before the last merge.
  if packing.merges.last() is some(last) { expect packing.bytes.size + last.saved > limit }
}

test "the smallest limit for each kind of scan" {
  expect pack(request_for([], wide, 13, 8)).shapes == []
  expect pack(request_for([], wide, 12, 8)) fails LimitTooSmall { needed: 13 }

  one_track = [at(4, 1), at(4, 40), at(4, 90)]
  expect pack(request_for(one_track, wide, 20, 8)).shapes == [arc(4, 90, 51)]
  expect pack(request_for(one_track, wide, 19, 8)) fails LimitTooSmall { needed: 20 }

  slanted = [at(4, 99), at(5, 0), at(6, 1)]
  expect pack(request_for(slanted, wide, 29, 8)).lost == 0
  expect pack(request_for(slanted, wide, each(23, 28), 8)).shapes == [patch(4, 3, 99, 3)]
  expect pack(request_for(slanted, wide, 22, 8)) fails LimitTooSmall { needed: 23 }
}

test "a broken scratch that spirals around the platter becomes one streak" {
  scratch = Shape { track: 0, height: 1000, origin: 0, slope: 3 << 16, width: 2 }
  bad = sorted(cells(scratch, wide).filter(position => position.track % 10 != 5))
  packing = pack(request_for(bad, wide, 29, 8))
  expect packing.shapes.map(shape => shape.kind()) == [:streak] and packing.lost == 200
}

test "a scratch that moves by nearly half a turn on each track is one streak" {
  platter = Platter { tracks: 1000, sectors: 2001 }
  scratch = Shape { track: 0, height: 1000, origin: 50_000, slope: 65_562_000, width: 3 }
  packing = pack(request_for(sorted(cells(scratch, platter)), platter, 29, 6))
  expect (packing.recognized.size, packing.lost) == (1, 0)
}

test "a straight scratch that skips a track loses only that, at any slope" (seed: u32) {
  var rng = random.new(seed)
  platter = Platter { tracks: 100, sectors: each(90, 2001, 65_535, 65_536) }
  scratch = Shape {
    track: 0,
    height: rng.between(7, 100),
    origin: rng.below(platter.sectors << 16),
    slope: random_slope(edit rng, 2 << 16, platter),
    width: rng.between(1, 5),
  }

  skipped = rng.between(3, scratch.height - 4)
  bad = sorted(cells(scratch, platter).filter(position => position.track != skipped))
  expect pack(request_for(bad, platter, 29, 6)).lost == scratch.width
}

test "the last check refuses a table that misses a sector, or can't be read" {
  bytes = packed.encode(Table { platter: wide, shapes: [arc(4, 99, 2)] })
  expect covers_all(bytes, runs_of([at(4, 0), at(4, 99)]), wide)
  expect not covers_all(bytes, runs_of([at(4, 0), at(4, 1)]), wide)
  expect not covers_all(bytes[1..], runs_of([at(4, 0)]), wide)
  expect not covers_all(bytes, runs_of([at(4, 0)]), Platter { ..wide, sectors: 101 })
}

test "the last check refuses merges whose prices are off by one" {
  packing = pack(request_for([at(4, 1), at(4, 40), at(4, 90)], wide, 20, 8))
  expect adds_up(packing.merges, Price { lost: 48, saved: 14 })
  expect not adds_up(packing.merges, Price { lost: each(47, 49), saved: 14 })
  expect not adds_up(packing.merges, Price { lost: 48, saved: each(13, 15) })
}

test "it makes the same merges and the same table as the plain packer" (seed: u32) {
  var rng = random.new(seed)
  is_tiny = rng.chance(0.3)
  platter = if is_tiny { random_platter(edit rng) } else { any_platter(edit rng) }
  bad = if is_tiny { random_scan(edit rng, platter) } else { scratched_scan(edit rng, platter, 4) }
  check_against_plain(bad, platter, 23 + rng.below(100), rng.between(1, 9))
}

// A hull around the radial one is over hundreds of shapes, so its price is kept in the ledger.
test "so it does for two scratches that cross again and again" {
  (sectors, slope) = each((100, 1), (57, 56), (16, 1))
  platter = Platter { tracks: 300 * sectors, sectors }
  bad = List.filled_by(2 * platter.tracks, i => at(i / 2, i % 2 * (i / 2) * slope % sectors))
  check_against_plain(sorted(Set.of(bad).keys()), platter, 300, 6)
}

test "so it does if a hull whose price was kept goes on to be merged" {
  bad = List.filled_by(2390, t => [3 * t / 2, 9 * t, t + 3].map(line => at(t, line % 10))).flatten()
  check_against_plain(sorted(Set.of(bad).keys()), Platter { tracks: 2390, sectors: 10 }, 128, 6)
}

fn check_against_plain(bad: [Position], platter: Platter, limit: Int, partners: PartnerCount) {
  packing = pack(request_for(bad, platter, limit, partners))
  expected = plain.pack(bad, platter, limit - packed.overhead, partners)
  expect packing.shapes == expected.shapes
  expect packing.merges.map(m => (m.hull.shape(), Int(m.lost), Int(m.saved), Int(m.replaced)))
    == expected.merges
}

test "a refit keeps the merges, and its table and counts are true" (seed: u32) {
  var rng = random.new(seed)
  platter = random_platter(edit rng)
  bad = random_scan(edit rng, platter)
  limit = 23 + rng.below(120)
  request = request_for(bad, platter, limit, rng.between(1, 8))
  merged = pack(request)
  better = refitted(merged, request)
  expect (better.recognized, better.merges) == (merged.recognized, merged.merges)

  shapes = packed.decode(better.bytes).shapes
  expect shapes == better.shapes and shapes.is_sorted_by(shape => shape.track)
  covered = covered_by(shapes, platter)
  expect covered.has_all(Set.of(bad)) and better.lost == covered.size - bad.size
  expect better.regained == merged.lost - better.lost
}

test "a padded table has the plain packer's records for the whole pages in its limit" (seed: u32) {
  var rng = random.new(seed)
  platter = random_platter(edit rng)
  bad = random_scan(edit rng, platter)
  page = rng.between(1, 40)
  usable = page * rng.between(23.ceil_div(page), 140 / page)
  limit = usable + rng.below(page)
  partners = rng.between(1, 8)

  packing = pack(request_for(bad, platter, limit, partners, page))
  expected = plain.pack(bad, platter, usable - 13, partners)
  expect packing.merges.size == expected.merges.size

  bare = packed.encode(Table { platter, shapes: expected.shapes })
  var body = copy bare[..bare.size - 4]
  while (body.size + 4) % page != 0 { body.push(0xff) }
  expect packing.bytes == concat([body, crc.crc32(0, body).le_bytes()])
  expect packing.padding == packing.bytes.size - bare.size
}

test "a page changes no merge or record, unless the padding wouldn't fit" (seed: u32) {
  var rng = random.new(seed)
  platter = random_platter(edit rng)
  bad = random_scan(edit rng, platter)
  page = rng.between(1, 40)
  limit = 23.round_up(page) + rng.below(100)

  bare = pack(request_for(bad, platter, limit, 6))
  padded = pack(request_for(bad, platter, limit, 6, page))
  if bare.bytes.size.round_up(page) <= limit {
    expect (padded.merges, padded.shapes, padded.lost) == (bare.merges, bare.shapes, bare.lost)
  } else {
    expect padded.merges.size > bare.merges.size and padded.bytes.size <= limit
    expect padded.merges[..bare.merges.size] == bare.merges[..]
  }
}

test "a padded table is refitted to the whole pages in its limit" (seed: u32) {
  var rng = random.new(seed)
  platter = random_platter(edit rng)
  bad = random_scan(edit rng, platter)
  page = rng.between(1, 40)
  usable = page * rng.between(23.ceil_div(page), 140 / page)
  limit = usable + rng.below(page)

  (unpaged, paged) =
    (request_for(bad, platter, usable, 6), request_for(bad, platter, limit, 6, page))
  (bare, padded) = (refitted(pack(unpaged), unpaged), refitted(pack(paged), paged))
  expect packed.decode(padded.bytes) == packed.decode(bare.bytes)
  expect (padded.lost, padded.regained) == (bare.lost, bare.regained)
  expect padded.bytes.size == bare.bytes.size.round_up(page)
  expect padded.padding == padded.bytes.size - bare.bytes.size
}

test "the limit that a refusal asks for is the least that works, with any page" {
  page = each(1, 2, 7, 13, 20, 22, 23, 264, 65_536)
  (one_track, two_tracks) = ([at(4, 1), at(4, 40)], [at(4, 1), at(9, 40)])
  (bad, smallest) = each((one_track[..0], 13), (one_track[..], 20), (two_tracks[..], 23))
  least = smallest.ceil_div(page) * page
  expect pack(request_for(bad, wide, least, 8, page)).bytes.size == least
  expect pack(request_for(bad, wide, each(0, least - 1), 8, page)) fails LimitTooSmall { needed }
    and needed == least
}
