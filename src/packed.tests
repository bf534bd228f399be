import random
import ./helpers { arc, patch, random_platter, random_shape }
import ./platter { max_sectors }

const sample = Table {
  platter: Platter { tracks: 70_000, sectors: 500 },
  shapes: [
    patch(7, 3, 16, 2),
    Shape { track: 9, height: 300, origin: 0x0005_8000, slope: -0x0001_4000, width: 1 },
    arc(0x010203, 498, 4),
  ],
}

fn sealed(body: [u8]) -> List<u8> { concat([body, crc.crc32(0, body).le_bytes()]) }

fn with_record(record: [u8]) -> List<u8> { sealed(concat(["PDM1", [9, 0, 0, 9, 0], record])) }

test "the format, worked by hand" {
  expect encode(sample) == sealed(concat([
    "PDM1",
    [0x6f, 0x11, 0x01, 0xf3, 0x01],
    [7, 0, 0x40, 16, 0, 1, 0, 2, 0, 0],
    [9, 0, 0x80, 5, 0, 0, 0, 0x2b, 0x01, 0, 0, 0x80, 0x00, 0xc0, 0xfe, 0xff],
    [0x03, 0x02, 0x01, 0xf2, 0x01, 3, 0],
  ]))
}

test "a table reads back as it was written" (seed: u32, count: u8) {
  var rng = random.new(seed)
  platter = random_platter(edit rng)
  shapes = List.filled_by(count, _ => random_shape(edit rng, platter))
  table = Table { platter, shapes: shapes.sorted_by(shape => shape.track) }
  expect decode(encode(table)) == table
  expect decode(encode(table, rng.between(1, 40))) == table
  if shapes != table.shapes {
    expect decode(encode(Table { platter, shapes }, rng.below(40))) fails :out_of_order
  }
}

test "every field holds its largest value" {
  slope = each(-(1 << 31), (1 << 31) - 1)
  table = Table {
    platter: Platter { tracks: max_tracks, sectors: max_sectors },
    shapes: [
      patch(0, max_tracks, max_sectors - 1, max_sectors),
      Shape { track: 0, height: max_tracks, origin: (1 << 32) - 1, slope, width: max_sectors },
      arc(max_tracks - 1, max_sectors - 1, max_sectors),
    ],
  }

  expect decode(encode(table, each(0..4))) == table
}

test "a table that's cut short or has a flipped bit is refused" {
  bytes = encode(sample, each(0, 21))
  for size in 0..bytes.size {
    expect decode(bytes[..size]) fails :not_a_table | :bad_checksum
  }

  for bit in 32..bytes.size * 8 {
    var flipped = copy bytes
    flipped[bit / 8] ^= u8(1) << (bit % 8)
    expect decode(flipped) fails :bad_checksum
  }

  expect decode("PDM2, from some later version") fails :not_a_table
}

test "a good checksum doesn't excuse an impossible table" {
  expect decode(with_record([9, 0, 0, 9, 0, 9, 0])).shapes == [arc(9, 9, 10)]
  expect decode(with_record([9, 0, 0, 9, 0, 9])) fails :bad_record  // incomplete
  expect decode(with_record([10, 0, 0, 0, 0, 0, 0])) fails :bad_record  // past the last track
  expect decode(with_record([0, 0, 0, 10, 0, 0, 0])) fails :bad_record  // past the last sector
  expect decode(with_record([0, 0, 0, 0, 0, 10, 0])) fails :bad_record  // wider than a track
  expect decode(with_record([0, 0, 0xc0, 0, 0, 0, 0])) fails :bad_record  // no such kind
  expect decode(with_record([0, 0, 0x40, 0, 0, 0, 0, 0, 0, 0])) fails :bad_record  // a flat patch
  expect decode(with_record([9, 0, 0x40, 0, 0, 0, 0, 1, 0, 0])) fails :bad_record  // too tall

  no_slope: List<u8> = [0, 0, 0x80, 0, 0, 0, 0, 1, 0, 0, 0, 0, 0, 0, 0, 0]
  expect decode(with_record(no_slope)) fails :bad_record
  expect decode(sealed(concat(["PDM1", [0, 0, 0x40, 0, 0]]))) fails :bad_header
}

fn filler(size: Size) -> List<u8> { List.filled(size, u8(0xff)) }

test "padding of any length goes between the last record and the checksum" {
  table = each(sample, Table { ..sample, shapes: [] })
  padding = each(1, 2, 3, 6, 7, 16, 65_535, 200_000)
  bare = encode(table)
  padded = sealed(concat([bare[..bare.size - 4], filler(padding)]))
  expect encode(table, padding) == padded
  expect decode(padded) == table
}

test "a record that begins or ends with 0xFF isn't padding" {
  last = each(arc(0xff, 0, 1), arc(0xffff, 0xffff, max_sectors), Shape {
    track: 0x3e_ffff,
    height: 2,
    origin: 0xffff_ffff,
    slope: -1,
    width: max_sectors,
  })

  table = Table { platter: Platter { tracks: max_tracks, sectors: max_sectors }, shapes: [last] }
  expect decode(encode(table, each(0..9))) == table
}

test "a good checksum doesn't excuse anything but 0xFF in the padding" {
  record: List<u8> = [9, 0, 0, 9, 0, 9, 0]
  before = each(List<u8>(), record)
  for size in 1..20 {
    for at in 0..size {
      var padding = filler(size)
      for stray in [u8(0), 0x3f, 0x7f, 0xfe] {
        padding[at] = stray
        expect decode(with_record(concat([before, padding]))) fails :bad_record
      }
    }

    expect decode(with_record(concat([before, filler(size), record]))) fails :bad_record
  }
}

fn encoded(tracks: TrackCount, shapes: [Shape]) -> List<u8> {
  encode(Table { platter: Platter { tracks, sectors: 100 }, shapes: copy shapes })
}

test "only the first tracks have to be in order" {
  shapes: List<Shape> = [patch(7, 20, 60, 2), arc(7, 5, 3), arc(8, 1, 1)]
  expect decode(encoded(60, shapes)).shapes == shapes
  expect decode(encoded(50, [
    arc(2, 5, 1),
    arc(10, 5, 1),
    patch(9, 20, 40, 2),
    arc(30, 1, 1),
  ])) fails :out_of_order
}

test "zeros that make a record in order are read as one" {
  bare = encoded(51, [arc(0, 40, 2)])
  expect decode(sealed(concat([bare[..bare.size - 4], List.filled(7, u8(0))]))).shapes
    == [arc(0, 40, 2), arc(0, 0, 1)]
}

test "other damage is reported before the order" {
  disordered: List<Shape> = [arc(16, 32, 1), arc(3, 98, 3)]
  expect decode(encoded(94, disordered + [arc(20, 120, 1)])) fails :bad_record

  var bytes = encoded(56, disordered)
  expect decode(sealed(concat([bytes[..bytes.size - 4], [0xff, 0]]))) fails :bad_record
  bytes[bytes.size - 1] ^= 1
  expect decode(bytes) fails :bad_checksum
}
