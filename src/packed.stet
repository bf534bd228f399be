// The packed defect table. Its numbers are little-endian.
//
//   header    4 bytes   "PDM1"
//             3         tracks - 1
//             2         sectors per track - 1
//   records   3         first track in the low 22 bits, and then 0 (arc), 1 (patch) or 2 (streak)
//             2         first sector on that track
//             2         width - 1                                       an arc ends here
//             3         height - 1                                      a patch ends here
//             2         65,536ths of a sector to add to the first
//             4         slope, in 65,536ths of a sector per track, signed
//   padding   any       0xFF, which no record has as its third byte
//   trailer   4         CRC-32 of everything before it
//
// The records are in order of their first tracks.

// No file can crash the decoder.
must not panic

import crc
import cursor
import ./platter { Platter, SectorCount, TrackCount, max_tracks }
import ./shape { Kind, Shape, unit }

pub const magic = "PDM1"
const header_bytes = 9
const trailer_bytes = 4
pub const overhead = header_bytes + trailer_bytes
const erased: u8 = 0xff

pub data Table { platter: Platter, shapes: List<Shape> }

pub table Damage | message: LogLine {
  not_a_table    | "this isn't a defect table"
  bad_checksum   | "the table is damaged: its checksum is wrong"
  bad_header     | "the table is damaged: its platter has too many tracks"
  bad_record     | "the table is damaged: it has an impossible record"
  out_of_order   | "the table is damaged: its records are out of order"
}

pub fn encode(table: Table, padding: Size = 0) -> List<u8> {
  claim result.size == overhead + table.shapes.sum(shape => shape.bytes()) + padding
  claim is_file_of(result, table)

  var out = copy magic.bytes
  put_le24(edit out, table.platter.tracks - 1)
  out.put_le16(u16(table.platter.sectors - 1))
  for index, shape in table.shapes {
    invariant out == header_of(table.platter) + table.shapes[..index].flat_map(record_of)

    put_record(edit out, shape)
  }

  out.grow_by(padding, erased)
  out.put_le32(crc.crc32(0, out))
  out
}

fn put_record(edit out: List<u8>, shape: Shape) {
  claim out.size == old out.size + shape.bytes()
  claim out == old out + record_of(shape)

  kind = shape.kind()
  put_le24(edit out, Int(kind) * max_tracks + shape.track)
  out.put_le16(u16(shape.origin / unit))
  out.put_le16(u16(shape.width - 1))
  if kind is :arc { return }
  put_le24(edit out, shape.height - 1)
  if kind is :patch { return }
  out.put_le16(u16(shape.origin % unit))
  out.put_le32(u32.wrap(shape.slope))
}

fn put_le24(edit out: List<u8>, number: Int) {
  require 0 <= number < 1 << 24
  claim out == old out + three_bytes(number)

  out.put_le16(u16(number % 65_536))
  out.push(u8(number / 65_536))
}

pub fn decode(bytes: [u8]) -> Table fails Damage {
  // Nothing is accepted but the whole of a table's file, and every such file is.
  claim if succeeds {
    result.is_possible() and result.is_in_order() and is_file_of(bytes, result)
  }

  claim every table: Table {
    if table.is_possible() and is_file_of(bytes, table) {
      if table.is_in_order() { succeeds and result == table } else { fails :out_of_order }
    }
  }

  if bytes.size < overhead or not bytes.starts_with(magic) { fail :not_a_table }
  end = bytes.size - trailer_bytes
  if bytes.load_le32(end) != crc.crc32(0, bytes[..end]) { fail :bad_checksum }

  last_track = Int(bytes.load_le32(magic.size) % (1 << 24))
  tracks = TrackCount.of(last_track + 1) else fail :bad_header
  platter = Platter { tracks, sectors: Int(bytes.load_le16(magic.size + 3)) + 1 }

  var input = cursor.new(bytes[header_bytes..end]), shapes = List<Shape>()
  while input.rest.any(byte => byte != erased) {
    invariant bytes[header_bytes..end] == shapes.flat_map(record_of) + input.rest
    invariant every table: Table {
      if table.is_possible() and is_file_of(bytes, table) {
        table.platter == platter and is_partway(table.shapes, shapes, input.rest)
      }
    }

    prove every table: Table {
      if is_partway(table.shapes, shapes, input.rest) {
        shapes.size < table.shapes.size
          and table.shapes[shapes.size..].flat_map(record_of)
            == record_of(table.shapes[shapes.size])
              + table.shapes[shapes.size + 1..].flat_map(record_of)
      }
    }

    record = read_record(edit input) catch _ { fail :bad_record }
    shape = record else fail :bad_record
    if not shape.is_on(platter) { fail :bad_record }
    shapes.push(shape)
  }

  // A record that was still to be read would have kept the loop going.
  prove every table: Table {
    if is_partway(table.shapes, shapes, input.rest) and shapes.size < table.shapes.size {
      input.rest[2] == record_of(table.shapes[shapes.size])[2]
    }
  }

  if not shapes.is_sorted_by(shape => shape.track) { fail :out_of_order }
  Table { platter, shapes }
}

// Returns none for a record that `put_record` couldn't have written.
fn read_record(edit input: cursor.Cursor) -> Shape? {
  claim if succeeds and result is some(shape) { old input.rest == record_of(shape) + input.rest }
  claim every shape: Shape {
    if (old input.rest).starts_with(record_of(shape)) {
      succeeds and result == shape and old input.rest == record_of(shape) + input.rest
    }
  }

  first = Int(input.le24())
  kind = try Kind.all.get(first / max_tracks)
  track = first % max_tracks
  start = Int(input.le16()) * unit
  width: SectorCount = Int(input.le16()) + 1
  if kind is :arc {
    return Shape { track, height: 1, origin: start, slope: 0, width }
  }

  height = try TrackCount.of(Int(input.le24()) + 1)
  if height == 1 { return none }
  if kind is :patch {
    return Shape { track, height, origin: start, slope: 0, width }
  }

  origin = start + Int(input.le16())
  slope = Int(i32.wrap(input.le32()))
  if slope == 0 { return none }
  Shape { track, height, origin, slope, width }
}

// Every table reads back as it was written, however long its padding is.
pub proof fn reads_back(table: Table, padding: Size) {
  require table.is_possible() and table.is_in_order()
  claim decode(encode(table, padding)) == table
}

pub spec fn Table.is_possible(self) -> Bool {
  every shape in @shapes { shape.is_on(@platter) }
}

// Records with the same first track may come in any order.
pub spec fn Table.is_in_order(self) -> Bool {
  every later in 0..@shapes.size {
    every earlier in 0..later { @shapes[earlier].track <= @shapes[later].track }
  }
}

// The format at the top of this file, without its padding or its trailer.
spec fn body_of(table: Table) -> [u8] {
  header_of(table.platter) + table.shapes.flat_map(record_of)
}

spec fn header_of(platter: Platter) -> [u8] {
  magic.bytes + three_bytes(platter.tracks - 1) + two_bytes(platter.sectors - 1)
}

spec fn record_of(shape: Shape) -> [u8] {
  opaque

  claim result.size == shape.bytes()
  claim result[2] != 0xff  // So no record can be taken for padding.

  kind = if shape.slope != 0 { 2 } else if shape.height > 1 { 1 } else { 0 }
  arc = three_bytes(kind * max_tracks + shape.track)
    + two_bytes(shape.origin / unit)
    + two_bytes(shape.width - 1)
  if kind == 0 { return arc }
  patch = arc + three_bytes(shape.height - 1)
  if kind == 1 { return patch }
  patch
    + two_bytes(shape.origin)
    + two_bytes(shape.slope)
    + two_bytes(shape.slope.floor_div(65_536))
}

spec fn two_bytes(number: Int) -> [u8] {
  [u8(number.floor_mod(256)), u8(number.floor_div(256).floor_mod(256))]
}

spec fn three_bytes(number: Int) -> [u8] {
  two_bytes(number) + [u8(number.floor_div(65_536).floor_mod(256))]
}

// Whether the bytes are these contents, and then nothing but padding.
spec fn is_padded(bytes: [u8], contents: [u8]) -> Bool {
  contents.size <= bytes.size
    and bytes[..contents.size] == contents
    and every at in contents.size..bytes.size { bytes[at] == 0xff }
}

// Whether these bytes are all of the table's file, with any amount of padding.
pub spec fn is_file_of(bytes: [u8], table: Table) -> Bool {
  end = bytes.size - trailer_bytes
  end >= header_bytes
    and is_padded(bytes[..end], body_of(table))
    and bytes.load_le32(end) == crc.crc32_of(0, bytes[..end])
}

// Whether the first of the shapes have been read, and `rest` is the others' records and padding.
spec fn is_partway(all: [Shape], done: [Shape], rest: [u8]) -> Bool {
  done.size <= all.size
    and done == all[..done.size]
    and is_padded(rest, all[done.size..].flat_map(record_of))
}
