// A surface scan: a text file with a line for each bad sector, such as "1200 37".
must not panic

import ./platter { Platter, Position, max_sectors }

pub table Problem | message: LogLine {
  malformed       | "expected a track and a sector, such as `1200 37`"
  no_such_track   | "the platter has no such track"
  no_such_sector  | "the track has no such sector"
}

// Returns none if the line has nothing but blanks or a comment.
pub fn parse_line(line: [u8], platter: Platter) -> Position? fails Problem {
  claim if succeeds and result is some(position) {
    position.track < platter.tracks and position.sector < platter.sectors
  }

  // In a file whose lines end with a bare CR, a comment would hide all the sectors after it.
  if line.has('\r') { fail :malformed }

  var words = line[..line.find_or_end('#')].words()
  first = try words.next()
  second = words.next() else fail :malformed
  if words.next() is not none or not is_number(first) or not is_number(second) { fail :malformed }

  track = first.parse_digits_max(10, platter.tracks - 1) else fail :no_such_track
  sector = second.parse_digits_max(10, platter.sectors - 1) else fail :no_such_sector
  Position { track, sector }
}

fn is_number(word: [u8]) -> Bool { word.all(byte => byte.is_digit()) }

// Sorts by track and then by sector, and drops repeats.
pub fn in_order(take positions: List<Position>) -> List<Position> {
  positions.sort_by_int(position => position.track * max_sectors + position.sector)
  positions.dedup()
  positions
}
