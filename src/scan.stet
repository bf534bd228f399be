// A surface scan: a text file with a line for each bad sector, such as "1200 37".
must not panic

import masks
import ./platter { Platter, Position }

pub table Problem | message: LogLine {
  malformed       | "expected a track and a sector, such as `1200 37`"
  no_such_track   | "the platter has no such track"
  no_such_sector  | "the track has no such sector"
}

// Returns none if the line has nothing but blanks or a comment.
pub fn parse_line(line: [u8], platter: Platter) -> Position? fails Problem {
  claim if succeeds and result is some(position) {
    position.track < platter.tracks and position.sector < platter.sectors
  }

  // In a file whose lines end with a bare CR, a comment would hide all the sectors after it.
  if line.has('\r') { fail :malformed }

  var words = line[..line.find_or_end('#')].words()
  first = try words.next()
  second = words.next() else fail :malformed
  if words.next() is not none or not is_number(first) or not is_number(second) { fail :malformed }

  track = first.parse_digits_max(10, platter.tracks - 1) else fail :no_such_track
  sector = second.parse_digits_max(10, platter.sectors - 1) else fail :no_such_sector
  Position { track, sector }
}

fn is_number(word: [u8]) -> Bool { word.all(byte => byte.is_digit()) }

// A line that `parse_usual_line` has read. `text_bytes` leaves out its ending, and `bytes` doesn't.
pub data UsualLine { position: Position, text_bytes: LineBytes, bytes: LineBytes }
type LineBytes = Int where 1 <= it <= window_bytes
pub const window_bytes = 16

// Reads the line at `at` if it's a position on the platter that's written the usual way: with one
// space, no leading zeros and nothing else. The rest, and the last few, are left to `parse_line`.
pub inline fn parse_usual_line(text: [u8], at: Size, platter: Platter) -> UsualLine? {
  claim if result is some(line) {
    line.position.track < platter.tracks and line.position.sector < platter.sectors
  }

  if at > text.size - window_bytes { return none }
  window = text[at..at + window_bytes]
  others = u64(masks.bitmask_x16(k => window[k] -% '0' > 9))
  space = masks.first_set_bit(others)
  end = masks.first_set_bit(masks.clear_first_set_bit(others))
  if not (1 <= space <= 7 and space + 2 <= end <= space + 6) or window[space] != ' ' { return none }

  newline = if window[end] == '\n' { end } else { end + 1 }
  if newline != end and (window[end] != '\r' or window[newline] != '\n') { return none }
  if ((window[0] == '0') & (space > 1)) | ((window[space + 1] == '0') & (end > space + 2)) {
    return none
  }

  track = decimal(window.load_le64(0), space)
  sector = decimal(window.load_le64(space + 1), end - space - 1)
  if track >= platter.tracks or sector >= platter.sectors { return none }
  UsualLine { position: Position { track, sector }, text_bytes: end, bytes: newline + 1 }
}

// The value of the digits in a word's first bytes. Each product joins neighboring groups of them.
inline fn decimal(word: u64, digits: Int) -> u32 {
  require 1 <= digits <= 8

  ones = (word <<% (64 - 8 * digits)) & 0x0f0f_0f0f_0f0f_0f0f
  pairs = ((ones *% (10 * 256 + 1)) >> 8) & 0x00ff_00ff_00ff_00ff
  fours = ((pairs *% (100 * 65_536 + 1)) >> 16) & 0x0000_ffff_0000_ffff
  u32((fours *% ((10_000 << 32) + 1)) >> 32)
}
