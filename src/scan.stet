// A surface scan: a text file with a line for each bad sector, such as "1200 37".
must not panic

import masks
import ./platter { Platter, Position }

pub table Problem | message: LogLine {
  malformed       | "expected a track and a sector, such as `1200 37`"
  no_such_track   | "the platter has no such track"
  no_such_sector  | "the track has no such sector"
  cut_short       | "the scan was cut short, since its last line has no ending"
}

// The position that a line names: two decimal numbers, before any comment, that are on the platter.
pub spec fn position_in(line: [u8], platter: Platter) -> Position? {
  words = words_of(line)
  if line.has('\r') or words.size != 2 { return none }
  if not (every byte in words[0] + words[1] { '0' <= byte <= '9' }) { return none }
  (track, sector) = (value_of_digits(words[0], 10), value_of_digits(words[1], 10))
  if track < platter.tracks and sector < platter.sectors {
    Position { track, sector }
  } else {
    none
  }
}

pub spec fn is_usable(line: [u8], platter: Platter) -> Bool {
  position_in(line, platter) is not none or (words_of(line).size == 0 and not line.has('\r'))
}

spec fn words_of(line: [u8]) -> List<List<u8>> { line[..line.find_or_end('#')].word_list() }

// A position as the usual line has it, and as the lookup command prints it.
pub spec fn written(position: Position) -> [u8] {
  decimal(position.track) + " " + decimal(position.sector)
}

// Returns none if the line has nothing but blanks or a comment.
pub fn parse_line(line: [u8], platter: Platter) -> Position? fails Problem {
  claim succeeds == is_usable(line, platter)
  claim if succeeds { result == position_in(line, platter) }
  claim if succeeds and result is some(position) {
    position.track < platter.tracks and position.sector < platter.sectors
  }

  // In a file whose lines end with a bare CR, a comment would hide all the sectors after it.
  if line.has('\r') { fail :malformed }

  var words = line[..line.find_or_end('#')].words()
  first = try words.next()
  second = words.next() else fail :malformed
  if words.next() is not none or not is_number(first) or not is_number(second) { fail :malformed }

  track = first.parse_digits_max(10, platter.tracks - 1) else fail :no_such_track
  sector = second.parse_digits_max(10, platter.sectors - 1) else fail :no_such_sector
  Position { track, sector }
}

fn is_number(word: [u8]) -> Bool { word.all(byte => byte.is_digit()) }

// A line that `parse_usual_line` has read. `text_bytes` leaves out its ending, and `bytes` doesn't.
pub data UsualLine { position: Position, text_bytes: LineBytes, bytes: LineBytes }
type LineBytes = Int where 1 <= it <= window_bytes
pub const window_bytes = 16

// Reads the line at `at` if it's a position on the platter that's written the usual way: with one
// space, no leading zeros and nothing else. The rest, and the last few, are left to `parse_line`.
pub inline fn parse_usual_line(text: [u8], at: Size, platter: Platter) -> UsualLine? {
  claim if result is some(line) {
    line.position.track < platter.tracks and line.position.sector < platter.sectors
  }

  claim if result is some(line) {
    at + window_bytes <= text.size
      and text[at..at + line.text_bytes] == written(line.position)
      and text[at + line.bytes - 1] == '\n'
      and (line.bytes == line.text_bytes + 1
        or (line.bytes == line.text_bytes + 2 and text[at + line.text_bytes] == '\r'))
  }

  if at > text.size - window_bytes { return none }
  window = text[at..at + window_bytes]
  others = u64(masks.bitmask_x16(k => window[k] -% '0' > 9))
  space = masks.first_set_bit(others)
  end = masks.first_set_bit(masks.clear_first_set_bit(others))
  if not (1 <= space <= 7 and space + 2 <= end <= space + 6) or window[space] != ' ' { return none }

  newline = if window[end] == '\n' { end } else { end + 1 }
  if newline != end and (window[end] != '\r' or window[newline] != '\n') { return none }
  if ((window[0] == '0') & (space > 1)) | ((window[space + 1] == '0') & (end > space + 2)) {
    return none
  }

  track = number_at(window, 0, space)
  sector = number_at(window, space + 1, end - space - 1)
  proof one_decimal(window[..space])
  proof one_decimal(window[space + 1..end])
  if track >= platter.tracks or sector >= platter.sectors { return none }
  UsualLine { position: Position { track, sector }, text_bytes: end, bytes: newline + 1 }
}

inline fn number_at(window: [u8], at: Size, digits: Int) -> u32 {
  require 1 <= digits <= 8, at + 8 <= window.size
  proved require every byte in window[at..at + digits] { '0' <= byte <= '9' }
  claim result == value_of_digits(window[at..at + digits], 10)

  spec word = window.load_le64(at)
  prove every n in 0..=digits {
    first_digits(word, n) == value_of_digits(window[at..at + n], 10)
  }

  word_value(window.load_le64(at), digits)
}

// The number that a word's first bytes spell.
spec fn first_digits(word: u64, count: Int) -> Int {
  require 0 <= count <= 8

  if count == 0 {
    0
  } else {
    first_digits(word, count - 1) * 10 + byte_of(word, count - 1) - '0'
  }
}

// The value of the digits in a word's first bytes. Each product joins neighboring groups of them.
inline fn word_value(word: u64, digits: Int) -> u32 {
  require 1 <= digits <= 8
  proved require every k in 0..digits { '0' <= byte_of(word, k) <= '9' }
  claim result == first_digits(word, digits)

  ones = (word <<% (64 - 8 * digits)) & 0x0f0f_0f0f_0f0f_0f0f
  pairs = ((ones *% (10 * 256 + 1)) >> 8) & 0x00ff_00ff_00ff_00ff
  fours = ((pairs *% (100 * 65_536 + 1)) >> 16) & 0x0000_ffff_0000_ffff
  eight = u32((fours *% ((10_000 << 32) + 1)) >> 32)
  prove every k in 0..8 {
    byte_of(ones, k) == if k < 8 - digits { 0 } else { byte_of(word, k + digits - 8) - '0' }
  }

  prove every k in 0..8 { byte_of(ones, k) <= 9 }
  prove every k in 0..4 {
    (pairs >> (16 * k)) & 0xffff == 10 * byte_of(ones, 2 * k) + byte_of(ones, 2 * k + 1)
  } by bits

  prove every k in 0..4 { (pairs >> (16 * k)) & 0xffff <= 99 }
  prove every k in 0..2 {
    (fours >> (32 * k)) & 0xffff_ffff
      == 100 * ((pairs >> (32 * k)) & 0xffff) + ((pairs >> (32 * k + 16)) & 0xffff)
  } by bits

  prove eight
    == 10_000_000 * byte_of(ones, 0)
      + 1_000_000 * byte_of(ones, 1)
      + 100_000 * byte_of(ones, 2)
      + 10_000 * byte_of(ones, 3)
      + 1000 * byte_of(ones, 4)
      + 100 * byte_of(ones, 5)
      + 10 * byte_of(ones, 6)
      + byte_of(ones, 7)

  eight
}

pub proof fn reads_as_written(position: Position, platter: Platter) {
  require position.track < platter.tracks, position.sector < platter.sectors
  claim position_in(written(position), platter) == position

  two_words(decimal(position.track), decimal(position.sector))
}

proof fn two_words(a: [u8], b: [u8]) {
  require a.size > 0, b.size > 0, every byte in a + b { '0' <= byte <= '9' }
  claim words_of(a + " " + b) == [a, b]
}
