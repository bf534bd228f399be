// Reads a piece of a scan, or of a list of positions to look up.
import ./platter { Platter, Position }
import ./scan { Problem, parse_line, parse_usual_line }

// How many lines were read, and what's wrong with the last of them if the reading stopped there.
pub data Progress { lines: Int, problem: Problem? = none }

// Reads whole lines until one can't be used. `visit` is also told where its line starts,
// and the `text_bytes` of a usual line or else 0.
pub inline fn each_position(
  text: [u8],
  platter: Platter,
  visit: fn(Position, Size, Size),
) -> Progress {
  var at: Size = 0, lines = 0
  while at < text.size {
    lines += 1
    if parse_usual_line(text, at, platter) is some(line) {
      visit(line.position, at, line.text_bytes)
      at += line.bytes
      continue
    }

    end = at + text[at..].find_or_end('\n')
    is_cr_lf = at < end < text.size and text[end - 1] == '\r'
    parsed = parse_line(text[at..end - Int(is_cr_lf)], platter) catch problem {
      return Progress { lines, problem }
    }

    if parsed is some(position) { visit(position, at, 0) }
    at = min(end + 1, text.size)
  }

  Progress { lines }
}
