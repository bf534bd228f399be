// Reads a piece of a scan, or of a list of positions to look up.
import ./platter { Platter, Position }
import ./runs { Run, is_listed }
import ./scan { Problem, is_usable, parse_line, parse_usual_line, position_in, written }

// How many lines were read, and what's wrong with the last of them if the reading stopped there.
pub data Progress { lines: Int, problem: Problem? = none }

// `usual_bytes` is the `text_bytes` of a usual line, or else 0. `next` is where the next one
// starts.
pub data Line { position: Position?, usual_bytes: Size, next: Size }

// Reads the line that starts at `at`.
pub inline fn line_at(text: [u8], at: Size, platter: Platter) -> Line fails Problem {
  require at < text.size
  spec line = text[at..].line_list()[0]
  claim succeeds == is_usable(line, platter)
  claim if succeeds {
    at < result.next <= text.size
      and text[at..].line_list() == [line] + text[result.next..].line_list()
      and result.position == position_in(line, platter)
  }

  claim if succeeds and result.usual_bytes > 0 and result.position is some(position) {
    result.usual_bytes <= scan.window_bytes <= text.size - at
      and text[at..at + result.usual_bytes] == written(position)
  }

  if parse_usual_line(text, at, platter) is some(usual) {
    proof scan.reads_as_written(usual.position, platter)
    return Line { position: usual.position, usual_bytes: usual.text_bytes, next: at + usual.bytes }
  }

  end = at + text[at..].find_or_end('\n')
  is_cr_lf = at < end < text.size and text[end - 1] == '\r'
  position = parse_line(text[at..end - Int(is_cr_lf)], platter)
  Line { position, usual_bytes: 0, next: min(end + 1, text.size) }
}

// Whether any line of the text names this position.
pub spec fn names(text: [u8], position: Position, platter: Platter) -> Bool {
  any line in text.line_list() { position_in(line, platter) == position }
}

pub spec fn is_all_usable(text: [u8], platter: Platter) -> Bool {
  every line in text.line_list() { is_usable(line, platter) }
}

// Whether the text doesn't stop partway through a line.
pub spec fn is_whole(text: [u8]) -> Bool { text.size == 0 or text.last() == '\n' }

// Reads a scan's lines until one can't be used. One with no ending can't, whatever it holds.
pub fn to_runs(text: [u8], platter: Platter) -> (List<Run>, Progress) {
  claim (result.1.problem is none) == (is_whole(text) and is_all_usable(text, platter))
  claim if result.1.problem is none {
    every position: Position {
      is_listed(result.0, position) == names(text, position, platter)
    }
  }

  end = text.find_last('\n').map(newline => newline + 1) else 0
  var found = List<Run>(), at: Size = 0, lines = 0
  while at < end {
    invariant at <= text.size and is_all_usable(text[at..], platter) == is_all_usable(text, platter)
    invariant every position: Position {
      names(text, position, platter)
        == (is_listed(found, position) or names(text[at..], position, platter))
    }

    lines += 1
    line = line_at(text, at, platter) catch problem { return (found, Progress { lines, problem }) }
    if line.position is some(position) { runs.add(edit found, position) }
    at = line.next
  }

  if end < text.size {
    return (found, Progress { lines: lines + 1, problem: :cut_short })
  }

  (found, Progress { lines })
}

// Cutting a text after a line's end changes none of its lines.
pub proof fn pieces_keep_their_lines(piece: [u8], rest: [u8]) {
  require piece.size == 0 or rest.size == 0 or piece.last() == '\n'
  claim (piece + rest).line_list() == piece.line_list() + rest.line_list()
  decreases piece.size

  if piece.size == 0 or rest.size == 0 { return }
  end = piece.find_or_end('\n')
  pieces_keep_their_lines(piece[end + 1..], rest)
}
