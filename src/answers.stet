// The text that the lookup command prints.
import ./lookup { Lookup }
import ./platter { Position }
import ./reading { Progress }
import ./scan { is_usable, position_in, window_bytes, written }
import ./shape { is_covered }

pub data Answers { text: List<u8>, progress: Progress }

const covered = " covered".bytes.load_le64(0)
const usable = " usable\n".bytes.load_le64(0)
const most_line_bytes = window_bytes + " covered\n".size

// The answers to some lines, as far as the first that can't be used.
spec fn answers_to(lines: [List<u8>], lookup: Lookup) -> [u8] {
  line = lines.first() else return []
  if is_usable(line, lookup.platter) {
    answer_to(line, lookup) + answers_to(lines[1..], lookup)
  } else {
    []
  }
}

spec fn answer_to(line: [u8], lookup: Lookup) -> [u8] {
  position = position_in(line, lookup.platter) else return []
  written(position)
    + verdict(any shape in lookup.shapes { is_covered(shape, position, lookup.platter) })
}

spec fn verdict(is_in_table: Bool) -> [u8] {
  if is_in_table { " covered\n" } else { " usable\n" }
}

// Answers each of the lines, until one can't be used.
pub simd fn to_lines(lines: [u8], lookup: Lookup) -> Answers {
  claim result.text == answers_to(lines.line_list(), lookup)
  claim (result.progress.problem is none) == reading.is_all_usable(lines, lookup.platter)

  var text = List.filled(lines.size * 7 / 4 + most_line_bytes, u8(0)), size: Size = 0
  var at: Size = 0, progress = Progress { lines: 0 }
  while at < lines.size {
    invariant reading.is_all_usable(lines[at..], lookup.platter)
      == reading.is_all_usable(lines, lookup.platter)
    invariant answers_to(lines.line_list(), lookup)
      == text[..size] + answers_to(lines[at..].line_list(), lookup)

    progress.lines += 1
    line = reading.line_at(lines, at, lookup.platter) catch problem {
      progress.problem = problem
      break
    }

    if line.position is some(position) {
      if size + most_line_bytes > text.size { text.grow_by(text.size, 0) }
      edit answer = text[size..size + most_line_bytes]
      size += put_answer(
        edit answer,
        position,
        lines[at..],
        line.usual_bytes,
        lookup.covers(position),
      )
    }

    at = line.next
  }

  text.truncate(size)
  Answers { text, progress }
}

// Returns how many bytes it takes. A usual line is copied from `question`.
inline fn put_answer(
  edit answer: [u8],
  position: Position,
  question: [u8],
  usual_bytes: Size,
  is_in_table: Bool,
) -> Size {
  proved require usual_bytes == 0
    or (usual_bytes <= window_bytes <= question.size
      and question[..usual_bytes] == written(position))
  claim result <= answer.size and answer[..result] == written(position) + verdict(is_in_table)

  var end = usual_bytes
  if end > 0 {
    answer[..window_bytes].copy_from(question[..window_bytes])
  } else {
    tidy = "{position.track} {position.sector}"
    end = tidy.size
    answer[..end].copy_from(tidy)
  }

  // The stores are the same for either answer, so that there's no branch to mispredict.
  answer.store_le64(end, [usable, covered][Int(is_in_table)])
  answer[end + 8] = '\n'
  end + 8 + Int(is_in_table)
}
