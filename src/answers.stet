// The text that the lookup command prints.
import ./lookup { Lookup }
import ./platter { Position }
import ./reading { Progress }
import ./scan { window_bytes }

pub data Answers { text: List<u8>, progress: Progress }

const covered = " covered".bytes.load_le64(0)
const usable = " usable\n".bytes.load_le64(0)
const most_line_bytes = window_bytes + " covered\n".size

// Answers each of the lines, until one can't be used.
pub simd fn to_lines(lines: [u8], lookup: Lookup) -> Answers {
  var text = List.filled(lines.size * 7 / 4 + most_line_bytes, u8(0)), size: Size = 0
  var at: Size = 0, progress = Progress { lines: 0 }
  while at < lines.size {
    progress.lines += 1
    line = reading.line_at(lines, at, lookup.platter) catch problem {
      progress.problem = problem
      break
    }

    if line.position is some(position) {
      if size + most_line_bytes > text.size { text.grow_by(text.size, 0) }
      edit answer = text[size..size + most_line_bytes]
      size += put_answer(
        edit answer,
        position,
        lines[at..],
        line.usual_bytes,
        lookup.covers(position),
      )
    }

    at = line.next
  }

  text.truncate(size)
  Answers { text, progress }
}

// Returns how many bytes it takes. A usual line is copied from `question`.
inline fn put_answer(
  edit answer: [u8],
  position: Position,
  question: [u8],
  usual_bytes: Size,
  is_covered: Bool,
) -> Size {
  var end = usual_bytes
  if end > 0 {
    answer[..window_bytes].copy_from(question[..window_bytes])
  } else {
    tidy = "{position.track} {position.sector}"
    end = tidy.size
    answer[..end].copy_from(tidy)
  }

  // The stores are the same for either answer, so that there's no branch to mispredict.
  answer.store_le64(end, [usable, covered][Int(is_covered)])
  answer[end + 8] = '\n'
  end + 8 + Int(is_covered)
}
