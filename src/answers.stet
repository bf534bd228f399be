// The text that the lookup command prints.
import ./lookup { Lookup }
import ./reading { Progress }
import ./scan { window_bytes }

pub data Answers { text: List<u8>, progress: Progress }

const covered = " covered".bytes.load_le64(0)
const usable = " usable\n".bytes.load_le64(0)
const most_line_bytes = window_bytes + " covered\n".size

// Answers each of the lines, until one can't be used.
pub simd fn to_lines(lines: [u8], lookup: Lookup) -> Answers {
  var text = List.filled(lines.size * 7 / 4 + most_line_bytes, u8(0)), size: Size = 0
  progress = reading.each_position(lines, lookup.platter, (position, at, usual_bytes) => {
    if size + most_line_bytes > text.size { text.grow_by(text.size, 0) }
    edit line = text[size..size + most_line_bytes]
    var end = usual_bytes
    if end > 0 {
      line[..window_bytes].copy_from(lines[at..at + window_bytes])
    } else {
      tidy = "{position.track} {position.sector}"
      end = tidy.size
      line[..end].copy_from(tidy)
    }

    // The stores are the same for either answer, so that there's no branch to mispredict.
    is_covered = Int(lookup.covers(position))
    line.store_le64(end, [usable, covered][is_covered])
    line[end + 8] = '\n'
    size += end + 8 + is_covered
  })

  text.truncate(size)
  Answers { text, progress }
}
