// Cuts the input into pieces of whole lines as it arrives, so that each core can take one.
import io
import system

pub type Pieces { input: io.Reader, unfinished: List<u8> = [], is_at_start: Bool = true }

pub fn Pieces.new(take input: io.Reader) -> Pieces { Pieces { input } }

const byte_order_mark = [u8(0xef), 0xbb, 0xbf]

// What's yet to be handed out, if the input holds these bytes.
spec fn Pieces.rest(self, contents: [u8]) -> [u8] {
  rest = @unfinished + contents[min(@input.position(), contents.size)..]
  if @is_at_start and rest.starts_with(byte_order_mark) {
    rest[byte_order_mark.size..]
  } else {
    rest
  }
}

pub fn Pieces.next(edit self) -> List<u8>? {
  claim never uses files except [files.read]
  claim @input.name == old @input.name and @input.end == old @input.end

  // No byte is dropped or repeated, and no line is cut in two.
  claim every contents: List<u8> {
    if succeeds and @input.end == system.no_limit and io.holds(@input.name, contents) {
      match result {
        some(piece) => (old self).rest(contents) == piece + @rest(contents)
          and (piece.last() == '\n' or @rest(contents).size == 0)
        none => (old self).rest(contents).size == 0
      }
    }
  }

  var piece = @unfinished.take()
  while @input.fill(1) > 0 {
    invariant @input.name == old @input.name
      and @input.end == old @input.end
      and @unfinished.size == 0
    invariant every contents: List<u8> {
      if @input.end == system.no_limit and io.holds(@input.name, contents) {
        old @unfinished + contents[min((old @input).position(), contents.size)..]
          == piece + contents[min(@input.position(), contents.size)..]
      }
    }

    chunk = @input.buffered()
    size = chunk.size
    newline = chunk.find_last('\n')
    end = newline.map(at => at + 1) else size
    piece.extend(chunk[..end])
    @unfinished.extend(chunk[end..])
    @input.skip(size)
    if newline is not none { break }
  }

  if piece.is_empty() { return none }
  if replace(edit @is_at_start, false) and piece.starts_with(byte_order_mark) {
    piece.remove_range(0, byte_order_mark.size)
  }

  piece
}
