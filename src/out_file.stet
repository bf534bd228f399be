// The guards on `--out`, which keep a table from being saved over anything that's still wanted.
import io
import ./packed
import ./refusal { Refusal }
import ./scan_file { standard_input }

const standard_output: Path = "/dev/stdout"

// Refuses the scan's own file, and the one that the summary is printed to.
pub fn check_not_in_use(path: Path, scan_path: Path?) {
  if io.is_same_file(scan_path else standard_input, path) {
    fail Refusal { message: "the table would overwrite the scan" }
  }

  if is_printed_into(path) {
    fail Refusal { message: "the summary would be printed into the table" }
  }
}

// A device such as /dev/null or a terminal doesn't keep what's printed.
fn is_printed_into(path: Path) -> Bool {
  io.is_same_file(path, standard_output) and io.stat(path)?.kind != :char_device
}

// Refuses an ordinary file, unless it's empty or begins as a table does.
pub fn check_replaceable(path: Path) {
  if io.stat(path)?.kind != :file { return }
  var start = [u8(0); packed.magic.size]
  size = io.open(path).read_at(0, edit start)
  if size > 0 and start[..size] != packed.magic.bytes {
    fail Refusal { message: "the table would overwrite a file that isn't a table" }
  }
}

// Whether the latest look at any path was at this one, and found no ordinary file, or one that's
// empty or begins as a table does.
pub spec fn was_seen_replaceable(path: Path) -> Bool {
  last io.stat(named) returned found
    and named == path
    and (found?.kind != :file
      or (last io.File.read_at(file, 0, start) returned size
        and file.name == path.display()
        and start.size == 4
        and (size == 0 or start[..size] == "PDM1".bytes)))
}
