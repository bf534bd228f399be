// The file or stream that a scan is read from, and a watch on whether it changes meanwhile.
import file_details
import io
import system
import ./refusal { Refusal }

// The file stays open, so that it doesn't matter what becomes of its name. A named scan always has
// a `file`. Standard input only has one if it's redirected from the start of a read-only file.
pub type ScanFile { file: io.File?, at_start: Version? }

// What can be seen of a change to an ordinary file.
data Version { size: Int, modified: system.FileTime }

pub const standard_input: Path = "/dev/stdin"

// Opens standard input if there's no path.
pub fn ScanFile.open(path: Path?) -> ScanFile {
  claim if succeeds {
    last version_of(file) returned first
      and identical(file, result.file)
      and first == result.at_start
  }

  claim if succeeds and path is some(named) { result.file?.name == named.display() }

  file: io.File? = if path is some(named) { io.open(named) } else { io.open_stdin() }
  at_start = version_of(file)
  ScanFile { file, at_start }
}

pub fn ScanFile.reader(self) -> io.Reader {
  if @file is some(file) { file.reader() } else { io.stdin() }
}

pub fn ScanFile.check_unchanged(self) {
  if version_of(@file) != @at_start {
    fail Refusal { message: "the scan changed while it was being packed" }
  }
}

// Whether the latest look at any scan was at this one, and found it as it was when it was opened.
pub spec fn ScanFile.was_seen_unchanged(self) -> Bool {
  last version_of(file) returned now and identical(file, @file) and now == @at_start
}

// Returns none for a pipe or a device.
//
// Standard input may be an ordinary file even if there's no `file` to ask, as after `<> scan`, or
// if the shell has read a header from it. That has to be watched too, so it's looked at through
// /dev/stdin, which leads to the open file and not to its name.
fn version_of(file: io.File?) -> Version? {
  found = match file {
    some(open) => file_details.metadata_of(open)
    none => try file_details.metadata(standard_input, follow: true)
  }

  if found.kind is :file { Version { size: found.size, modified: found.modified } } else { none }
}
