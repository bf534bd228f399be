// The command line, and all of the program's input and output.
import cli
import io
import system
import ./lookup { Lookup }
import ./merger { PartnerCount }
import ./packed
import ./packer
import ./platter { Platter, Position, SectorCount, TrackCount }
import ./report
import ./scan

// Covers a platter's bad sectors with a table of arcs, patches and streaks.
type Command =
  // pack a scan, which has a line "TRACK SECTOR" for each bad sector
  | pack(scan: cli.FileOrDash, Pack)
  // say whether the table covers each "TRACK SECTOR" line
  | lookup(table: cli.File, positions: cli.FileOrDash?)
  | show(table: cli.File)  // list a table's shapes

data Pack {
  tracks: TrackCount,          // how many tracks the platter has
  sectors: SectorCount,        // how many sectors each track has
  limit: Size,                 // the most bytes that the table may take
  out: cli.File,               // where to save the table
  partners: PartnerCount = 6,  // how many of its nearest neighbors each shape is paired with
  explain: Bool,               // print each merge
}

Command is cli.Cli
Pack is cli.Cli { limit as "--limit BYTES", out as "-o --out TABLE" }

// Input that was read, but can't be used.
data Refusal { message: Text }

fn main() -> u8 {
  command = cli.read<Command>("platter") catch e { return cli.report(e) }
  run(command) catch e {
    return match e {
      Refusal(refusal) => io.report(1, "platter: {system.unquoted_line(refusal.message)}")
      io.Error(reason) => io.report(2, "platter: {reason}")
    }
  }

  0
}

fn run(command: Command) {
  match command {
    :pack(scan_file, options) => pack(scan_file.path(), options.out.path(), options)
    :lookup(table_file, positions) => look_up(table_file.path(), positions?.path())
    :show(table_file) => show(table_file.path())
  }
}

fn pack(scan_path: Path?, table_path: Path, options: Pack) {
  if scan_path is some(path) and io.is_same_file(path, table_path) {
    fail Refusal { message: "the table would overwrite the scan" }
  }

  platter = Platter { tracks: options.tracks, sectors: options.sectors }
  var positions = List<Position>()
  each_position(scan_path, platter, position => positions.push(position))
  bad = scan.in_order(positions)

  packing = packer.pack(bad, platter, options.limit, options.partners) catch e {
    fail Refusal { message: "this scan needs a limit of at least {e.needed} bytes" }
  }

  io.save(table_path, packing.bytes)
  io.with_stdout(add => {
    if options.explain {
      for merge in packing.merges { add("{report.explain(merge)}\n") }
    }

    add(report.summary(packing, bad.size, options.limit))
  })
}

fn look_up(table_path: Path, positions_path: Path?) {
  lookup = Lookup(read_table(table_path))
  io.with_stdout(add => each_position(positions_path, lookup.platter, position => {
    answer = if lookup.covers(position) { "covered" } else { "usable" }
    add("{position.track} {position.sector} {answer}\n")
  }))
}

fn show(table_path: Path) {
  table = read_table(table_path)
  io.with_stdout(add => {
    add("platter tracks {table.platter.tracks} sectors {table.platter.sectors}\n")
    for shape in table.shapes { add("{report.describe(shape)}\n") }
  })
}

fn read_table(path: Path) -> packed.Table {
  bytes = io.read(path)
  packed.decode(bytes) catch damage { fail Refusal { message: "{damage.message}" } }
}

// Reads standard input if there's no path.
fn each_position<E>(path: Path?, platter: Platter, visit: fn(Position) fails E) {
  var line_number = 0
  io.reader_or_stdin(path).each_line(line => {
    line_number += 1
    parsed = scan.parse_line(line, platter) catch problem {
      fail Refusal { message: "line {line_number}: {problem.message}" }
    }

    if parsed is some(position) { visit(position) }
  })
}
