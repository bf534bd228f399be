// The command line, and all of the program's input and output.
import cli
import cores
import io
import system
import ./answers
import ./lookup { Lookup }
import ./merger { PartnerCount }
import ./out_file
import ./packed
import ./packer { PageSize }
import ./pieces { Pieces }
import ./platter { Platter, SectorCount, TrackCount }
import ./reading { Progress }
import ./refusal { Refusal }
import ./report
import ./runs { Run }
import ./scan_file { ScanFile, standard_input }

// Covers a platter's bad sectors with a table of arcs, patches and streaks.
type Command =
  // pack a scan, which has a line "TRACK SECTOR" for each bad sector
  | pack(scan: cli.FileOrDash, Pack)
  // say whether the table covers each "TRACK SECTOR" line
  | lookup(table: cli.File, positions: cli.FileOrDash?)
  | show(table: cli.File)  // list a table's shapes

data Pack {
  tracks: TrackCount,          // how many tracks the platter has
  sectors: SectorCount,        // how many sectors each track has
  limit: Size,                 // the most bytes that the table may take
  out: cli.File,               // where to save the table
  page: PageSize?,             // pad the table to whole flash pages of this size, within the limit
  partners: PartnerCount = 6,  // how many of its nearest neighbors each shape is paired with
  refit: Bool,                 // refit the merged table to the bad sectors, to give good ones back
  explain: Bool,               // print each merge
}

Command is cli.Cli

Pack is cli.Cli {
  limit as "--limit BYTES", out as "-o --out TABLE", page as "--page BYTES"
}

// No other code writes a file.
claim never uses files except [files.read, pack]

fn main() -> u8 {
  command = cli.read<Command>("platter") catch e { return cli.report(e) }
  run(command) catch e {
    return match e {
      Refusal(refusal) => io.report(1, "platter: {system.unquoted_line(refusal.message)}")
      io.Error(reason) => io.report(2, "platter: {reason}")
    }
  }

  0
}

fn run(command: Command) {
  match command {
    :pack(scan, options) => pack(scan.path(), options.out.path(), options)
    :lookup(table_file, positions) => look_up(table_file.path(), positions?.path())
    :show(table_file) => show(table_file.path())
  }
}

// Huge pages would only waste memory on a scan with fewer runs than this.
const large_scan = 50_000

// Nothing is saved but what the packer made of the whole scan, for the options that were given.
fn pack(scan_path: Path?, table_path: Path, options: Pack) {
  claim never uses files except [files.read, io.save]
  claim if succeeds { io.save returned _ }
  claim before io.save(_, saved, _) {
    any packer.pack(flaws, surface, limit, partners, page) returned made {
      (if options.refit {
        any packer.refitted(
          merged, refitted_to, refitted_on, within_limit, paged_by,
        ) returned better {
          saved == better.bytes
            and merged == made
            and refitted_to == flaws
            and refitted_on == surface
            and within_limit == limit
            and paged_by == page
        }
      } else {
        saved == made.bytes
      })
        and limit == options.limit
        and partners == options.partners
        and page == (options.page else 1)
        and surface == (Platter { tracks: options.tracks, sectors: options.sectors })
        and any read_scan(source, read_on) returned found {
          read_on == surface
            and found == flaws
            and any ScanFile.open(from) returned opened {
              from == scan_path and identical(opened, source)
            }
        }
    }
  }

  // The drive has room for the file, padding and all, and the flash writer takes it.
  claim before io.save(_, saved, _) {
    saved.size <= options.limit and (if options.page is some(page) { saved.size % page == 0 })
  }

  // The scan is never overwritten, wherever it's read from.
  claim before io.save(path, _, _) {
    path == table_path and io.is_same_file(scan_path else standard_input, path) returned false
  }

  // Nor is any ordinary file, unless it's empty or begins as a table does once the packing is done.
  claim before io.save(path, _, _) {
    after packer.pack(_, _, _, _, _) returned _ { out_file.was_seen_replaceable(path) }
  }

  // That look comes after any refitting too.
  claim before packer.refitted(_, _, _, _, _) {
    after packer.pack(_, _, _, _, _) returned _ { io.stat never called }
  }

  // Last of all, the scan that was read is seen to be as it was when it was opened.
  claim before io.save(_, _, _) {
    every read_scan(source, _) returned _ {
      after out_file.check_replaceable(_) returned _ { source.was_seen_unchanged() }
    }
  }

  out_file.check_not_in_use(table_path, scan_path)
  out_file.check_replaceable(table_path)

  platter = Platter { tracks: options.tracks, sectors: options.sectors }
  scan = ScanFile.open(scan_path)
  bad = read_scan(scan, platter) catch io.Error(e) {
    // A file that gets shorter can't be read to its end.
    if e.reason is :busy { scan.check_unchanged() }
    fail e
  }

  if bad.size > large_scan { cores.use_huge_pages() }
  page = options.page else 1
  var packing = packer.pack(bad, platter, options.limit, options.partners, page) catch e {
    fail Refusal { message: "this scan needs a limit of at least {e.needed} bytes" }
  }

  if options.refit {
    packing = packer.refitted(packing, bad, platter, options.limit, page)
  }

  // The file may have been made or filled since, as by a `tee` that the scan came through.
  out_file.check_replaceable(table_path)
  scan.check_unchanged()
  io.save(table_path, packing.bytes)
  io.with_stdout(add => {
    if options.explain {
      for merge in packing.merges { add("{report.explain(merge)}\n") }
    }

    bad_count = bad.sum(run => run.width())
    add(report.summary(packing, bad_count, options.limit, is_paged: options.page is not none))
  })
}

fn read_scan(scan: ScanFile, platter: Platter) -> List<Run> {
  claim if succeeds { runs.is_in_order(result) }

  // A scan is never accepted if any of it stops partway through a line.
  claim if succeeds {
    every Pieces.next(_) returned next {
      if next is some(piece) { reading.is_whole(piece) }
    }
  }

  ((bad, _), _) = cores.fold_stream(
    Pieces(scan.reader()),
    Pieces.next,
    :in_order,
    (List<Run>(), 0),
    piece => reading.to_runs(piece, platter),
    (edit total, take part) => {
      total.0.extend(part.0)
      count_lines(edit total.1, part.1)
    },
  )

  runs.in_order(bad)
}

fn look_up(table_path: Path, positions_path: Path?) {
  lookup = Lookup(read_table(table_path))
  _ = cores.fold_stream(
    Pieces(io.reader_or_stdin(positions_path)),
    Pieces.next,
    :in_order,
    0,
    piece => answers.to_lines(piece, lookup),
    (edit lines, take part) => {
      io.with_stdout(add => add(part.text))
      count_lines(edit lines, part.progress)
    },
  )
}

fn show(table_path: Path) {
  table = read_table(table_path)
  io.with_stdout(add => {
    add("platter tracks {table.platter.tracks} sectors {table.platter.sectors}\n")
    for shape in table.shapes { add("{report.describe(shape)}\n") }
  })
}

fn read_table(path: Path) -> packed.Table {
  claim if succeeds { result.is_possible() }
  claim if succeeds {
    any io.read(from, _) returned contents { from == path and packed.is_file_of(contents, result) }
  }

  bytes = io.read(path)
  packed.decode(bytes) catch damage { fail Refusal { message: "{damage.message}" } }
}

fn count_lines(edit lines: Int, progress: Progress) {
  lines += progress.lines
  if progress.problem is some(problem) {
    fail Refusal { message: "line {lines}: {problem.message}" }
  }
}
