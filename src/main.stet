// The command line, and its three commands. No other module prints or saves anything.
import cli
import cores
import io
import system
import ./answers
import ./lookup { Lookup }
import ./merger { PartnerCount }
import ./out_file
import ./packed
import ./packer { Packing, PageSize, Request }
import ./pieces { Pieces }
import ./platter { Platter, SectorCount, TrackCount }
import ./reading { Progress }
import ./refusal { Refusal }
import ./report
import ./runs { Run }
import ./scan_file { ScanFile, standard_input }

// Covers a platter's bad sectors with a table of arcs, patches and streaks.
type Command =
  // pack a scan, which has a line "TRACK SECTOR" for each bad sector
  | pack(scan: cli.FileOrDash, Pack)
  // say whether the table covers each "TRACK SECTOR" line
  | lookup(table: cli.File, positions: cli.FileOrDash?)
  | show(table: cli.File)  // list a table's shapes

data Pack {
  tracks: TrackCount,          // how many tracks the platter has
  sectors: SectorCount,        // how many sectors each track has
  limit: Size,                 // the most bytes that the table may take
  out: cli.File,               // where to save the table
  page: PageSize?,             // pad the table to whole flash pages of this size, within the limit
  partners: PartnerCount = 6,  // how many of its nearest neighbors each shape is paired with
  refit: Bool,                 // refit the merged table to the bad sectors, to give good ones back
  explain: Bool,               // print each merge
}

Command is cli.Cli

Pack is cli.Cli {
  limit as "--limit BYTES", out as "-o --out TABLE", page as "--page BYTES"
}

// No other code writes a file.
claim never uses files except [files.read, pack]

fn main() -> u8 {
  command = cli.read<Command>("platter") catch e { return cli.report(e) }
  run(command) catch e {
    return match e {
      Refusal(refusal) => io.report(1, "platter: {system.unquoted_line(refusal.message)}")
      io.Error(reason) => io.report(2, "platter: {reason}")
    }
  }

  0
}

fn run(command: Command) {
  match command {
    :pack(scan, options) => pack(scan.path(), options.out.path(), options)
    :lookup(table_file, positions) => look_up(table_file.path(), positions?.path())
    :show(table_file) => show(table_file.path())
  }
}

fn pack(scan_path: Path?, table_path: Path, options: Pack) {
  claim never uses files except [files.read, io.save]
  claim if succeeds { io.save returned _ }
  claim before io.save(_, saved, _) { is_table_of(saved, scan_path, options) }
  claim before io.save(_, saved, _) { suits_drive(saved, options) }
  claim before io.save(path, _, _) { path == table_path and is_safe_to_replace(path, scan_path) }
  claim before io.save(_, _, _) { was_scan_unchanged_at_last() }

  // The last look at `--out` comes after any refitting too.
  claim before packer.refitted(_, _) {
    after packer.pack(_) returned _ { io.stat never called }
  }

  out_file.check_not_in_use(table_path, scan_path)
  out_file.check_replaceable(table_path)

  scan = ScanFile.open(scan_path)
  request = read_request(scan, options)
  packing = make_table(request, options.refit)

  // The file may have been made or filled since, as by a `tee` that the scan came through.
  out_file.check_replaceable(table_path)
  scan.check_unchanged()
  io.save(table_path, packing.bytes)
  print_report(packing, request, options)
}

// Whether the bytes are what the packer made of the whole scan, for the options that were given.
spec fn is_table_of(saved: [u8], scan_path: Path?, options: Pack) -> Bool {
  any packer.pack(request) returned made {
    request.platter == (Platter { tracks: options.tracks, sectors: options.sectors })
      and request.limit == options.limit
      and request.partners == options.partners
      and request.page == (options.page else 1)
      and has_whole_scan(request, scan_path)
      and if options.refit { is_refit_of(saved, made, request) } else { saved == made.bytes }
  }
}

spec fn has_whole_scan(request: Request, scan_path: Path?) -> Bool {
  any read_scan(scan, platter) returned bad {
    bad == request.bad
      and platter == request.platter
      and any ScanFile.open(path) returned opened { path == scan_path and identical(opened, scan) }
  }
}

spec fn is_refit_of(saved: [u8], made: Packing, request: Request) -> Bool {
  any packer.refitted(merged, asked) returned better {
    merged == made and asked == request and saved == better.bytes
  }
}

// Whether the drive has room for the file, padding and all, and the flash writer takes it.
spec fn suits_drive(saved: [u8], options: Pack) -> Bool {
  saved.size <= options.limit and (if options.page is some(page) { saved.size % page == 0 })
}

// The scan is never overwritten, wherever it's read from. Nor is any ordinary file, unless it's
// empty or begins as a table does once the packing is done.
spec fn is_safe_to_replace(path: Path, scan_path: Path?) -> Bool {
  io.is_same_file(scan_path else standard_input, path) returned false
    and after packer.pack(_) returned _ { out_file.was_seen_replaceable(path) }
}

// Whether, after every look at `--out`, the scan that was read was seen to be as it was at first.
spec fn was_scan_unchanged_at_last() -> Bool {
  every read_scan(scan, _) returned _ {
    after out_file.check_replaceable(_) returned _ { scan.was_seen_unchanged() }
  }
}

fn read_request(scan: ScanFile, options: Pack) -> Request {
  claim if succeeds { runs.is_in_order(result.bad) }

  platter = Platter { tracks: options.tracks, sectors: options.sectors }
  bad = read_scan(scan, platter) catch io.Error(e) {
    // A file that gets shorter can't be read to its end.
    if e.reason is :busy { scan.check_unchanged() }
    fail e
  }

  Request {
    bad,
    platter,
    limit: options.limit,
    partners: options.partners,
    page: options.page else 1,
  }
}

// Huge pages would only waste memory on a scan with fewer runs than this.
const large_scan = 50_000

fn make_table(request: Request, should_refit: Bool) -> Packing {
  proved require runs.is_in_order(request.bad)

  if request.bad.size > large_scan { cores.use_huge_pages() }
  merged = packer.pack(request) catch e {
    fail Refusal { message: "this scan needs a limit of at least {e.needed} bytes" }
  }

  if should_refit { packer.refitted(merged, request) } else { merged }
}

fn print_report(packing: Packing, request: Request, options: Pack) {
  io.with_stdout(add => {
    if options.explain {
      for merge in packing.merges { add("{report.explain(merge)}\n") }
    }

    bad_count = request.bad.sum(run => run.width())
    add(report.summary(packing, bad_count, options.limit, is_paged: options.page is not none))
  })
}

fn read_scan(scan: ScanFile, platter: Platter) -> List<Run> {
  claim if succeeds { runs.is_in_order(result) }

  // A scan is never accepted if any of it stops partway through a line.
  claim if succeeds {
    every Pieces.next(_) returned next {
      if next is some(piece) { reading.is_whole(piece) }
    }
  }

  ((bad, _), _) = cores.fold_stream(
    Pieces(scan.reader()),
    Pieces.next,
    :in_order,
    (List<Run>(), 0),
    piece => reading.to_runs(piece, platter),
    (edit total, take part) => {
      total.0.extend(part.0)
      count_lines(edit total.1, part.1)
    },
  )

  runs.in_order(bad)
}

fn look_up(table_path: Path, positions_path: Path?) {
  lookup = Lookup(read_table(table_path))
  _ = cores.fold_stream(
    Pieces(io.reader_or_stdin(positions_path)),
    Pieces.next,
    :in_order,
    0,
    piece => answers.to_lines(piece, lookup),
    (edit lines, take part) => {
      io.with_stdout(add => add(part.text))
      count_lines(edit lines, part.progress)
    },
  )
}

fn show(table_path: Path) {
  table = read_table(table_path)
  io.with_stdout(add => {
    add("platter tracks {table.platter.tracks} sectors {table.platter.sectors}\n")
    for shape in table.shapes { add("{report.describe(shape)}\n") }
  })
}

fn read_table(path: Path) -> packed.Table {
  claim if succeeds { result.is_possible() }
  claim if succeeds {
    any io.read(from, _) returned contents { from == path and packed.is_file_of(contents, result) }
  }

  bytes = io.read(path)
  packed.decode(bytes) catch damage { fail Refusal { message: "{damage.message}" } }
}

fn count_lines(edit lines: Int, progress: Progress) {
  lines += progress.lines
  if progress.problem is some(problem) {
    fail Refusal { message: "line {lines}: {problem.message}" }
  }
}
