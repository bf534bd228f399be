// How `pack` reads a scan, and refuses one that was cut short or that changes.
import file_details
import io
import random
import sim
import system
import server/scenarios {
  CommandResult, main_host, read_file, read_file_bytes, run_command, write_file,
}
import ../helpers { at }
import ../main { cut_short, refused, run_pack, with_tool }
import ../platter { Platter }

test "a scan and a list of positions may be untidy" with scenarios {
  with_tool(() => {
    write_file("scan", "\u{feff}# track sector\r\n7\t50\n\n003 0 # a retest\n3 99\r\n  3 98\n3 0\n")
    expect run_pack("scan --limit 27") == CommandResult {
      stdout: """
        bad sectors: 4
        recognized: 2 arcs, 0 patches, 0 streaks
        merges: 0
        packed: 2 arcs, 0 patches, 0 streaks
        table bytes: 27 of 27
        good sectors lost: 0

        """,
    }

    write_file("positions", "# probes\n03 099\n3 1\n7 50\n50 0\n3 0\n")
    expect run_command("lookup table positions") == CommandResult {
      ..refused("line 5: the platter has no such track"),
      stdout: "3 99 covered\n3 1 usable\n7 50 covered\n",
    }
  })
}

// The proofs stop at each end of the fold in `read_scan`, so this follows a scan all the way
// through.
test "every line of a scan in many pieces is in the table" (seed: u32) with scenarios {
  var rng = random.new(seed), text = if rng.chance(0.5) { "\u{feff}" } else { "" }
  bad = List.filled_by(2500, _ => at(rng.below(60), rng.below(100)))
  for position in bad {
    text.add(match rng.below(8) {
      0 => " 0{position.track}\t{position.sector} # {"x".repeat(rng.below(30))}\n\n"
      1 => "{position.track} {position.sector}\r\n"
      else => "{position.track} {position.sector}\n"
    })

    if rng.chance(0.001) { text.add("#".repeat(20_000) + "\n") }
  }

  with_tool(() => {
    platter = Platter { tracks: 61, sectors: 100 }
    write_file("scan", text + "60 0\n")
    summary = run_pack("scan --limit 99999", platter: platter).stdout

    // With no good sector lost, the count leaves no room for any but these.
    expect summary.starts_with("bad sectors: {Set.of(bad).size + 1}\n")
    expect summary.ends_with("good sectors lost: 0\n")
    lines = bad.map(position => "{position.track} {position.sector}") + ["60 0"]
    expect run_command("lookup table", input: lines.join("\n")).stdout
      == lines.map(line => "{line} covered\n").join("")

    table = read_file_bytes("table")
    write_file("scan", text + "60 100\n" + text)
    expect run_pack("scan --limit 99999", platter: platter)
      == refused("line {text.count("\n") + 1}: the track has no such sector")
    expect read_file_bytes("table") == table
  })
}

test "a scan that was cut short leaves the old table" with scenarios {
  with_tool(() => {
    expect run_pack("- --limit 40", input: "3 98\n3 9") == cut_short(2)
    expect run_pack("- --limit 40", input: "3 100\n3 9")
      == refused("line 1: the track has no such sector")
    expect read_file_bytes("table") is none

    expect run_pack("- --limit 40", input: "3 98\r\n3 99\r\n").exit_code == 0
    for last in ["# second pa", "  ", "3", "3 100", "3 99\r", "\r", "\u{feff}"] {
      expect run_pack("- --limit 40", input: "7 1\n{last}") == cut_short(2)
    }

    // A lookup's last line needs no ending.
    expect run_command("lookup table", input: "3 99\n7 1")
      == CommandResult { stdout: "3 99 covered\n7 1 usable\n" }
  })
}

test "wherever a scan is cut, it's refused unless that's between lines" (seed: u32) with scenarios {
  var rng = random.new(seed), text = ""
  for _ in 0..rng.below(if rng.chance(0.3) { 3000 } else { 6 }) {
    position = "3 {rng.below(100)}"
    lines = [position, position, " {position}\t# é", "", "  ", "#".repeat(rng.below(90))]
    text.add(lines[rng.below(lines.size)] + if rng.chance(0.3) { "\r\n" } else { "\n" })
  }

  mark = if rng.chance(0.3) { "\u{feff}" } else { "" }
  whole = concat([mark, text])
  with_tool(() => {
    for _ in 0..4 {
      kept = whole[..rng.below(whole.size + 1)]
      write_file("scan", kept)
      write_file("table", "PDM1")
      result = if rng.chance(0.5) {
        run_pack("scan --limit 40")
      } else {
        run_pack("- --limit 40", input: kept)
      }

      if kept.is_empty() or kept == mark.bytes or kept.ends_with("\n") {
        expect result.exit_code == 0 and read_file_bytes("table") != "PDM1".bytes
      } else {
        expect result == cut_short(kept.count(byte => byte == '\n') + 1)
        expect read_file("table") == "PDM1"
      }
    }
  })
}

fn changed() -> CommandResult { refused("the scan changed while it was being packed") }

// Packs the file "scan", and calls `meddle` just before one of the program's file operations.
// Returns none if it ended before that.
fn pack_meanwhile(options: Str, operation: Int, meddle: concurrent fn()) -> CommandResult? {
  (result, meddled) =
    sim.pause_at_file_operation(operation, 1m, () => run_pack("scan {options}"), _ => meddle())

  meddled.map(_ => result)
}

test "a scan that's overwritten while it's read isn't packed as half of each" with scenarios {
  with_tool(() => {
    var refusals = 0
    for operation in 1..100 {
      write_file("scan", "3 10\n".repeat(5000))
      result = pack_meanwhile("--limit 99", operation, () => {
        write_file("scan", "7 50\n".repeat(5000))
      }) else break

      refusals += Int(result == changed())
      expect result == changed() or result.stdout.starts_with("bad sectors: 1\n")
    }

    expect refusals > 0
  })
}

table Meddling     | is_change: Bool {
  appended         | true
  overwritten      | true
  shortened        | true
  emptied          | true
  backdated        | true  // It keeps its bytes, and gets an earlier time.
  grown_on_the_sly | true  // It keeps its time.
  moved_and_grown  | true
  renamed          | false
  renamed_over     | false
  removed          | false
  made_read_only   | false
}

fn meddle(how: Meddling) {
  main_host().run_function(() => {
    file = io.open_to_write("scan")
    io.Stat { size, modified, .. } = file.stat()
    match how {
      :appended | :grown_on_the_sly => file.add("9 9\n")
      :overwritten => file.write_at(size - 5, "9 99\n")
      :shortened => file.resize(size - 5)
      :emptied => file.resize(0)
      :backdated => file_details.set_times("scan", system.FileTime.from_seconds(9), modified)
      :moved_and_grown | :renamed => io.rename("scan", "moved")
      :renamed_over => io.save("scan", "9 9\n")
      :removed => io.remove("scan")
      :made_read_only => file_details.chmod("scan", 0o400)
    }

    if how is :grown_on_the_sly { file_details.set_times("scan", modified, modified) }
    if how is :moved_and_grown { file.add("9 9\n") }
  })
}

// What a run printed, and the table that it left.
type Ending = (CommandResult, List<u8>?)

// The scan takes several reads.
fn reset_files() {
  scenarios.remove_file("scan")
  write_file("scan", "3 10\n".repeat(5000) + "7 50\n")
  write_file("table", "PDM1")
}

test "whenever a scan is meddled with, it's packed as it was at one time or refused"
    with scenarios {
  how = each(Meddling.all)
  options = "--limit 99{each("", " --refit --explain")}"
  with_tool(() => {
    var endings = List<Ending>()
    for operation in 1..100 {
      reset_files()
      result = pack_meanwhile(options, operation, () => meddle(how)) else break
      endings.push((result, read_file_bytes("table")))
    }

    reset_files()
    as_it_was = (run_pack("scan {options}"), read_file_bytes("table"))
    reset_files()
    meddle(how)
    as_it_is = (run_pack("scan {options}"), read_file_bytes("table"))

    // It comes before the scan is opened, while it's packed, or during the save.
    var expected: List<Ending> = [as_it_is, as_it_was]
    if how.is_change { expected.insert(1, (changed(), copy "PDM1".bytes)) }

    // A file that's open already can still move and grow before any of it is read.
    if how is :moved_and_grown {
      expected.insert(1, (run_pack("moved {options}"), read_file_bytes("table")))
    }

    endings.dedup()
    expected.dedup()
    expect endings == expected
  })
}
