// These tests run the real main on a simulated machine.
import crc
import sim
import server/scenarios {
  CommandResult, check_all_or_nothing, main_host, read_file, read_file_bytes, run_command,
  start_command, write_file,
}

// A scratch that wraps on track 3, out of order and with a repeat, and a spot.
pub const scan_text = "# track sector\n3 0\n3 98\r\n\n3 99\n3 1\n3 0\n7 50\n"

// An arc that wraps, a streak and a spot, which take 43 bytes as they are.
pub const three_flaws = "3 98\n3 99\n3 0\n10 20\n11 22\n12 24\n13 26\n16 32\n"

pub fn with_tool(scene: fn()) {
  scenarios.run(main, autostart: false, files: [("scan", scan_text)], scene)
}

const usual = Platter { tracks: 50, sectors: 100 }

pub fn pack_command(arguments: Str, out: Str = "table", platter: Platter = usual) -> Text {
  "pack --tracks {platter.tracks} --sectors {platter.sectors} --out {out} {arguments}"
}

pub fn run_pack(
  arguments: Str,
  input: [u8] = [],
  out: Str = "table",
  platter: Platter = usual,
) -> CommandResult {
  run_command(pack_command(arguments, out, platter), input)
}

pub fn refused(message: Str) -> CommandResult {
  CommandResult { exit_code: 1, stderr: "platter: {message}\n" }
}

pub fn cut_short(line: Int) -> CommandResult {
  refused("line {line}: the scan was cut short, since its last line has no ending")
}

pub fn not_replaced() -> CommandResult {
  refused("the table would overwrite a file that isn't a table")
}

test "packs a scan, and shows the table" with scenarios {
  with_tool(() => {
    expect run_pack("scan --limit 27") == CommandResult {
      stdout: """
        bad sectors: 5
        recognized: 2 arcs, 0 patches, 0 streaks
        merges: 0
        packed: 2 arcs, 0 patches, 0 streaks
        table bytes: 27 of 27
        good sectors lost: 0

        """,
    }

    expect read_file_bytes("table")?.size == 27
    expect run_command("show table") == CommandResult {
      stdout: """
        platter tracks 50 sectors 100
        arc track 3 start 98 width 4
        arc track 7 start 50 width 1

        """,
    }
  })
}

test "merges when the table is a byte too large, and explains it" with scenarios {
  with_tool(() => {
    expect run_pack("scan --limit 26 --explain") == CommandResult {
      stdout: """
        merged 2 into patch tracks 3-7 start 50 width 52: lost 255, saved 4 bytes
        bad sectors: 5
        recognized: 2 arcs, 0 patches, 0 streaks
        merges: 1
        packed: 0 arcs, 1 patch, 0 streaks
        table bytes: 23 of 26
        good sectors lost: 255

        """,
    }
  })
}

test "looks up sectors in a table" with scenarios {
  with_tool(() => {
    expect run_pack("scan --limit 27").exit_code == 0
    expect run_command("lookup table", input: "3 97\n3 98\n3 1\n3 2\n")
      == CommandResult { stdout: "3 97 usable\n3 98 covered\n3 1 covered\n3 2 usable\n" }
    expect run_command("lookup table scan").stdout.count("covered") == 6
    expect run_command("lookup table", input: "3 100\n")
      == refused("line 1: the track has no such sector")
  })
}

test "a flawless platter has an empty table" with scenarios {
  with_tool(() => {
    expect run_pack("- --limit 13", input: each("", "\u{feff}")) == CommandResult {
      stdout: """
        bad sectors: 0
        recognized: 0 arcs, 0 patches, 0 streaks
        merges: 0
        packed: 0 arcs, 0 patches, 0 streaks
        table bytes: 13 of 13
        good sectors lost: 0

        """,
    }

    expect run_command("show table") == CommandResult { stdout: "platter tracks 50 sectors 100\n" }
  })
}

test "input that can't be used leaves no table" with scenarios {
  with_tool(() => {
    expect run_pack("- --limit 99", input: "1 1\n\n50 1\n")
      == refused("line 3: the platter has no such track")
    expect run_pack("- --limit 19", input: "1 1\n")
      == refused("this scan needs a limit of at least 20 bytes")
    expect run_pack("missing --limit 99")
      == CommandResult { exit_code: 2, stderr: "platter: \"missing\": no such file or folder\n" }
    expect run_command("pack scan --tracks 50 --sectors 65537 --limit 99 -o table").exit_code == 2
    expect run_pack("scan --limit 23 --partners {Int.max_value()}").exit_code == 2
    expect read_file_bytes("table") is none
    expect run_command("show scan") == refused("this isn't a defect table")
  })
}

test "a long input is answered in order, up to a line that can't be used" with scenarios {
  with_tool(() => {
    expect run_pack("scan --limit 27").exit_code == 0
    lines = "\u{feff}" + "3 97\n3 98\r\n".repeat(3000) + "#".repeat(70_000) + "\n07 50\n7 50\r"
    expect run_command("lookup table", input: lines) == CommandResult {
      ..refused("line 6003: expected a track and a sector, such as `1200 37`"),
      stdout: "3 97 usable\n3 98 covered\n".repeat(3000) + "7 50 covered\n",
    }
  })
}

test "the help says that a shape needs at least one partner" with scenarios {
  with_tool(() => {
    expect run_command("pack --help").stdout.contains("paired with (at least 1) (6 by default)\n")
  })
}

// The help has a bound for each `where` that an option's type is built from.
test "each bound in the help is the least that its option takes" with scenarios {
  with_tool(() => {
    var bounded = Set<Text>()
    for line in run_command("pack --help").stdout.lines() {
      option = line.words().first() else continue
      for remark in line.split('(') {
        // A bound is "(at least 1)" or "(1 to 9)".
        (lower, _) = remark.trim_prefix("at least ").cut_text(" to ")
        least = lower.cut(')').0.to_int() else continue
        expect run_pack("- --limit 13 {option} {least}").exit_code != 2
        expect run_pack("- --limit 13 {option} {least - 1}").exit_code == 2
        bounded.add(option)
      }
    }

    expect bounded.keys() == ["--tracks", "--sectors", "--limit", "--page", "--partners"]
  })
}

test "a page is a whole number from 1 to 65,536" with scenarios {
  with_tool(() => {
    for page in ["0", "-1", "65537", "2.5", "4k", "0x10", "99999999999999999999"] {
      result = run_pack("- --limit 128 --page {page}", input: "3 98\n")
      expect (result.exit_code, result.stdout) == (2, "") and result.stderr.contains("page")
    }

    expect read_file_bytes("table") is none
    expect run_pack("- --limit 65536 --page 65536", input: "3 98\n").exit_code == 0
    expect read_file_bytes("table")?.size == 65_536
  })
}

fn disordered() -> CommandResult {
  refused("the table is damaged: its records are out of order")
}

test "padding of zeros isn't read as records, even with a mended checksum" with scenarios {
  with_tool(() => {
    expect run_pack("- --limit 128 --page 32", input: three_flaws).exit_code == 0
    table = read_file_bytes("table") else panic("it was just saved")
    zeroed = concat([table[..39], List.filled(21, u8(0))])
    write_file("table", concat([zeroed, crc.crc32(0, zeroed).le_bytes()]))
    expect run_command("show table") == disordered()
    expect run_command("lookup table", input: "3 98\n0 0\n") == disordered()

    // It can still be replaced.
    expect run_pack("- --limit 47 --page 8", input: three_flaws).exit_code == 0
    expect run_command("show table").exit_code == 0
  })
}
