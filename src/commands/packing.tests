// What `pack` prints and saves for a scan and a limit.
import server/scenarios { CommandResult, read_file_bytes, run_command }
import ../main { refused, run_pack, with_tool }

test "packs a scan, and shows the table" with scenarios {
  with_tool(() => {
    expect run_pack("scan --limit 27") == CommandResult {
      stdout: """
        bad sectors: 5
        recognized: 2 arcs, 0 patches, 0 streaks
        merges: 0
        packed: 2 arcs, 0 patches, 0 streaks
        table bytes: 27 of 27
        good sectors lost: 0

        """,
    }

    expect read_file_bytes("table")?.size == 27
    expect run_command("show table") == CommandResult {
      stdout: """
        platter tracks 50 sectors 100
        arc track 3 start 98 width 4
        arc track 7 start 50 width 1

        """,
    }
  })
}

test "a flawless platter has an empty table" with scenarios {
  with_tool(() => {
    expect run_pack("- --limit 13", input: each("", "\u{feff}")) == CommandResult {
      stdout: """
        bad sectors: 0
        recognized: 0 arcs, 0 patches, 0 streaks
        merges: 0
        packed: 0 arcs, 0 patches, 0 streaks
        table bytes: 13 of 13
        good sectors lost: 0

        """,
    }

    expect run_command("show table") == CommandResult { stdout: "platter tracks 50 sectors 100\n" }
  })
}

test "merges when the table is a byte too large, and explains it" with scenarios {
  with_tool(() => {
    expect run_pack("scan --limit 26 --explain") == CommandResult {
      stdout: """
        merged 2 into patch tracks 3-7 start 50 width 52: lost 255, saved 4 bytes
        bad sectors: 5
        recognized: 2 arcs, 0 patches, 0 streaks
        merges: 1
        packed: 0 arcs, 1 patch, 0 streaks
        table bytes: 23 of 26
        good sectors lost: 255

        """,
    }
  })
}

test "input that can't be used leaves no table" with scenarios {
  with_tool(() => {
    expect run_pack("- --limit 99", input: "1 1\n\n50 1\n")
      == refused("line 3: the platter has no such track")
    expect run_pack("- --limit 19", input: "1 1\n")
      == refused("this scan needs a limit of at least 20 bytes")
    expect run_pack("missing --limit 99")
      == CommandResult { exit_code: 2, stderr: "platter: \"missing\": no such file or folder\n" }
    expect run_command("pack scan --tracks 50 --sectors 65537 --limit 99 -o table").exit_code == 2
    expect run_pack("scan --limit 23 --partners {Int.max_value()}").exit_code == 2
    expect read_file_bytes("table") is none
    expect run_command("show scan") == refused("this isn't a defect table")
  })
}
