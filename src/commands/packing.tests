// What `pack` prints and saves for a scan and a limit.
import server/scenarios { CommandResult, read_file_bytes, run_command }
import ../main { refused, run_pack, with_tool }
import ../platter { Platter }

test "packs a scan, and shows the table" with scenarios {
  with_tool(() => {
    expect run_pack("scan --limit 27") == CommandResult {
      stdout: """
        bad sectors: 5
        recognized: 2 arcs, 0 patches, 0 streaks
        merges: 0
        packed: 2 arcs, 0 patches, 0 streaks
        table bytes: 27 of 27
        good sectors lost: 0

        """,
    }

    expect read_file_bytes("table")?.size == 27
    expect run_command("show table") == CommandResult {
      stdout: """
        platter tracks 50 sectors 100
        arc track 3 start 98 width 4
        arc track 7 start 50 width 1

        """,
    }
  })
}

test "a flawless platter has an empty table" with scenarios {
  with_tool(() => {
    expect run_pack("- --limit 13", input: each("", "\u{feff}")) == CommandResult {
      stdout: """
        bad sectors: 0
        recognized: 0 arcs, 0 patches, 0 streaks
        merges: 0
        packed: 0 arcs, 0 patches, 0 streaks
        table bytes: 13 of 13
        good sectors lost: 0

        """,
    }

    expect run_command("show table") == CommandResult { stdout: "platter tracks 50 sectors 100\n" }
  })
}

test "merges when the table is a byte too large, and explains it" with scenarios {
  with_tool(() => {
    expect run_pack("scan --limit 26 --explain") == CommandResult {
      stdout: """
        merged 2 into patch tracks 3-7 start 50 width 52: lost 255, saved 4 bytes
        bad sectors: 5
        recognized: 2 arcs, 0 patches, 0 streaks
        merges: 1
        packed: 0 arcs, 1 patch, 0 streaks
        table bytes: 23 of 26
        good sectors lost: 255

        """,
    }
  })
}

test "a merge replaces all that's inside it, but fewer partners can lose less" with scenarios {
  with_tool(() => {
    spots = "0 9\n3 9\n7 9\n"
    expect run_pack("- --limit 33 --explain", input: spots) == CommandResult {
      stdout: """
        merged 3 into patch tracks 0-7 start 9 width 1: lost 5, saved 11 bytes
        bad sectors: 3
        recognized: 3 arcs, 0 patches, 0 streaks
        merges: 1
        packed: 0 arcs, 1 patch, 0 streaks
        table bytes: 23 of 33
        good sectors lost: 5

        """,
    }

    expect run_pack("- --limit 33 --explain --partners 1", input: spots) == CommandResult {
      stdout: """
        merged 2 into patch tracks 0-3 start 9 width 1: lost 2, saved 4 bytes
        bad sectors: 3
        recognized: 3 arcs, 0 patches, 0 streaks
        merges: 1
        packed: 1 arc, 1 patch, 0 streaks
        table bytes: 30 of 33
        good sectors lost: 2

        """,
    }
  })
}

test "a merged streak can lean back past the start of a track" with scenarios {
  with_tool(() => {
    scratch = "5 1\n6 99\n7 97\n10 91\n"
    expect run_pack("- --limit 29 --explain", input: scratch) == CommandResult {
      stdout: """
        merged 2 into streak tracks 5-10 start 1.5 width 1 slope -2: lost 2, saved 7 bytes
        bad sectors: 4
        recognized: 1 arc, 0 patches, 1 streak
        merges: 1
        packed: 0 arcs, 0 patches, 1 streak
        table bytes: 29 of 29
        good sectors lost: 2

        """,
    }
  })
}

test "a patch can wrap, and cross every track of the largest platter" with scenarios {
  with_tool(() => {
    largest = Platter { tracks: 4_194_304, sectors: 65_536 }
    corners = "4194303 65535\n4194303 0\n0 0\n"
    expect run_pack("- --limit 23 --explain", input: corners, platter: largest) == CommandResult {
      stdout: """
        merged 2 into patch tracks 0-4194303 start 65535 width 2: lost 8388605, saved 4 bytes
        bad sectors: 3
        recognized: 2 arcs, 0 patches, 0 streaks
        merges: 1
        packed: 0 arcs, 1 patch, 0 streaks
        table bytes: 23 of 23
        good sectors lost: 8388605

        """,
    }
  })
}

test "input that can't be used leaves no table" with scenarios {
  with_tool(() => {
    expect run_pack("- --limit 99", input: "1 1\n\n50 1\n")
      == refused("line 3: the platter has no such track")
    expect run_pack("- --limit 19", input: "1 1\n")
      == refused("this scan needs a limit of at least 20 bytes")
    expect run_pack("missing --limit 40")
      == CommandResult { exit_code: 2, stderr: "platter: \"missing\": no such file or folder\n" }
    expect run_command("pack scan --tracks 50 --sectors 65537 --limit 99 -o table").exit_code == 2
    expect run_pack("scan --limit 23 --partners {Int.max_value()}").exit_code == 2
    expect read_file_bytes("table") is none
    expect run_command("show scan") == refused("this isn't a defect table")
  })
}
