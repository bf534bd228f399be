// `pack --page`.
import server/scenarios { CommandResult, read_file, read_file_bytes, run_command, write_file }
import ../main { refused, run_pack, three_flaws, with_tool }

test "pads a table to whole pages, and looks up sectors in it" with scenarios {
  with_tool(() => {
    expect run_pack("- --limit 128 --page 32", input: three_flaws) == CommandResult {
      stdout: """
        bad sectors: 8
        recognized: 2 arcs, 0 patches, 1 streak
        merges: 0
        packed: 2 arcs, 0 patches, 1 streak
        table bytes: 64 of 128
        padding bytes: 21
        good sectors lost: 0

        """,
    }

    expect read_file_bytes("table")?.size == 64
    expect run_command("lookup table", input: "3 0\n3 1\n14 28\n16 32\n49 99\n") == CommandResult {
      stdout: "3 0 covered\n3 1 usable\n14 28 usable\n16 32 covered\n49 99 usable\n",
    }
  })
}

test "a table that's already whole pages gets no padding, and says so" with scenarios {
  with_tool(() => {
    expect run_pack("- --limit 100 --page {each(1, 10, 20)}", input: "3 98\n3 99\n3 0\n")
      == CommandResult {
        stdout: """
          bad sectors: 3
          recognized: 1 arc, 0 patches, 0 streaks
          merges: 0
          packed: 1 arc, 0 patches, 0 streaks
          table bytes: 20 of 100
          padding bytes: 0
          good sectors lost: 0

          """,
      }
  })
}

test "a flawless platter's table is padded" with scenarios {
  with_tool(() => {
    expect run_pack("- --limit 528 --page 264", input: "") == CommandResult {
      stdout: """
        bad sectors: 0
        recognized: 0 arcs, 0 patches, 0 streaks
        merges: 0
        packed: 0 arcs, 0 patches, 0 streaks
        table bytes: 264 of 528
        padding bytes: 251
        good sectors lost: 0

        """,
    }

    expect run_command("show table") == CommandResult { stdout: "platter tracks 50 sectors 100\n" }
  })
}

test "padding doesn't count in what a merge saved" with scenarios {
  with_tool(() => {
    expect run_pack("- --limit 40 --page 8 --explain", input: three_flaws) == CommandResult {
      stdout: """
        merged 2 into streak tracks 10-16 start 20.5 width 1 slope 2: lost 2, saved 7 bytes
        bad sectors: 8
        recognized: 2 arcs, 0 patches, 1 streak
        merges: 1
        packed: 1 arc, 0 patches, 1 streak
        table bytes: 40 of 40
        padding bytes: 4
        good sectors lost: 2

        """,
    }
  })
}

test "merges go on until the table fits with its padding" with scenarios {
  with_tool(() => {
    expect run_pack("- --limit 47 --page 8", input: three_flaws) == CommandResult {
      stdout: """
        bad sectors: 8
        recognized: 2 arcs, 0 patches, 1 streak
        merges: 1
        packed: 1 arc, 0 patches, 1 streak
        table bytes: 40 of 47
        padding bytes: 4
        good sectors lost: 2

        """,
    }
  })
}

test "a limit with too few whole pages is refused, and the old table is kept" with scenarios {
  with_tool(() => {
    write_file("table", "PDM1")
    expect run_pack("- --limit 263 --page 264", input: "")
      == refused("this scan needs a limit of at least 264 bytes")
    expect run_pack("- --limit 29 --page 10{each("", " --refit")}", input: three_flaws)
      == refused("this scan needs a limit of at least 30 bytes")
    expect run_pack("- --limit 29 --page 10", input: "3 98\n10 20\n")
      == refused("this scan needs a limit of at least 30 bytes")
    expect read_file("table") == "PDM1"
  })
}

test "a refitted table is padded, and shown without its padding" with scenarios {
  with_tool(() => {
    expect run_pack("- --limit 28 --page 4 --refit", input: "10 96\n10 97\n12 4\n12 96\n")
      == CommandResult {
        stdout: """
          bad sectors: 4
          recognized: 3 arcs, 0 patches, 0 streaks
          merges: 2
          good sectors regained: 16
          packed: 2 arcs, 0 patches, 0 streaks
          table bytes: 28 of 28
          padding bytes: 1
          good sectors lost: 7

          """,
      }

    expect run_command("show table") == CommandResult {
      stdout: """
        platter tracks 50 sectors 100
        arc track 10 start 96 width 2
        arc track 12 start 96 width 9

        """,
    }
  })
}

test "a refit makes no cut whose padding would pass the limit" with scenarios {
  with_tool(() => {
    expect run_pack("- --limit 28 --page 8 --refit", input: "10 96\n10 97\n12 4\n12 96\n")
      == CommandResult {
        stdout: """
          bad sectors: 4
          recognized: 3 arcs, 0 patches, 0 streaks
          merges: 2
          good sectors regained: 0
          packed: 0 arcs, 1 patch, 0 streaks
          table bytes: 24 of 28
          padding bytes: 1
          good sectors lost: 23

          """,
      }
  })
}
