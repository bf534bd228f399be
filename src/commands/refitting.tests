// `pack --refit`.
import server/scenarios { CommandResult, read_file, read_file_bytes, run_command, write_file }
import ../main { cut_short, not_replaced, refused, run_pack, with_tool }

test "refitting leaves the merges as they were, and narrows their patch" with scenarios {
  with_tool(() => {
    expect run_pack("- --limit 28 --explain --refit", input: "11 99\n11 0\n12 0\n12 1\n13 1\n")
      == CommandResult {
        stdout: """
          merged 3 into streak tracks 11-13 start 99.5 width 2 slope 0.75: lost 1, saved 5 bytes
          merged 1 into patch tracks 11-13 start 99 width 4: lost 6, saved 6 bytes
          bad sectors: 5
          recognized: 3 arcs, 0 patches, 0 streaks
          merges: 2
          good sectors regained: 3
          packed: 0 arcs, 1 patch, 0 streaks
          table bytes: 23 of 28
          good sectors lost: 4

          """,
      }

    expect run_command("lookup table", input: "11 99\n13 1\n13 99\n12 2\n")
      == CommandResult { stdout: "11 99 covered\n13 1 covered\n13 99 covered\n12 2 usable\n" }
  })
}

test "refitting cuts a patch in two, past the start of a track" with scenarios {
  with_tool(() => {
    expect run_pack("- --limit 28 --refit", input: "10 96\n10 97\n12 4\n12 96\n") == CommandResult {
      stdout: """
        bad sectors: 4
        recognized: 3 arcs, 0 patches, 0 streaks
        merges: 2
        good sectors regained: 16
        packed: 2 arcs, 0 patches, 0 streaks
        table bytes: 27 of 28
        good sectors lost: 7

        """,
    }

    expect run_command("show table") == CommandResult {
      stdout: """
        platter tracks 50 sectors 100
        arc track 10 start 96 width 2
        arc track 12 start 96 width 9

        """,
    }
  })
}

test "two scratches that cross are refitted with no loss" with scenarios {
  var scan = ""
  for track in 0..12 {
    scan.add("{track} {(95 + track) % 100}\n{track} {(104 - track) % 100}\n")
  }

  with_tool(() => {
    expect run_pack("- --limit 45 --refit", input: scan) == CommandResult {
      stdout: """
        bad sectors: 24
        recognized: 0 arcs, 1 patch, 4 streaks
        merges: 3
        good sectors regained: 10
        packed: 0 arcs, 0 patches, 2 streaks
        table bytes: 45 of 45
        good sectors lost: 0

        """,
    }
  })
}

test "a refit that gives nothing back says so" with scenarios {
  with_tool(() => {
    expect run_pack("- --limit 26 --refit", input: "10 4\n12 0\n12 4\n") == CommandResult {
      stdout: """
        bad sectors: 3
        recognized: 3 arcs, 0 patches, 0 streaks
        merges: 2
        good sectors regained: 0
        packed: 0 arcs, 1 patch, 0 streaks
        table bytes: 23 of 26
        good sectors lost: 12

        """,
    }

    expect run_pack("- --limit 13 --refit", input: "") == CommandResult {
      stdout: """
        bad sectors: 0
        recognized: 0 arcs, 0 patches, 0 streaks
        merges: 0
        good sectors regained: 0
        packed: 0 arcs, 0 patches, 0 streaks
        table bytes: 13 of 13
        good sectors lost: 0

        """,
    }
  })
}

test "refitting changes no refusal" with scenarios {
  with_tool(() => {
    expect run_pack("- --limit 22 --refit", input: "10 4\n12 0\n12 4\n")
      == refused("this scan needs a limit of at least 23 bytes")
    expect run_pack("- --limit 99 --refit", input: "10 4\n12") == cut_short(2)
    expect read_file_bytes("table") is none

    write_file("table", "notes")
    expect run_pack("- --limit 99 --refit", input: "10 4\n") == not_replaced()
      and read_file("table") == "notes"
  })
}
