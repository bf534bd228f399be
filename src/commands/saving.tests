// Which files `pack` will save a table over, and what a failure leaves there.
import file_details
import server/scenarios {
  CommandResult, check_all_or_nothing, main_host, read_file, read_file_bytes, run_command,
  start_command, write_file,
}
import ../main { not_replaced, pack_command, refused, run_pack, scan_text, with_tool }

test "the scan is never overwritten" with scenarios {
  with_tool(() => {
    expect run_pack("scan --limit 99", out: "./scan")
      == refused("the table would overwrite the scan")
    expect read_file("scan") == scan_text
  })
}

test "an empty file or a damaged table is replaced, but not a scan" with scenarios {
  with_tool(() => {
    spots = "3 98\n3 99\n20 5\n"
    write_file("scan", spots)
    write_file("other", "3 98\r\n3 99\r\n")
    expect run_pack("- --limit 40", input: spots, out: "scan") == not_replaced()
    expect run_pack("other --limit 40", out: "scan") == not_replaced()
    expect read_file("scan") == spots

    write_file("empty", "")
    expect run_pack("scan --limit 40", out: "empty") == CommandResult {
      stdout: """
        bad sectors: 3
        recognized: 2 arcs, 0 patches, 0 streaks
        merges: 0
        packed: 2 arcs, 0 patches, 0 streaks
        table bytes: 27 of 40
        good sectors lost: 0

        """,
    }

    write_file("table", "PDM1 and then damage")
    expect run_pack("other --limit 40") == CommandResult {
      stdout: """
        bad sectors: 2
        recognized: 1 arc, 0 patches, 0 streaks
        merges: 0
        packed: 1 arc, 0 patches, 0 streaks
        table bytes: 20 of 40
        good sectors lost: 0

        """,
    }
  })
}

test "a file is replaced just if it's empty or begins as a table does" (rest: List<u8>)
    with scenarios {
  with_tool(() => {
    for start in ["", "P", "PDM", "PDM1", "PDM2", "pdm1", "\nPDM1"] {
      for contents in [concat([start]), concat([start, rest])] {
        write_file("table", contents)
        result = run_pack("scan --limit 27")
        if contents.is_empty() or contents.starts_with("PDM1") {
          expect result.exit_code == 0 and run_command("show table").exit_code == 0
        } else {
          expect result == not_replaced() and read_file_bytes("table") == contents
        }
      }
    }
  })
}

test "a file that isn't a table is refused before the scan is read" with scenarios {
  with_tool(() => {
    write_file("table", "notes")
    expect run_pack("missing --limit 27") == not_replaced()
    expect start_command(pack_command("- --limit 27")).wait_for_exit(1s) == 1
  })
}

// As in `scanner | tee scan | platter pack - --out scan`.
test "a file that's filled while the scan is read is kept" with scenarios {
  with_tool(() => {
    if each(false, true) { write_file("table", "") }
    packing = start_command(pack_command("- --limit 27"))
    packing.type_text(scan_text)
    expect packing.wait_for_exit(1s) is none

    write_file("table", scan_text)
    packing.close_input()
    expect packing.wait_for_exit(1s) == 1
    expect packing.stdout() == "" and packing.stderr() == not_replaced().stderr
    expect read_file("table") == scan_text
  })
}

test "a file that can be written but not read is kept" with scenarios {
  with_tool(() => {
    contents = each("notes", "PDM1")
    write_file("table", contents)
    main_host().edit_disk(disk => with Fs, Disk, FileInfo, FileControl = edit disk {
      file_details.chmod("table", 0o200)
    })

    expect run_pack("scan --limit 27")
      == CommandResult { exit_code: 2, stderr: "platter: \"table\": access is denied\n" }
    expect read_file("table") == contents
  })
}

test "whatever fails, the table is the old one or the new one" with scenarios {
  with_tool(() => {
    expect run_pack("- --limit 99", input: "1 1\n").exit_code == 0
    check_all_or_nothing(pack_command("scan --limit 99"), reads: ["show table"])
  })
}
