// How `lookup` and `show` read a table, and refuse a damaged one.
import crc
import server/scenarios { CommandResult, read_file_bytes, run_command, write_file }
import ../main { refused, run_pack, three_flaws, with_tool }

test "looks up sectors in a table" with scenarios {
  with_tool(() => {
    expect run_pack("scan --limit 27").exit_code == 0
    expect run_command("lookup table", input: "3 97\n3 98\n3 1\n3 2\n")
      == CommandResult { stdout: "3 97 usable\n3 98 covered\n3 1 covered\n3 2 usable\n" }
    expect run_command("lookup table scan").stdout.count("covered") == 6
    expect run_command("lookup table", input: "3 100\n")
      == refused("line 1: the track has no such sector")
  })
}

test "a long input is answered in order, up to a line that can't be used" with scenarios {
  with_tool(() => {
    expect run_pack("scan --limit 27").exit_code == 0
    lines = "\u{feff}" + "3 97\n3 98\r\n".repeat(3000) + "#".repeat(70_000) + "\n07 50\n7 50\r"
    expect run_command("lookup table", input: lines) == CommandResult {
      ..refused("line 6003: expected a track and a sector, such as `1200 37`"),
      stdout: "3 97 usable\n3 98 covered\n".repeat(3000) + "7 50 covered\n",
    }
  })
}

fn disordered() -> CommandResult {
  refused("the table is damaged: its records are out of order")
}

test "padding of zeros isn't read as records, even with a mended checksum" with scenarios {
  with_tool(() => {
    expect run_pack("- --limit 128 --page 32", input: three_flaws).exit_code == 0
    table = read_file_bytes("table") else panic("it was just saved")
    zeroed = concat([table[..39], List.filled(21, u8(0))])
    write_file("table", concat([zeroed, crc.crc32(0, zeroed).le_bytes()]))
    expect run_command("show table") == disordered()
    expect run_command("lookup table", input: "3 98\n0 0\n") == disordered()

    // It can still be replaced.
    expect run_pack("- --limit 47 --page 8", input: three_flaws).exit_code == 0
    expect run_command("show table").exit_code == 0
  })
}
