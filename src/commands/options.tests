// The bounds on `pack`'s options, and what its help says of them.
import server/scenarios { read_file_bytes, run_command }
import ../main { run_pack, with_tool }

test "a page is a whole number from 1 to 65,536" with scenarios {
  with_tool(() => {
    for page in ["0", "-1", "65537", "2.5", "4k", "0x10", "99999999999999999999"] {
      result = run_pack("- --limit 128 --page {page}", input: "3 98\n")
      expect (result.exit_code, result.stdout) == (2, "") and result.stderr.contains("page")
    }

    expect read_file_bytes("table") is none
    expect run_pack("- --limit 65536 --page 65536", input: "3 98\n").exit_code == 0
    expect read_file_bytes("table")?.size == 65_536
  })
}

test "the help says that a shape needs at least one partner" with scenarios {
  with_tool(() => {
    expect run_command("pack --help").stdout.contains("paired with (at least 1) (6 by default)\n")
  })
}

// The help has a bound for each `where` that an option's type is built from.
test "each bound in the help is the least that its option takes" with scenarios {
  with_tool(() => {
    var bounded = Set<Text>()
    for line in run_command("pack --help").stdout.lines() {
      option = line.words().first() else continue
      for remark in line.split('(') {
        // A bound is "(at least 1)" or "(1 to 9)".
        (lower, _) = remark.trim_prefix("at least ").cut_text(" to ")
        least = lower.cut(')').0.to_int() else continue
        expect run_pack("- --limit 13 {option} {least}").exit_code != 2
        expect run_pack("- --limit 13 {option} {least - 1}").exit_code == 2
        bounded.add(option)
      }
    }

    expect bounded.keys() == ["--tracks", "--sectors", "--limit", "--page", "--partners"]
  })
}
