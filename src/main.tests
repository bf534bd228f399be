// What the tests in src/commands share. They run the real main on a simulated machine.
import server/scenarios { CommandResult, run_command }

// A scratch that wraps on track 3, out of order and with a repeat, and a spot.
pub const scan_text = "# track sector\n3 0\n3 98\r\n\n3 99\n3 1\n3 0\n7 50\n"

// An arc that wraps, a streak and a spot, which take 43 bytes as they are.
pub const three_flaws = "3 98\n3 99\n3 0\n10 20\n11 22\n12 24\n13 26\n16 32\n"

pub fn with_tool(scene: fn()) {
  scenarios.run(main, autostart: false, files: [("scan", scan_text)], scene)
}

const usual = Platter { tracks: 50, sectors: 100 }

pub fn pack_command(arguments: Str, out: Str = "table", platter: Platter = usual) -> Text {
  "pack --tracks {platter.tracks} --sectors {platter.sectors} --out {out} {arguments}"
}

pub fn run_pack(
  arguments: Str,
  input: [u8] = [],
  out: Str = "table",
  platter: Platter = usual,
) -> CommandResult {
  run_command(pack_command(arguments, out, platter), input)
}

pub fn refused(message: Str) -> CommandResult {
  CommandResult { exit_code: 1, stderr: "platter: {message}\n" }
}

pub fn cut_short(line: Int) -> CommandResult {
  refused("line {line}: the scan was cut short, since its last line has no ending")
}

pub fn not_replaced() -> CommandResult {
  refused("the table would overwrite a file that isn't a table")
}
