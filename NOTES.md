# Notes

## Open questions
- **Which merges are candidates?** The spec doesn't say. Pricing every pair of shapes is too slow for
  a large scan, so each shape is paired with its nearest few, as README.md describes.
- **Should the last merge be allowed to overshoot?** The best merge per byte may save far more bytes
  than are still needed, and so lose more sectors than a smaller one would. The spec's rule is
  followed anyway, and that can leave most of the table empty. 200 random spots on 4,000 tracks of
  2,000 sectors lose about a fifth of the platter at a limit of 512, but 99% with `--partners 200`,
  since a patch over nearly everything is then a candidate. The alternative is to count only the
  bytes that are still needed as saved.
- **Should shapes be trimmed afterward?** A merge covers the whole of the shapes that it replaces, and
  never gives a sector back. So a ragged scratch that was 3 sectors wide and 5,000 tracks long became
  a single streak 16 to 89 wide. The alternative is to fit each merge to the bad sectors under it.
- **Is a minute or two acceptable for a scan of scattered spots?** README.md gives the times. A quicker
  packer would probably have to try fewer steep streaks, which changes the tables.
- **What is the "quick lookup"?** It's taken to be a command that answers from the packed table alone.
  Its index is built when the table is read, so it takes none of the table's bytes.
- **Does every track have the same number of sectors?** It's taken to. There are no zones.

## Rules that must always hold
1. Every bad sector is covered by the table, even in a scratch that wraps past the start of a track.
2. The table is never larger than its byte limit.
3. Each merge is the candidate that loses the fewest good sectors per byte saved.
4. The reported loss is exactly the number of good sectors that the table covers.
5. No more merges are made once the table fits.
6. A lookup says that a sector is covered exactly when one of the table's shapes covers it.
7. A damaged table, or a scan with a line that can't be understood, is refused and never half read.
8. No table is saved from a scan whose last line has no ending, from a file or a pipe, of any size.
9. `pack` never replaces a file unless it's empty or begins as a table does.

## Other rules
- A scan may be in any order, and a repeated sector counts once. Blank lines, and anything after `#`,
  are ignored. Lines end with LF or CR LF. `-` names standard input.
- A scan whose last line has no ending is reported as cut short, whatever that line holds, unless an
  earlier line can't be used. A scan with no bytes, or only a byte-order mark, is a flawless platter.
- The limit covers the whole file. It has to be at least 13 bytes for a flawless platter, 20 if the
  flaws are on one track, and 23 otherwise.
- Of two merges with the same ratio, the one that makes the smaller shape comes first.
- If `pack` finds a mistake in its own work, it exits with 101 and leaves any old table as it was.
- The same scan and options always give the same table. Its records are in order of their first tracks.
- A saved table replaces the old one whole or not at all.
- `--out` may not name the scan's file, even if that's read with `<`. Nor may it name the file or pipe
  that the summary is printed to. Those two refusals come before that of a file that isn't a table.
- If `--out` leads to an ordinary file that can't be read, even an empty one, it's kept and the exit
  is 2. Links are followed. A device, such as /dev/null, isn't read.
- `lookup` reads lines like a scan's, and answers them in order until it meets one that it can't use.
  Its last line needs no ending.
