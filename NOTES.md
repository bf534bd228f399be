# Notes

## Open questions
- **Which message should a scan get if it's shortened before it has all been read?** The read fails, and
  `pack` used to exit with 2 and `it's busy`. The ticket puts today's refusals first, but also wants any
  change of size reported as one. It's now reported as changed, with exit 1, just as when it's shortened a
  moment later. Nothing is saved either way.

## Rules that must always hold
1. Every bad sector is covered by the table, even in a scratch that wraps past the start of a track.
2. The table, with any padding, is never larger than its byte limit. That's what it means to fit.
3. Each merge is the candidate that loses the fewest good sectors per byte saved. That includes the last,
   and counts all the bytes that it saves, even if fewer were needed.
4. The reported loss is exactly the number of good sectors that the table covers.
5. No more merges are made once the table fits.
6. A lookup says that a sector is covered exactly when one of the table's shapes covers it.
7. A damaged table, or a scan with a line that can't be understood, is refused and never half read.
8. No table is saved from a scan whose last line has no ending, from a file or a pipe, of any size.
9. `pack` never replaces a file unless it's empty or begins as a table does.
10. A refitted table never loses more good sectors than the table that it came from. If it loses as many,
    it takes no more bytes. The sectors regained are exactly the difference between the two losses.
11. No record of a refitted table has slack: dropping it, or taking off its first or last track or one
    sector from either side of its width, would uncover a bad sector.
12. No cut remains in a refitted table that keeps every bad sector covered, fits the limit and lowers
    the loss. A cut leaves out one run of a record's middle tracks, or of the middle of its width.
13. `--refit` changes no merge and no refusal, and without it nothing is refitted. Nothing that it does
    counts as a merge, so rules 3 and 5 don't apply to it.
14. A table that's saved with `--page` is a whole number of pages long, with less than a page of padding.
15. `show` and `lookup` answer for a padded table just as for the same records without padding, however
    long the padding is. A table with anything but 0xFF in its padding is damaged.
16. No table is saved from an ordinary file, named or read with `<`, whose size or modification time
    changed between the start of reading and just before the save.
17. A table is damaged if a record's first track is below that of the one before it. Every table that
    `pack` has ever saved still reads as it did.

## Other rules
- A scan may be in any order, and a repeated sector counts once. Blank lines, and anything after `#`,
  are ignored. Lines end with LF or CR LF. `-` names standard input.
- A scan whose last line has no ending is reported as cut short, whatever that line holds, unless an
  earlier line can't be used. A scan with no bytes, or only a byte-order mark, is a flawless platter.
- The limit covers the whole file. It has to be at least 13 bytes for a flawless platter, 20 if the
  flaws are on one track, and 23 otherwise. With `--page`, that's rounded up to whole pages, and a
  refusal gives the rounded number.
- With `--page`, the table is packed into the whole pages that are within the limit, so
  `--limit 100 --page 32` packs into 96 bytes. That can take more merges, and lose more good sectors.
- With `--page`, `table bytes:` counts the padding, and gives the limit as it was asked for.
  `padding bytes:` follows it, even when it's 0. A merge's saved bytes are those of its records alone.
- Padding starts where the last record ends. A record may begin or end with 0xFF, so bytes that make a
  possible record are always read as one. Other damage to padding is reported as an impossible record.
- Records with the same first track may come in any order. Any other damage is reported before the order.
- Every track has the same number of sectors.
- The spec's quick lookup is the `lookup` command, which answers from the packed table alone.
- A merge covers the whole of the shapes that it replaces, and never gives a sector back. Only
  `--refit` does.
- Where there isn't room for every improvement, `--refit` favors those that give back the most per byte.
  It never joins two records, or gives up a good sector in one place to free bytes for another.
- With `--refit`, `recognized:`, `merges:` and `--explain` describe the merges, and the rest of the summary
  describes the saved table. `good sectors regained:` follows `merges:`, even when it's 0.
- Of two merges with the same ratio, the one that makes the smaller shape comes first. Ties aren't to
  change for speed.
- Two crossing scratches take time about in step with their length, and 20 s at most for 2,000,000 tracks
  of 63 or 100 sectors, on four cores.
- `--refit` adds little time for the gaps in a few long scratches. On four cores, two that cross on 800,000
  tracks take 10 s at most, and four ragged ones on 160,000 tracks take 35 s.
- If `pack` finds a mistake in its own work, it exits with 101 and leaves any old table as it was.
- The same scan and options always give the same table. Its records are in order of their first tracks.
- A saved table replaces the old one whole or not at all.
- `--out` may not name the scan's file, even if that's read with `<`. Nor may it name the file or pipe
  that the summary is printed to. Those two refusals come before that of a file that isn't a table.
- If `--out` leads to an ordinary file that can't be read, even an empty one, it's kept and the exit
  is 2. Links are followed. A device, such as /dev/null, isn't read.
- A scan that changed is the last thing to be refused, so a line that can't be used, a limit that's too
  small or an `--out` that can't be replaced is reported in its place.
- `lookup` reads lines like a scan's, and answers them in order until it meets one that it can't use.
  Its last line needs no ending.
