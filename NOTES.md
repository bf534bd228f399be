# Notes

## Rules that must always hold
1. Every bad sector is covered by the table, even in a scratch that wraps past the start of a track.
2. The table fits, which means that with any padding it's no larger than its byte limit. With `--page`,
   it's a whole number of pages long, and has less than a page of padding.
3. Each merge is the candidate that loses the fewest good sectors per byte saved, and none is made once
   the table fits. The last one too counts all the bytes that it saves, even if fewer were needed.
   Refitting comes after the merges, and nothing that it does counts as one.
4. The reported loss is exactly the number of good sectors that the table covers. The sectors regained
   are exactly the merged table's loss less the refitted table's.
5. A refitted table never loses more good sectors than the table that it came from. If it loses as many,
   it takes no more bytes.
6. A refitted table has no slack, and no cut left to make. Dropping a record, or taking off its first or
   last track or one sector from either side of its width, would uncover a bad sector. Leaving out one run of
   its middle tracks, or of the middle of its width, would uncover one, go over the limit or give nothing back.
7. A lookup says that a sector is covered exactly when one of the table's shapes covers it. Padding,
   however long, changes no answer of `lookup` or `show`.
8. A damaged table is refused, and never half read. That includes one with anything but 0xFF in its padding,
   or with a record whose first track is below that of the one before it.
9. No table is saved from a scan that has a line that can't be understood, or whose last line has no ending.
   Nor is one saved from an ordinary file, named or read with `<`, whose size or modification time changed
   between the start of reading and just before the save. One that's shortened while it's read has changed.
10. `pack` never replaces a file unless it's empty or begins as a table does.

## Other rules
**Scans and lookups**
- A scan with no bytes, or only a byte-order mark, is a flawless platter.
- A last line with no ending is reported as cut short, whatever it holds, unless an earlier line can't be used.
- The spec's quick lookup is the `lookup` command. It reads lines like a scan's, but its last needs no ending.

**Packing**
- The limit has to be at least 13 bytes for a flawless platter, 20 if the flaws are on one track, and 23
  otherwise. With `--page`, that's rounded up to whole pages.
- The same scan and options always give the same table. Of two merges with the same ratio, the one that
  makes the smaller shape comes first, and other ties are settled as src/plain settles them.
- `--refit` never gives up a good sector in one place to free bytes for another.
- On four cores, two crossing scratches on 2,000,000 tracks of 63 or 100 sectors take 20 s at most. With
  `--refit`, two that cross on 800,000 tracks take 10 s at most, and four ragged ones on 160,000 take 35 s.

**The summary**
- With `--page`, `table bytes:` counts the padding, and gives the limit as it was asked for. A merge's saved
  bytes are those of its records alone.
- `padding bytes:` and `good sectors regained:` are printed whenever their options are given, even if they're 0.

**Refusals**
- `--out` may not name the scan's file, even if that's read with `<`. Nor may it name the file or pipe
  that the summary is printed to. Those two refusals come before that of a file that isn't a table.
- If `--out` leads to an ordinary file that can't be read, even an empty one, it's kept and the exit
  is 2. Links are followed. A device, such as /dev/null, isn't read.
- A scan that changed is the last thing to be refused, so a line that can't be used, a limit that's too
  small or an `--out` that can't be replaced is reported in its place.
- Damage to padding that doesn't make a possible record is reported as an impossible record.
- If `pack` finds a mistake in its own work, it exits with 101 and leaves any old table as it was.
