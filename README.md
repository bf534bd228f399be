# platter

A surface scan of a hard drive's platter finds far more bad sectors than the drive's small defect table can
list. This command covers them all with a table that fits a given number of bytes, and gives up as few good
sectors as it can.

It recognizes circular scratches as *arcs*, blocks as *patches* and slanted scratches as *streaks*, and
describes each with a short record. It then merges them greedily until the table fits, each time losing the
fewest good sectors per byte saved. **Read the [warnings](#warnings) before you rely on a table.**

## Packing a scan
Build the program from the top of the project:

    $ stet build -o tmp/platter

A scan has a line `TRACK SECTOR` for each bad sector, counted from 0. The lines may come in any order, and a
repeated sector counts once. Blank lines, and anything after `#`, are ignored. Every line has to end with LF
or CR LF, even the last, or the scan is refused as cut short. This one has a scratch that wraps past the start
of track 3, a slanted one, and a spot:

    $ printf '%s\n' '3 98' '3 99' '3 0' '10 20' '11 22' '12 24' '13 26' '16 32' > tmp/scan

`pack` needs the number of tracks, the number of sectors on each, the table's limit in bytes and where to
save it. It reads standard input if the scan is named `-`. With `--explain`, it also prints each merge.

    $ tmp/platter pack tmp/scan --tracks 50 --sectors 100 --limit 40 --out tmp/table --explain
    merged 2 into streak tracks 10-16 start 20.5 width 1 slope 2: lost 2, saved 7 bytes
    bad sectors: 8
    recognized: 2 arcs, 0 patches, 1 streak
    merges: 1
    packed: 1 arc, 0 patches, 1 streak
    table bytes: 36 of 40
    good sectors lost: 2

`show` lists a table's shapes, and `lookup` says whether it covers each position in a file or on standard
input. Both need only the table.

    $ tmp/platter show tmp/table
    platter tracks 50 sectors 100
    arc track 3 start 98 width 3
    streak tracks 10-16 start 20.5 width 1 slope 2

    $ printf '%s\n' '3 0' '3 1' '14 28' | tmp/platter lookup tmp/table
    3 0 covered
    3 1 usable
    14 28 covered

`pack` has three more options. [`--refit`](#refitting) gives good sectors back after the merges,
[`--page`](#padding) pads the table to whole flash pages, and [`--partners`](#merging) changes how many
merges are tried.

`pack` saves nothing if the scan is an ordinary file whose size or modification time changes while it's
packed. A scan that's only renamed, renamed over or removed is packed as it was read. `pack` also won't replace
an ordinary file unless that's empty or begins with a table's four bytes, `PDM1`.

The program exits with 1 for a scan, table, limit or `--out` that it can't use, and with 2 for a wrong option
or a file that it can't read or write.

## Warnings
### A table can lose far more good sectors than it needs to
`pack` doesn't say when that happens, so look at `good sectors lost:`, above all if the table is far smaller
than its limit.

**Evenly spaced scratches can lose most of a platter,** even though a good table would fit. The best merge per
byte may save far more bytes than are still needed, as one patch over them all does. These ten dotted scratches
are on 1,000 tracks of 2,000 sectors, where ten patches would take 113 bytes and lose 909 sectors:

    $ python3 -c 'for t in range(1000): [print(t, 200 * k) for k in range(10) if (7 * t + 3 * k) % 11]' > tmp/ten

**`--refit` doesn't always help, but a larger limit does.** Refitting mends those ten, but not thirty scratches
of slope 0.7, 40 sectors apart on 10,000 tracks, with a tenth of their sectors missing. It also gives back little
where the limit is far too small for a record for each flaw, as 4,096 is for the [bench load](#times).

| Scan | Limit | Table bytes | Lost | Lost with `--refit` |
|-|-:|-:|-:|-:|
| The ten, of 2,000,000 sectors | 128 | 23 | 1,791,909 | 905 |
| The ten | 512 | 503 | 885 | 884 |
| The thirty, of 20,000,000 sectors | 512 | 23 | 19,730,098 | 17,367,655 |
| The thirty | 4,096 | 4,093 | 851,319 | 29,503 |
| The bench load, of 800,000,000 sectors | 4,096 | 4,017 | 521,198,092 | 489,180,140 |
| The bench load | 32,768 | 32,757 | 2,070,864 | 558,832 |

**More partners can lose more sectors.** 200 random spots on 4,000 tracks of 2,000 sectors lose about a fifth
of the platter at a limit of 512, but 99% with `--partners 200`, which makes a patch over nearly everything a
candidate. Trying every pair like that only suits a few hundred shapes.

**Padding counts against the limit.** If that isn't a multiple of the page, `--page` leaves less room for
records, which can lose more good sectors.

### Some scans take minutes
Packing's time depends on the number of separate shapes, and it's much slower when thousands of long shapes
cross. The section on [times](#times) measures each of these:
- **Scattered spots are slow,** since they're merged into just such shapes.
- **One dense cluster is slow too,** even with a seventh of the bench load's bad sectors.
- **A few dozen long scratches can take minutes,** though ten take seconds.
- **`--refit` is slowest on very long scratches** whose slopes a record can't hold exactly, since it splits them
  a piece at a time. One very long streak also takes it a lot of memory.

### Some damage can't be seen
**A scan that's cut just after a line ending, or before its first byte, looks whole.** What's left is packed,
so a scanner that dies before its first line gives the table of a flawless platter.

**Some changes to a scan are missed.** If it's an ordinary file, named or read with `<`, `pack` looks at its
size and modification time before it reads it, and again just before it saves. It can't see these:
- One that leaves the size and the time as they were. That's so if the time is put back, as `cp -p` may do,
  or the write is through a memory mapping, or comes within a tick of the disk's clock after the one before.
  A tick is a few milliseconds, or 2 s on FAT. A network disk may also be late to report a change.
- One that comes before the first look or after the second, as when a scanner pauses for the whole run.
- Any change to a file that reaches `pack` through a pipe.

**A file that another program writes to `--out` during the save can be lost.** `pack` looks at what's there
before it reads the scan, and again just before it saves, but not after that.

**Damaged padding can be read as records.** Bytes just after the last record that make possible records are
more records. If those are in order, they pass, and only the checksum shows the damage. So padding of zeros is
refused after a record that starts past track 0, but may otherwise be read as arcs on track 0.

## Times
These were all measured in one sitting, on four cores with AVX-512. Runs on other days, or of other random
scans, have taken over twice as long. The tracks have 2,000 sectors unless the row says otherwise.

| Scan | Tracks | Limit | Packing | With `--refit` |
|-|-:|-:|-:|-:|
| The bench load | 400,000 | 32,768 | 2.0 s | 3.0 s |
| The bench load | 400,000 | 4,096 | 2.7 s | 3.5 s |
| Ten scratches that cross, as in test/refit.py | 100,000 | 4,096 | 0.2 s | 0.4 s |
| Two scratches that cross on every eighth track | 800,000 | 4,096 | 0.8 s | 1.0 s |
| A radial scratch and one of slope 1, on tracks of 100 sectors | 2,000,000 | 4,096 | 2.4 s | |
| The same, on tracks of 63 sectors | 2,000,000 | 4,096 | 3.4 s | |
| One streak, on tracks of 65,536 sectors | 4,194,304 | 29 | 0.2 s | 0.7 s |
| Four radial scratches, with a tenth of their sectors missing | 160,000 | 512 | 8.8 s | 9.7 s |
| Ten long scratches | 400,000 | 4,096 | 3.3 s | 9.5 s |
| Thirty long scratches | 400,000 | 4,096 | 83 s | |
| 200,000 random spots | 5,000 | 4,096 | 78 s | |
| 80,000 random spots, on tracks of 65,536 sectors | 4,194,304 | 4,096 | 39 s | |
| One dense cluster | 100,000 | 4,096 | 82 s | |

- The bench load has 1.7 million bad sectors, in 442,000 shapes. bench/make_load.py writes it, and bench/run.sh
  times it. Ten million lookups in its table take 0.1 s, with the output discarded.
- Each long scratch is one sector wide and crosses every track, with a random slope between -1.5 and 1.5.
  Another thirty, on another day, hadn't finished after 150 s.
- The cluster is 300,000 points from normal distributions, with deviations of 350 tracks and 170 sectors,
  which make about 249,000 bad sectors. Another draw, on another day, took 65 s.

Two long scratches that cross again and again take time about in step with their length, and the gaps in a
long record add little to a refit. The program uses the cores best if runs of empty tracks divide the flaws
into zones, which are merged side by side (src/zones.stet). The table doesn't depend on the number of cores.

The bench load needs 215 MB with or without `--refit`, and its lookups need 9 MB. The one streak needs 460 MB
with `--refit`.

## How it works
### Merging
Each shape is paired with its 6 nearest neighbors when it's made, and all are paired afresh whenever
half have gone. A pair's candidates are the smallest arc or patch around both, and the narrowest
streak if that's narrower. That streak makes as many turns between the two as the taller one's line
would, though another number might give a narrower one. A patch takes every sector that a streak
sweeps past. A lone streak can also become a patch. A candidate loses the sectors that nothing covers
yet, and saves the records of all the shapes that are wholly inside it, less its own.

`--partners N` changes the 6. With N as large as the number of shapes, every pair is tried.

### Refitting
A merge covers the whole of the shapes that it replaces, so slack piles up. `pack --refit` makes the same
merges, and then fits each record to the bad sectors that no other record covers. A record may be dropped,
trimmed, moved, given another slope or kind, or split in two. Records are never joined, though one is
dropped once others cover its bad sectors. Changes that cost no bytes come first, and then those that give
back the most per byte. The result isn't the best possible table, but:

1. **It's never worse.** It loses no more good sectors, and if it loses as many, it takes no more bytes.
2. **No record has slack.** Dropping one would uncover a bad sector. So would taking off its first track,
   its last track, or a sector from either side of its width.
3. **Spare bytes are spent.** Leaving out a run of a record's middle tracks, or of the middle of its width,
   would uncover a bad sector, go over the limit or give nothing back.

The summary gains the line `good sectors regained: N`, after `merges:`. The lines above it and those of
`--explain` are as without the option, and the lines below it describe the table that's saved. The option
changes no refusal.

### The table
A table has a 9-byte header, its records, any padding, and a CRC-32. src/packed.stet gives each field.
It can describe up to 4,194,304 tracks of 65,536 sectors. The records are in order of their first tracks,
and `show` and `lookup` refuse a table as damaged if they aren't. Those with the same one may come in any order.

| Record | Bytes | Holds |
|-|-:|-|
| arc | 7 | track, start and width |
| patch | 10 | those, and a height in tracks |
| streak | 16 | those, and a slope. Its start and slope are in 65,536ths of a sector |

On its track number `row`, counted from 0, a shape covers `width` sectors from
`floor(start + row * slope)`, wrapping around the track.

### Padding
`pack --page BYTES` pads the table to a whole number of pages, each of 1 to 65,536 bytes. The padding is
bytes of 0xFF, between the last record and the checksum. No record's third byte is 0xFF, so a reader can
tell where the records end. `show` and `lookup` need no option, and refuse a table with anything else in
its padding, unless that makes [more records](#some-damage-cant-be-seen).

The table is merged and refitted into the whole pages that its limit has room for. If those can't hold the
smallest table, `pack` exits with 1 and names the limit that would do. Here the first example's scan has
40 bytes to fit into, since its 43 would be padded to 48:

    $ tmp/platter pack tmp/scan --tracks 50 --sectors 100 --limit 47 --page 8 --out tmp/table
    bad sectors: 8
    recognized: 2 arcs, 0 patches, 1 streak
    merges: 1
    packed: 1 arc, 0 patches, 1 streak
    table bytes: 40 of 47
    padding bytes: 4
    good sectors lost: 2

## What's proved
`stet prove` proves the rules below for every input, and `stet test --thorough --scripts` runs the tests. The
proofs are about runs that finish. Only the code that decodes a table or parses a line is proved never to crash,
which `stet release` checks. The longer proofs are in src/proofs.

Two jobs are only tested, for every rule below:
- **Putting the input back together.** A scan or a list of lookups is cut into pieces, and each core reads
  some. The cutting and the reading are proved. Collecting the results, all of them and in order, isn't.
- **Printing.** That includes the summary, the list that `show` gives, and messages and their line numbers.

**Reading a scan**
- A line is accepted just if it's blank, a comment or a position on the platter, with no stray CR. The
  position that's read is the one that's written.
- Cutting the input into pieces drops nothing but a byte-order mark, repeats nothing and splits no
  line, if the file doesn't change meanwhile.
- The bad sectors that are read from a piece are exactly those that its lines name. Sorting them adds
  none and drops none.
- **A scan that stops partway through a line is refused.** A piece of whole, usable lines never is.

**Packing**
- **The table is within its limit, padding and all.** For a refitted table, that's checked on every run.
- A limit of 23 bytes or more is never refused. With `--page`, that's 23 rounded up to whole pages.
- **A table that's saved with `--page` is a whole number of pages long,** refitted or not. It has less
  than a page of padding, which is counted exactly, and without the option it has none.
- **The loss is exactly the number of good sectors that the saved table covers,** refitted or not.
  **The sectors regained are exactly the merged table's loss less the refitted table's.**
- The recognized shapes cover every bad sector and no good one, even where a scratch wraps.
- The arc, patch or streak around two shapes covers every sector of both.
- Each merge should lose the fewest good sectors per byte saved, but **only part of that rule is proved.**
  Each candidate has a *bid*, which is a quick estimate of that ratio. It's proved that a new bid is never
  above the true ratio, and that the lowest bid is chosen, with no rounding. Where zones are merged side by
  side, that's the lowest in its zone. The rest is checked or tested, as below.

**Saving**
- `pack` writes no file but the table, where `--out` names, and it has saved that whenever it succeeds.
  The table is refitted just if `--refit` is given.
- **No table is saved unless the scan's size and time were just the same at its last look as at its first.**
  The last follows the packing and the look at `--out`. That the first precedes the reading, and that a look
  gives the size and time of the right file, however it's named or redirected, is only tested.
- The table is never saved over the file that the scan is read from.
- **No table is saved over an ordinary file unless that was empty or began with `PDM1`** just before the
  save. That such a file is replaced, and any other refused before the scan is read, is only tested.

**Tables and lookups**
- A table that `pack` saves reads back as it was written, **with the same platter and records however long its padding is.**
- A file is accepted just if it has a table's header, records that are on its platter and in order,
  nothing but 0xFF after those, and the right checksum. Stray bytes that make more such records pass, as
  the warnings explain. That other damage is reported before the order is only tested.
- **A lookup answers `covered` just if one of the table's shapes covers that sector,** and otherwise
  `usable`. A piece's lines are answered in order, up to the first that can't be used.

## What's checked on every run
The program stops without saving if any of these is false. That they never are is only tested.
- **Every bad sector is covered** by the table's bytes, when they're decoded again. The check is proved
  right, and it's proved that no table is saved without it.
- **A refitted table is within its limit, and never worse than the merged one,** by the exact counts. It's
  proved that none is saved without these checks.
- The merges' prices add up to the sectors that the merged table really lost, and the bytes that it saved.
  So do a refit's changes, to the sectors regained. Two errors that canceled out would pass.
- The table, with its padding, didn't fit before its last merge.
- Whenever a bid is priced exactly, it was no worse than that price.

## What's only tested
- **A merge's exact price, and which shapes it replaces.** They're compared with sets of sectors on
  small platters, and with the proved count for tall and steep shapes. A price that's kept from one merge to
  the next (src/ledger.stet) is compared with a fresh one.
- **Each merge is the cheapest candidate.** That also needs the right partners and candidates, and
  bids that are lowered enough when another merge overlaps them. A model made of sets of sectors
  prices every rival at every step, on small random platters.
- **The merges and the merged table are those of the untuned packer** in src/plain, ties included, wherever
  the zones are cut. They're the same whichever zone's job finishes first, and on one core.
- **A refitted table has no slack, and no cut left that's worth making.** That's compared with sets of
  sectors on small platters, and test/refit.py checks it on the bench load and ten crossing scratches.
  Examples test that the best change per byte comes first. The table is the same for a scan in any
  order, and on one core.
- With `--page`, the records are those of an unpadded table whose limit is the whole pages that fit, and
  the limit that a refusal names is the least that works.
- A lone, straight scratch is recognized as one streak, however steep it is, if one record can hold it
  exactly. A long one may take several, since slopes are rounded: one of 0.3337 takes 55 over 100,000 tracks.
- The summary is never printed into the table.
- A table with a flipped bit or a missing end is refused, and a table is saved whole or not at all.
- test/time_packing.py checks the time that a few long scratches take, and how it grows with their length.
  test/time_refitting.py checks the time that `--refit` adds.
- test/large.py checks large scans' tables, losses and lookups with a decoder of its own.
