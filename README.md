# platter

Packs a surface scan's bad sectors into a defect table of limited size. It recognizes circular
scratches (arcs), blocks (patches) and slanted scratches (streaks), and then merges them greedily
until the table fits, each time losing the fewest good sectors per byte saved.

    stet build -o tmp/platter

A scan has a line `TRACK SECTOR` for each bad sector, counted from 0. This one has a scratch that
wraps past the start of track 3, a slanted one, and a spot:

    $ printf '%s\n' '3 98' '3 99' '3 0' '10 20' '11 22' '12 24' '13 26' '16 32' > tmp/scan
    $ tmp/platter pack tmp/scan --tracks 50 --sectors 100 --limit 40 --out tmp/table --explain
    merged 2 into streak tracks 10-16 start 20.5 width 1 slope 2: lost 2, saved 7 bytes
    bad sectors: 8
    recognized: 2 arcs, 0 patches, 1 streak
    merges: 1
    packed: 1 arc, 0 patches, 1 streak
    table bytes: 36 of 40
    good sectors lost: 2

    $ tmp/platter show tmp/table
    platter tracks 50 sectors 100
    arc track 3 start 98 width 3
    streak tracks 10-16 start 20.5 width 1 slope 2

    $ printf '%s\n' '3 0' '3 1' '14 28' | tmp/platter lookup tmp/table
    3 0 covered
    3 1 usable
    14 28 covered

It exits with 1 for a scan, table or limit that it can't use, and with 2 for a wrong option or a file
that it can't read or write.

## The table
A table has a 9-byte header, its records, and a CRC-32. src/packed.stet gives each field. It can
describe up to 4,194,304 tracks of 65,536 sectors.

| Record | Bytes | Holds |
|-|-:|-|
| arc | 7 | track, start and width |
| patch | 10 | those, and a height in tracks |
| streak | 16 | those, and a slope. Its start and slope are in 65,536ths of a sector |

On its track number `row`, counted from 0, a shape covers `width` sectors from
`floor(start + row * slope)`, wrapping around the track.

## Merging
Each shape is paired with its 6 nearest neighbors when it's made, and all are paired afresh whenever
half have gone. A pair's candidates are the smallest arc or patch around both, and the narrowest
streak if that's narrower. A lone streak can also become a patch. A candidate loses the sectors that
nothing covers yet, and saves the records of all the shapes that are wholly inside it, less its own.

`--partners N` changes the 6. With N as large as the number of shapes, every pair is tried, which
only suits a few hundred shapes.

## Speed
bench/make_load.py writes a scan of 1.7 million bad sectors, in 442,000 shapes, on 400,000 tracks of
2,000 sectors, and bench/run.sh times it. On four cores with AVX-512:

| Limit | Packing | Ten million lookups, with the output discarded |
|-:|-:|-:|
| 4,096 | 2.6 to 3.5 s, in 215 MB | 0.1 s, in 9 MB |
| 32,768 | 2.4 to 2.9 s, in 215 MB | 0.1 s, in 9 MB |

Packing's time depends on the number of separate shapes, and it's much slower when thousands of long
shapes cross. It uses the cores best if runs of empty tracks divide the flaws into zones, which are
merged side by side (src/zones.stet). The table doesn't depend on the number of cores.

## What's proved
- No file can crash the table's decoder, and no line the scan's parser. All that they accept is on
  the platter. Cutting the input into lines is only tested.
- The arc or patch around two shapes covers every sector of both, even where they wrap.
- Two of a shape's candidates are compared by their exact ratios of sectors to bytes. The queue that
  ranks different shapes has its own comparison, which is only tested.
- A lookup only answers `covered` if one of the table's shapes covers that sector.
- A limit of 23 bytes or more is never refused as too small.

## What's checked on every run
Before a table is saved, its bytes are decoded again, and the program stops unless **every bad sector
is covered** and **the table is within its limit**. It's proved that the packer returns no table that
breaks either rule. That it always gets past this check, and that the scan reaches it whole, are
only tested.

## What's only tested
- **Each merge is the cheapest candidate.** A model made of sets of sectors prices every rival at
  every step, on small random platters, both for all pairs and for a few partners.
- **The reported loss is exact,** against that model, and against a separate decoder in test/large.py
  for a large scan.
- **The merges and the table are those of the untuned packer** in src/plain, ties included, wherever
  the zones are cut.
- The quick parser for ordinary lines agrees with the general one.
- Recognizing shapes loses no good sector, and a merged streak covers what it replaces.
- A lookup finds every covered sector, and a table reads back as it was written.
- A table with a flipped bit or a missing end is refused.
