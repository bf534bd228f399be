# Reviews

## 2027-01-07, at 1242bdd
**No bug was found in the program.** README.md promised too much in one place, as below.

### What was tried
All of it ran on the built program, and was checked with a decoder and a count of the review's own.
- 35,000 random scans, on platters from 1 sector to the largest, with wraps, steep and ragged scratches,
  pages and partner counts. Each was packed with and without `--refit`, and checked for its size and
  padding. Those whose records weren't too large to count were checked for cover, loss, lookups, slack and cuts.
- 7,500 small scans whose merges were replayed. Each price was exact, and no arc or patch around a pair
  of arcs or patches was cheaper. 12,000 scratches drawn from one record each came back as one record.
- 377 scans of separate clusters, of up to about 20,000 sectors, in another order and on one core.
- Scans of up to 8 million sectors: dotted, curved and crossing scratches, grids, blocks and clusters.
- Odd text and options, links, pipes, a full disk, closed streams, stray bytes in padding, the program
  piped into itself, and four runs saving to one file at once.

### What README.md got wrong
It said that a lone, straight scratch is recognized as one streak. Take the sector
`floor(t × 3337 / 10000) mod 2000` on each track t below 2,000, of 2,000 sectors. That's recognized as 2
streaks, and as 55 if it runs for 100,000 tracks. The program is right, since no record's slope is fine
enough to hold that scratch exactly. The next commit corrects the sentence.

### For the owner to decide
These are known gaps, or follow from rules that you set. Each could still hurt a user.
1. **A scanner that dies before its first line replaces a good table with a flawless one.**
   `false | platter pack - --tracks 50 --sectors 100 --limit 50 --out table` exits with 0, and `lookup`
   then calls every bad sector usable. A cut between lines can't be seen either. Should a scan have to
   end with a mark or a count, or an empty one need an option?
2. **Padding that isn't 0xFF can be read as records,** if the checksum is right, though the ticket calls
   that damage. Pack README.md's scan with `--limit 128 --page 32`, make its 21 bytes of padding zeros, and
   mend the checksum. `show` exits with 0 and lists `arc track 0 start 0 width 1` three times after
   track 16, and `lookup` calls `0 0` covered. With `--tracks 400000 --sectors 65536`, a zero in just the
   third byte of the padding adds an arc over all of track 65,535. No bad sector is uncovered.
   `pack` never saves records out of track order, as the first case has them. Should those be damage?
3. **One cluster can take minutes,** and README.md only warns of scattered spots and long scratches.
   Draw 300,000 points from normal distributions, with deviations of 350 tracks and 170 sectors, on
   100,000 tracks of 2,000 sectors. Those 249,000 bad sectors took 99 s at a limit of 4,096, on four cores.
   That's like the times that you accepted for spots. A checkerboard over 600 tracks of 600 sectors is only
   300 shapes, but took 75 s at a limit of 512. Are those acceptable?
4. **`--page` can lose good sectors that the limit had room to keep.** README.md's scan loses none at
   `--limit 47`, and 2 with `--page 8` too. That's the open question in NOTES.md.
5. **A file that another program writes to `--out` during the save can be lost,** as README.md says.
   The review didn't produce that. A file that `tee` filled while the scan was read was kept.
