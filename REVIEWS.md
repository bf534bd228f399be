# Reviews

## 2027-01-07, at 1242bdd
**No bug was found in the program.** README.md promised too much in one place, as below.

### What was tried
All of it ran on the built program, and was checked with a decoder and a count of the review's own.
- 35,000 random scans, on platters from 1 sector to the largest, with wraps, steep and ragged scratches,
  pages and partner counts. Each was packed with and without `--refit`, and checked for its size and
  padding. Those whose records weren't too large to count were checked for cover, loss, lookups, slack and cuts.
- 7,500 small scans whose merges were replayed. Each price was exact, and no arc or patch around a pair
  of arcs or patches was cheaper. 12,000 scratches drawn from one record each came back as one record.
- 377 scans of separate clusters, of up to about 20,000 sectors, in another order and on one core.
- Scans of up to 8 million sectors: dotted, curved and crossing scratches, grids, blocks and clusters.
- Odd text and options, links, pipes, a full disk, closed streams, stray bytes in padding, the program
  piped into itself, and four runs saving to one file at once.

### What README.md got wrong
It said that a lone, straight scratch is recognized as one streak. Take the sector
`floor(t × 3337 / 10000) mod 2000` on each track t below 2,000, of 2,000 sectors. That's recognized as 2
streaks, and as 55 if it runs for 100,000 tracks. The program is right, since no record's slope is fine
enough to hold that scratch exactly. The next commit corrects the sentence.

### For the owner to decide
These are known gaps, or follow from rules that you set. Each could still hurt a user.
1. **A scanner that dies before its first line replaces a good table with a flawless one.**
   `false | platter pack - --tracks 50 --sectors 100 --limit 50 --out table` exits with 0, and `lookup`
   then calls every bad sector usable. A cut between lines can't be seen either. Should a scan have to
   end with a mark or a count, or an empty one need an option?
2. **Padding that isn't 0xFF can be read as records,** if the checksum is right, though the ticket calls
   that damage. Pack README.md's scan with `--limit 128 --page 32`, make its 21 bytes of padding zeros, and
   mend the checksum. `show` exits with 0 and lists `arc track 0 start 0 width 1` three times after
   track 16, and `lookup` calls `0 0` covered. With `--tracks 400000 --sectors 65536`, a zero in just the
   third byte of the padding adds an arc over all of track 65,535. No bad sector is uncovered.
   `pack` never saves records out of track order, as the first case has them. Should those be damage?
3. **One cluster can take minutes,** and README.md only warns of scattered spots and long scratches.
   Draw 300,000 points from normal distributions, with deviations of 350 tracks and 170 sectors, on
   100,000 tracks of 2,000 sectors. Those 249,000 bad sectors took 99 s at a limit of 4,096, on four cores.
   That's like the times that you accepted for spots. A checkerboard over 600 tracks of 600 sectors is only
   300 shapes, but took 75 s at a limit of 512. Are those acceptable?
4. **`--page` can lose good sectors that the limit had room to keep.** README.md's scan loses none at
   `--limit 47`, and 2 with `--page 8` too. That's the open question in NOTES.md.
5. **A file that another program writes to `--out` during the save can be lost,** as README.md says.
   The review didn't produce that. A file that `tee` filled while the scan was read was kept.

## 2027-01-07, at 179d861
A second review, which looked where the first didn't. **It found two bugs, both of which take minutes
where seconds would do.** It found no wrong table, count or lookup. Times are on four cores.

### Bugs
1. **Two crossing scratches take minutes to pack.** One is radial, and one has a slope of 1.

       python3 -c 'for t in range(2000000): print(t, 0); print(t, t % 100)' > scan
       platter pack scan --tracks 2000000 --sectors 100 --limit 4096 --out table

   It should take seconds. It's 100,000 shapes, where the bench load's 442,000 take about 3 s. With 2,000
   sectors a track, the same two scratches take 0.8 s over 4,194,304 tracks. README.md only warns of
   thousands of long shapes, or a few dozen scratches.

   It took 152 s, and 172 s in another run. Twice the tracks take about four times as long: 0.4 s for
   100,000, 1.2 s for 200,000 and 4.8 s for 400,000. With 63 sectors it takes 0.7 s for 400,000 tracks,
   and hadn't finished after 250 s for 2,000,000.
2. **`--refit` takes minutes on two crossing scratches, even if the table loses nothing.**

       python3 -c 'for t in range(1600000): print(t, 0); print(t, t * 250 % 2000)' > scan
       platter pack scan --tracks 1600000 --sectors 2000 --limit 4096 --out table --refit

   It should take seconds. Without the option it takes 1.6 s, and gives 255 records that lose no sector.
   README.md says that refitting is slowest on slopes that a record can't hold exactly, at 21 s against
   5 s. A record holds both of these exactly.

   It took 265 s, and saved the same bytes as without the option. It takes 7 s for 200,000 tracks, 21 s
   for 400,000 and 83 s for 800,000, while packing takes under a second. Ragged scratches can be slow too.
   Make each of the sectors 0, 500, 1,000 and 1,500 bad with a chance of 0.9, on 160,000 tracks of 2,000
   sectors. At a limit of 512, that took 11 s to pack, and 74 s with `--refit`.

### What was tried
All of it ran on the built program, and tables were read with a decoder of the review's own.
- 22,000 random, sparse scans with `--refit`, on platters up to the largest. Each was checked for cover,
  slack and cuts. 4,200 had a record of over ten million sectors, since the first review skipped large ones.
- 18 large scans at limits of 512 and 65,536, with and without `--refit`: dotted rings, spirals, an
  off-center circle, parallel and radial scratches, periodic spots, and tracks of 1 and 8 sectors.
  Their lookups were timed and sampled, and `show`'s numbers were compared with the tables' bytes.
- Two to ten scratches that cross or are evenly spaced, at growing lengths.
- `lookup` asked a line at a time, and its table replaced meanwhile. A scan from a terminal that hangs up,
  a socket that's reset and a slow, non-blocking pipe. A scan renamed over, cut or rewritten as it's read.
- `--out` as a descriptor, a named pipe, a folder and standard error, and the largest limit and partners.

### For the owner to decide
These are beside the first review's five, which are still open.
1. **Evenly spaced scratches can lose nearly the whole platter, though a good table fits.** These ten
   dotted, radial scratches fit in ten patches, which take 113 bytes and lose 909 sectors:

       python3 -c 'for t in range(1000): [print(t, 200 * k) for k in range(10) if (7 * t + 3 * k) % 11]' > scan
       platter pack scan --tracks 1000 --sectors 2000 --limit 128 --out table

   `pack` saves one patch, in 23 of its 128 bytes, and loses 1,791,909 of the 2,000,000 sectors. `--refit`
   brings that down to 905, but doesn't always help. Take thirty scratches of slope 0.7, 40 sectors apart
   on 10,000 tracks, with a tenth of their sectors missing. At a limit of 512 they lose 19.7 million sectors,
   and 17.4 million with `--refit`. Thirty streaks would fit, and lose about 330,000. Ten unevenly spaced
   scratches packed well. No merge was seen to break rule 3, but README.md only warns of such losses with
   more partners. Is that acceptable?
2. **A scan that's overwritten in place while it's read is packed as a mix of the two,** with exit 0.
   The second half of a file of 6 million lines was overwritten 10 ms into the run, and the table had the
   old first half and the new second. README.md names the gap. A file that's cut meanwhile is refused, and
   one that's renamed over is read as it was. Should any change to the file be refused?
