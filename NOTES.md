# Notes

## Open questions
- **Which merges are candidates?** The spec doesn't say. Pricing every pair of shapes is too slow for
  a large scan, so each shape is paired with its nearest few.
- **What is the "quick lookup"?** It's taken to be a command that answers from the packed table alone.
  Its index is built when the table is read, so it takes none of the table's bytes.
- **Does every track have the same number of sectors?** It's taken to. There are no zones.

## Rules that must always hold
1. Every bad sector is covered by the table, even in a scratch that wraps past the start of a track.
2. The table is never larger than its byte limit.
3. Each merge is the candidate that loses the fewest good sectors per byte saved.
4. The reported loss is exactly the number of good sectors that the table covers.
5. No good sector is given up once the table fits.
6. A lookup says that a sector is covered exactly when one of the table's shapes covers it.
7. A damaged table or scan is refused, and never read as a platter with fewer flaws.
