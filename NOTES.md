# Notes

## Open questions
None.

## Rules that must always hold
1. An organ is drawn in the same place on every date, and a branch keeps its angle and its bends.
2. Organs are drawn along each stem in the order of their recorded joints.
3. An organ that's seen later is never marked shed or cut, even if that's after `--until`, and nothing that's still there hangs from a lost stem.
4. A side branch's order is exactly one more than its parent's, and the tally counts each standing branch once.
5. Shoots never cross, no organ covers one at another joint, and none hides one at its own.
6. Notes that contradict each other are refused with the line at fault. No organ is dropped or moved to make them fit.
7. On a short date, an organ is lost only if a loss line takes it, and what a loss line takes never stands again.
8. A plant with nothing overlooked gives the same picture and table, whether its later dates are listed in full or as `changes` with `shed` lines, so long as both name a joint's new organs in the same order.
9. The table and the picture agree on every organ and tally.
10. Every date in the range of `--from` and `--until` is shown once, in order, and no other is.
11. Without those options, every picture and table is byte for byte as it was before they were added, except as the rules below require.
12. `--out` replaces nothing but an empty file, a picture or a table, and never a file that the run reads.
13. No organ is shed just for being left off a list that has no `soil:` line, unless that date is empty.
14. Notes with a zero byte in them are refused.
15. A seed that hasn't come up gets its row, and doesn't keep other plants from being drawn.

## Other rules
- Places are the same across the dates of one picture. Adding a later list may move things in the next picture.
- `--from` only takes panels away from a plant's row. Its places, its height and its tally's lines are still those that its earlier dates need.
- Panels' width and the bars' scale go by the plants that are shown, on their dates up to `--until`.
- With a range, notes that have no plants at all are refused as having no date in the range.
- Each plant has its own dates.
- Nothing is marked new on a plant's first date.
- In notes that are accepted, an organ that a plain date leaves off is shed then, unless a later list or loss line shows that it still stood. A gap of any length counts as unobserved.
- An organ that a plain date left off for good stays shed there, even if its stem is cut later.
- A stem that's left off a plain date that has organs on it is unobserved, even if it's never listed again.
- Unobserved branches count in the tally. Shed and cut ones don't.
- A plant's other mistakes are reported ahead of a date that needs its `soil:` line.
- A new name at the joint of a missing organ isn't queried, so `l1` for `L1` on a plain date is one organ shed and another new.
- Of two loss lines that clash, the later by the calendar is refused, or on one date the one that's read later.
- The table has names as they're written, even if a spreadsheet would take one for a formula.
- Two lists for the same plant and date are joined, and an organ that's in both is refused.
- Only a bud changes its kind, and never into a leaf. A flower that drops is shed.
- A stem that's first known from what grows on it is both new and unobserved then, and isn't new again when it's listed.
- The notes don't say which side an organ is on. Alternate leaves change sides with each joint number, and a leaf at a shoot's joint 1 faces away from its parent.
- Two leaves at one joint face each other even on an alternate plant, as seed leaves do.
- At a joint, the first bud, flower or shoot to be seen sits above the first leaf, and so on. Those first seen on the same date go in the order that they're written. A joint with more than fits is drawn as a thick stretch of stem.
- A joint counts all that it ever bore, even what was never there together. So a leaf that replaces a shed one goes on the other side.
- A shoot, and the bud that it grows from, set out at least 22 degrees from their stem.
- No internode leans more than 45 degrees, so joints are further apart in height where shoots have far to go sideways.
- Up to five bare joints in a row are drawn. A longer run is shown as a break in the stem. A stem's first joint is always drawn, and a bare stem ends there.
- Orders above 5 reuse the colors of orders 2 to 5.
- A lost branch fades with all that it bore, and from the next date leaves just one mark, whose shape says whether it was shed or cut.
- A new flower's glow is as plain as a new leaf's.
- Notes are read as they look. Any run of spaces, of any kind, is one space, and any kind of line break ends a line. Invisible characters other than a zero byte are dropped, even from a plant's title, and it doesn't matter how an accent was typed. Capitals do matter.
- An organ can't be called `plant`, `leaves` or `date`, begin with `#`, or have a colon or a comma in its name.
- A comment has to have a line to itself, so `plant Pea # moved` names a plant "Pea # moved".
- An option that's given twice takes its last value.
- Only the first mistake is reported, and then no picture or table is written.
- `--out` goes by a file's very first bytes. So it keeps a table that was saved again with a byte-order mark, CR LF or more columns, and an SVG that begins with `<?xml`. Nor does it replace a file that it can't read.
- A refused `--out` is reported ahead of any mistake in the notes.
- `--out` knows standard output and standard error by their usual names, such as `/dev/stdout` and `/dev/fd/1`, or by a link straight to one. If the stream goes to a file, it adds to that, unless the file has a `plant` line.
