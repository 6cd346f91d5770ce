# Notes

## Open questions
None.

## Rules that must always hold
1. Within one picture, an organ is drawn in the same place on every date, and a branch keeps its angle and its bends. Adding a later list may move things in the next picture.
2. Organs are drawn along each stem in the order of their recorded joints.
3. An organ that's seen later is never marked shed or cut, however long the gap, and even if that's after `--until`. Nothing that's still there hangs from a lost stem.
4. A side branch's order is exactly one more than its parent's. The tally counts each standing branch once, whether it's seen or unobserved.
5. Shoots never cross, no organ covers one at another joint, and none hides one at its own.
6. Notes that contradict each other are refused with the line at fault. No organ is dropped or moved to make them fit.
7. An organ is lost in just two ways, and never stands again. Either a loss line takes it, or it's shed by a plain date that leaves it off, and that has its `soil:` line or is empty. Such a date sheds all that it leaves off, unless a list or a loss line shows that the organ, or something on it, still stood. What it sheds stays shed, even if its stem is cut later.
8. A plant with nothing overlooked gives the same picture and table, whether its later dates are plain or are `changes` with `shed` lines, so long as both name a joint's new organs in the same order.
9. The table and the picture agree on every organ and tally.
10. Every date in the range of `--from` and `--until` is shown once, in order, and no other is.
11. `--out` replaces nothing but an empty file, a picture or a table, and never a file that the run reads or that can't be read.
    - It goes by a file's very first bytes. So it replaces anyone's file that begins with `<svg`, but keeps an SVG that begins with `<?xml`, and a table that was saved again with a byte-order mark, CR LF or more columns.
    - If standard output or standard error goes to a file, it adds to that, unless the file has a `plant` line. It knows those streams by their usual names, such as `/dev/stdout` and `/dev/fd/1`, or by a link straight to one. A link to such a link, or `/dev/fd/3`, is judged as any other file is.
12. Notes with a zero byte in them are refused.
13. A seed that hasn't come up gets its row, and doesn't keep other plants from being drawn.

## Other rules

### Reading the notes
- Notes are read as they look. Any run of spaces, of any kind, is one space, and any kind of line break ends a line. Invisible characters other than a zero byte are dropped, even from a plant's title, and it doesn't matter how an accent was typed.
- Capitals matter, and a new name at the joint of a missing organ isn't queried. So `l1` for `L1` on a plain date is one organ shed and another new.
- An organ can't be called `plant`, `leaves` or `date`, begin with `#`, or have a colon or a comma in its name.
- A comment has to have a line to itself, so `plant Pea # moved` names a plant "Pea # moved".
- Each plant has its own dates. Two lists for the same plant and date are joined.

### Options and refusals
- An option that's given twice takes its last value.
- Only the first mistake is reported, and then no picture or table is written. A refused `--out` comes ahead of any mistake in the notes, and a plant's other mistakes come ahead of a date that needs its `soil:` line.
- Of two loss lines that clash, the later by the calendar is refused, or on one date the one that's read later.
- With a range, notes that have no plants at all are refused as having no date in the range.

### The picture and the table
- A stem that's first known from what grows on it is both new and unobserved then, and isn't new again when it's listed.
- The notes don't say which side an organ is on. Alternate leaves change sides with each joint number, and a leaf at a shoot's joint 1 faces away from its parent.
- Two leaves at one joint face each other even on an alternate plant, as seed leaves do.
- At a joint, the first bud, flower or shoot to be seen sits above the first leaf, and so on. Those first seen on the same date go in the order that they're written. A joint with more than fits is drawn as a thick stretch of stem.
- A joint counts all that it ever bore, even what was never there together. So a leaf that replaces a shed one goes on the other side.
- A shoot, and the bud that it grows from, set out at least 22 degrees from their stem.
- Up to five bare joints in a row are drawn. A longer run is shown as a break in the stem. A stem's first joint is always drawn, and a bare stem ends there.
- Orders above 5 reuse the colors of orders 2 to 5.
- `--from` only takes panels away from a plant's row. Its places, its height and its tally's lines are still those that its earlier dates need.
- Panels' width and the bars' scale go by the plants that are shown, on their dates up to `--until`.
- The table has names as they're written, even if a spreadsheet would take one for a formula.
