# Notes

## Open questions
- The spec gives no format for the notes. README.md defines one, as plain text with a line for each joint.
- Is everything new on a plant's first date? Nothing is marked new there, since there's no earlier list to compare with.
- Is an organ that's missing from the last list shed? It's marked so, and a later list that has it again turns that into unobserved.
- Does "missing once" mean one date only? A gap of any length counts as unobserved.
- What if a stem is left off a list that has organs on it? It can't have been shed, so it's marked unobserved, even if it's never listed again.
- Do unobserved branches count in the tally? They do, as they're known to be there. Shed ones don't.
- Should a date with nothing under it be skipped? It's taken to mean that nothing was seen, so a heading that's typed ahead for next week marks the whole plant shed.
- Should a new name at the joint of a missing organ be queried? A slip such as `l1` for `L1` is drawn as one organ shed and another new, as it can't be told from regrowth.

## Rules that must always hold
1. An organ is drawn in the same place on every date, and a branch keeps its angle and its bends.
2. Organs are drawn along each stem in the order of their recorded joints.
3. An organ that's seen later is never marked shed, and nothing that's still there hangs from a shed stem.
4. A side branch's order is exactly one more than its parent's, and the tally counts each standing branch once.
5. Shoots never cross, no organ covers one at another joint, and none hides one at its own.
6. Notes that contradict each other are refused with the line at fault. No organ is dropped or moved to make them fit.

## Other rules
- Places are the same across the dates of one picture. Adding a later list may move things in the next picture.
- Each plant has its own dates.
- Two lists for the same plant and date are joined, and an organ that's in both is refused.
- Only a bud changes its kind, and never into a leaf. A flower that drops is shed.
- A stem that's first known from what grows on it is both new and unobserved then, and isn't new again when it's listed.
- The notes don't say which side an organ is on. Alternate leaves change sides with each joint number, and a leaf at a shoot's joint 1 faces away from its parent.
- Two leaves at one joint face each other even on an alternate plant, as seed leaves do.
- At a joint, the first bud, flower or shoot to be seen sits above the first leaf, and so on. Those first seen on the same date go in the order that they're written. A joint with more than fits is drawn as a thick stretch of stem.
- A shoot, and the bud that it grows from, set out at least 22 degrees from their stem.
- No internode leans more than 45 degrees, so joints are further apart in height where shoots have far to go sideways.
- Up to five bare joints in a row are drawn. A longer run is shown as a break in the stem. A stem's first joint is always drawn, and a bare stem ends there.
- Orders above 5 reuse the colors of orders 2 to 5.
- A shed branch fades with all that it bore, and from the next date leaves just one cross.
- Notes are read as they look. Any run of spaces, of any kind, is one space, and any kind of line break ends a line. Invisible characters are dropped, even from a plant's title, and it doesn't matter how an accent was typed. Capitals do matter.
- An organ can't be called `plant`, `leaves` or `date`, begin with `#`, or have a colon or a comma in its name.
- Only the first mistake is reported, and then no picture is written.
- `--out` never replaces a file of notes: one that the command reads, or any with a `plant` line. Nor does it replace a file that it can't read.
