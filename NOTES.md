# Notes

## Open questions
- The spec gives no format for the notes. README.md defines one, as plain text with a line for each joint.
- Is everything new on a plant's first date? Nothing is marked new there, since there's no earlier list to compare with.
- Is an organ that's missing from the last list shed? It's marked so, and a later list that has it again turns that into unobserved.
- Does "missing once" mean one date only? A gap of any length counts as unobserved.
- What if a stem is left off a list that has organs on it? It can't have been shed, so it's marked unobserved, even if it's never listed again.
- Do unobserved branches count in the tally? They do, as they're known to be there. Shed ones don't.

## Rules that must always hold
1. An organ is drawn in the same place on every date, and a branch keeps its angle and its bends.
2. Organs are drawn along each stem in the order of their recorded joints.
3. An organ that's seen later is never marked shed, and nothing that's still there hangs from a shed stem.
4. A side branch's order is exactly one more than its parent's, and the tally counts each standing branch once.
5. Shoots never cross, and no organ covers one at another joint.
6. Notes that contradict each other are refused with the line at fault. No organ is dropped or moved to make them fit.
