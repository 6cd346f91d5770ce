# Reviews

## 2027-01-09, at 5096171
One bug was found, in a rare case. None was found in the marks, the tallies, the table or the ranges.

### Bug: `--out` destroys notes that were saved as UTF-16
Windows saves text this way from Notepad's "Unicode" and from `>` in Windows PowerShell. Here the
picture's name is forgotten, so the shell makes `week1.txt` the output:

    printf '\377\376' > week1.txt
    printf 'plant Pea\nleaves alternate\ndate 2027-03-01\nsoil: stem main\n' | iconv -t UTF-16LE >> week1.txt
    printf 'plant Pea\nleaves alternate\ndate 2027-03-08\nsoil: stem main\n' > week2.txt
    tmp/main -o week*.txt

- **Right:** exit with 2 and leave `week1.txt` alone. NOTES.md says that `--out` never replaces a file
  with a `plant` line, nor one that it can't read.
- **Seen:** it exits with 0 and says nothing. `week1.txt` is now an SVG, and its notes are gone.
- The same file is spared if a comment comes before its `plant` line. A Latin-1 file with a no-break
  space after `plant` is destroyed too.

### For the owner to decide
Each of these is allowed by README.md or NOTES.md, but could hurt a user. All exit with 0 and no warning.

1. **A plain date that's incomplete sheds the rest of the plant.** Forget the word `changes`, and all
   that isn't listed then or later is shed, even if the date has no `soil:` line. A file that's cut
   short does the same: the first 38 lines of examples/greenhouse.txt give 26 `shed` rows for the
   basil, where the whole file gives 2. Should a plain date that has organs need its `soil:` line?
2. **A slip in a name makes a second organ or plant.** `l1` for `L1` is one leaf shed and another new.
   `plant Pea # moved` starts a plant called "Pea # moved", if that week's notes repeat `leaves`.
3. **`--from` keeps room for branches that were lost before the range.** After a 20-joint shoot is cut,
   a later date with one leaf is 1,442 pixels tall, against 322 for that plant alone. Is that good
   enough for a report? The key also keeps every picture at least 1,106 pixels wide.
4. **An option that's given twice takes its last value.** `--from bad --from 2027-03-08` is accepted.
5. **A name such as `=1+1` goes into the table as it is,** where a spreadsheet may run it as a formula.
6. **`--out` replaces notes that have no `plant` line,** such as a week that's only ever joined on by `cat`.
7. **Very long series take a lot of memory.** One plant with a new shoot every day for four years took
   36 s and 4.8 GB, for a 1.6 GB picture. Its last date alone took 10 s and 49 MB.

### What was tried
- 20,000 random plants with plain and short dates, loss lines, gaps, shuffled lines and random ranges,
  against a model written for this review from README.md's rules. All agreed on refusals, rows, panels'
  dates, marks, tallies and the highest numbered line, and no organ moved between panels.
- 5,000 more with no range, against the program from before ranges (0ae4d0a). Pictures, tables and
  messages were the same, byte for byte.
- Malformed, extreme and missing dates in the options. Markup, quotes, control characters and
  non-characters in names. Odd joint numbers, and stems called `soil`.
- The same file twice, a file cut short, the output piped back in, closed streams, and `--out` through
  links, to a folder, and with a refused range.
- Pictures in a browser: the example, regrowth at a cut, a cut main stem and a plant that comes up late.

## 2027-01-09, at eb78a6d
A second review, of what the first left out. One more bug was found, again in a rare case. None was
found in the drawn shoots, in sides and angles, or in failed writes. The `--out` bug above is still there.

### Bug: a week that's added as UTF-16 has its names garbled, with no warning
Windows PowerShell's `>>` adds text to a file this way, with no byte-order mark.

    printf 'plant Pea\nleaves alternate\ndate 2027-03-01\nsoil: stem main\nmain 1: leaf Л1\n' > pea.txt
    printf 'date 2027-03-08\r\nsoil: stem main\r\nmain 1: leaf Л1\r\n' | iconv -f UTF-8 -t UTF-16LE >> pea.txt
    tmp/main --table pea.txt

- **Right:** `Л1` is seen on both dates, or else the notes are refused with "this isn't UTF-8", as they
  are if the leaf is called `é1`. The leaf is listed on both dates, so it can't have been shed.
- **Seen:** it exits with 0 and says nothing. On 2027-03-08, `Л1` is shed, and a leaf called `1` is new.
  The picture shows the same.
- `Łodyga` becomes `Aodyga`. In a file that's all UTF-16 with no mark, `plant Горох` becomes `>@>E`.
  An ASCII name such as `L1` comes out right, so the habit can seem to work.

### For the owner to decide
These go on from the list above. README.md and NOTES.md allow them, or don't say.

8. **A stem can't be topped.** Pinch a basil above joint 2, and write `cut:` for all that was on joints
   3 to 5. The main stem is still drawn up to joint 5, as seen, on every later date. A loss line can
   only take the whole stem. Should there be a way to cut one above a joint?
9. **A joint counts all that it ever bore, even what was never there together.** On an alternate plant,
   a leaf that replaces a shed one at joint 3 goes on the other side, so joints 2, 3 and 4 all have
   their leaves on one side. A joint with just a leaf and a shoot is drawn as "one crowded joint" if
   it gains a bud on a later date, and the stem goes on above it.
10. **One seed that never comes up stops the whole run.** A plant whose dates are all empty is refused
    for having no main stem, so the other plants get no picture until it's taken out.
11. **`cat` can give one plant's week to another.** If a file ends in a comment with no line break, the
    next file's `plant` line joins that comment. Its lists then go to the plant before, with no warning
    if they fit. Naming the files as arguments is safe.
12. **`--out` replaces notes that are headed `Plant Pea`,** with a capital, as in item 6.

### What was tried
- 5,000 random plants of 10 to 300 organs, with the SVG read back by an XML parser and measured. No
  curves crossed, came within an organ's reach of another joint, or leaned over 45 degrees. Nothing
  moved between dates, and sides, axils and the 22 degrees were as NOTES.md says.
- 60,000 short notes with contradictions, loops and clashing loss lines, a third of them with damaged
  bytes. None panicked, every refusal gave a line and printed nothing else, and every picture was
  well-formed XML. Refusals of undamaged notes named a line that has the organ at fault.
- A full disk, a write that fails halfway, 16 runs saving to one file at once, named pipes, hard, dangling
  and looping links, roundabout paths to the notes, odd file names, mistyped options and 3,000 files.
- 200 shoots of 200 leaves (0.1 s), and four years of daily flowers that come and go (19 s and 4.2 GB,
  as in item 7). Replacing a 412 MB picture with a small one took 1.6 s and 1.3 GB.
- Pictures in a browser: a topped plant, a truss of flowers, a replaced leaf, a Hebrew name and a bush
  with 260 branches.
