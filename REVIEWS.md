# Reviews

## 2027-01-09, at 5096171
One bug was found, in a rare case. None was found in the marks, the tallies, the table or the ranges.

### Bug: `--out` destroys notes that were saved as UTF-16
Windows saves text this way from Notepad's "Unicode" and from `>` in Windows PowerShell. Here the
picture's name is forgotten, so the shell makes `week1.txt` the output:

    printf '\377\376' > week1.txt
    printf 'plant Pea\nleaves alternate\ndate 2027-03-01\nsoil: stem main\n' | iconv -t UTF-16LE >> week1.txt
    printf 'plant Pea\nleaves alternate\ndate 2027-03-08\nsoil: stem main\n' > week2.txt
    tmp/main -o week*.txt

- **Right:** exit with 2 and leave `week1.txt` alone. NOTES.md says that `--out` never replaces a file
  with a `plant` line, nor one that it can't read.
- **Seen:** it exits with 0 and says nothing. `week1.txt` is now an SVG, and its notes are gone.
- The same file is spared if a comment comes before its `plant` line. A Latin-1 file with a no-break
  space after `plant` is destroyed too.

### For the owner to decide
Each of these is allowed by README.md or NOTES.md, but could hurt a user. All exit with 0 and no warning.

1. **A plain date that's incomplete sheds the rest of the plant.** Forget the word `changes`, and all
   that isn't listed then or later is shed, even if the date has no `soil:` line. A file that's cut
   short does the same: the first 38 lines of examples/greenhouse.txt give 26 `shed` rows for the
   basil, where the whole file gives 2. Should a plain date that has organs need its `soil:` line?
2. **A slip in a name makes a second organ or plant.** `l1` for `L1` is one leaf shed and another new.
   `plant Pea # moved` starts a plant called "Pea # moved", if that week's notes repeat `leaves`.
3. **`--from` keeps room for branches that were lost before the range.** After a 20-joint shoot is cut,
   a later date with one leaf is 1,442 pixels tall, against 322 for that plant alone. Is that good
   enough for a report? The key also keeps every picture at least 1,106 pixels wide.
4. **An option that's given twice takes its last value.** `--from bad --from 2027-03-08` is accepted.
5. **A name such as `=1+1` goes into the table as it is,** where a spreadsheet may run it as a formula.
6. **`--out` replaces notes that have no `plant` line,** such as a week that's only ever joined on by `cat`.
7. **Very long series take a lot of memory.** One plant with a new shoot every day for four years took
   36 s and 4.8 GB, for a 1.6 GB picture. Its last date alone took 10 s and 49 MB.

### What was tried
- 20,000 random plants with plain and short dates, loss lines, gaps, shuffled lines and random ranges,
  against a model written for this review from README.md's rules. All agreed on refusals, rows, panels'
  dates, marks, tallies and the highest numbered line, and no organ moved between panels.
- 5,000 more with no range, against the program from before ranges (0ae4d0a). Pictures, tables and
  messages were the same, byte for byte.
- Malformed, extreme and missing dates in the options. Markup, quotes, control characters and
  non-characters in names. Odd joint numbers, and stems called `soil`.
- The same file twice, a file cut short, the output piped back in, closed streams, and `--out` through
  links, to a folder, and with a refused range.
- Pictures in a browser: the example, regrowth at a cut, a cut main stem and a plant that comes up late.
