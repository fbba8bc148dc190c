# Reviews

## 2027-01-09, at a57ae79
Two bugs, both at the edges. None was found in the nesting, the near misses or the list of strays.

**Tried:** 4,000 random tables, with blanks, `--per` and tolerances from 0 to 100, against a model
written for this review: boxes, nesting, near misses, stray rows, the list against the report, and
well-formed SVG. Odd names, headings, separators and encodings, and files that were joined, doubled,
cut short or replaced during a run. Outputs that are links, pipes, folders, full or closed, two runs
at once, and the program's own output as its table. A million rows of 25 kinds took about 2 s, and
50,000 rows of 256 kinds about 4 s. One picture with every sort of link was looked at in a browser.
**Not tried:** files and folders that the user has no permission for, since the review ran as root.

### Bugs
1. **Joining files that begin with a byte order mark and an empty row invents a segment, and can
   lose a solid link.** That's a sheet with an empty first row, saved as "CSV UTF-8".

       printf '\357\273\277,,\nPrecinct,Street,Ward\n1,Ash,A\n2,Bay,A\n' > a.csv
       printf '\357\273\277,,\nPrecinct,Street,Ward\n3,Elm,B\n4,Fir,B\n' > b.csv
       cat a.csv b.csv | nest - --text --strays s.csv

   *Right:* 4 precincts, "Precinct nests in Ward", no blanks and no strays. README.md says that files
   can be joined, and NOTES.md that empty rows are skipped. Each file alone gives that link, and so
   does the join without the marks.
   *Seen:* exit 0, with 5 precincts, no solid link, and a near miss in which `Precinct "<U+FEFF>"` has
   no Ward. Row 5 is reported as blank and listed as a stray. With Street first, each later file adds
   a segment that's blank in every kind, and three such small files made every kind partial. If the
   first line is wholly empty, the join is refused: "row 5 has 1 cell".

2. **If the path of `--out` can't be looked up, the list isn't saved, and the exit code can be 2.**

       ln -s loop loop
       nest examples/riverton.csv -o loop --strays s.csv

   *Right:* exit 3, with s.csv saved. README.md gives 3 for a picture that can't be written, and
   NOTES.md says that the other output still is. That's what happens for `-o no/such/folder`, and with
   the two swapped, as in `--strays loop`.
   *Seen:* exit 2 and no s.csv, and the same for a name of 300 letters. With the table piped in, the
   exit code is 3, but there's still no s.csv.

### For the owner to decide
Each was tried, and all but the first are known limits.
- **Joined files whose columns are in a different order are mixed up without warning.** After
  `Street,Precinct,Ward`, a row `Street,Ward,Precinct` is taken for a segment, and that file's wards for
  precincts. The run exits 0, loses the solid link and lists false strays. README.md only asks for "the
  same columns". Should such a row be refused?
- **A pipe that changes the table lets an output replace it.**
  `grep -v Alder t.csv | nest - --strays t.csv` leaves just the list in t.csv. Also,
  `--strays - >> t.csv` appends to the table, though `--strays /dev/stdout >> t.csv` is refused. Should
  an existing file be replaced only if it looks like one of this program's outputs?
- **The tolerance is stricter than README.md says for a kind with many blanks.** With wards on 40 of 100
  segments, 3 strays give no near miss and no line in the list. README.md says "5% of the segments",
  while NOTES.md and the program count only those where both kinds are filled in.
- **The list can give opposite advice.** Precinct 1 has 2 segments in school zone Brook and 1 in Adams,
  and its ward is otherwise in Adams. The drawn near miss moves the 2 to Adams, and the implied one
  moves the 1 to Brook. Someone who acts on every line leaves the precinct split.
- **Up to 5% of blanks can hide a boundary.** A city on 38 of 40 segments gives "City = County". A
  precinct with a ward on just 1 of its 5 segments, in a table of 100, still gets a solid link. The
  blanks are reported.
- **`--per Ward=City` hides a misspelt city.** One "Avno" for "Avon" adds a ward, with no near miss.
- **An address such as `=1+1` goes into the list as it is,** as NOTES.md's open question says.
