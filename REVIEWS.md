# Reviews

## 2027-01-09, at a57ae79
Two bugs, both at the edges. None was found in the nesting, the near misses or the list of strays.

**Tried:** 4,000 random tables, with blanks, `--per` and tolerances from 0 to 100, against a model
written for this review: boxes, nesting, near misses, stray rows, the list against the report, and
well-formed SVG. Odd names, headings, separators and encodings, and files that were joined, doubled,
cut short or replaced during a run. Outputs that are links, pipes, folders, full or closed, two runs
at once, and the program's own output as its table. A million rows of 25 kinds took about 2 s, and
50,000 rows of 256 kinds about 4 s. One picture with every sort of link was looked at in a browser.
**Not tried:** files and folders that the user has no permission for, since the review ran as root.

### Bugs
1. **Joining files that begin with a byte order mark and an empty row invents a segment, and can
   lose a solid link.** That's a sheet with an empty first row, saved as "CSV UTF-8".

       printf '\357\273\277,,\nPrecinct,Street,Ward\n1,Ash,A\n2,Bay,A\n' > a.csv
       printf '\357\273\277,,\nPrecinct,Street,Ward\n3,Elm,B\n4,Fir,B\n' > b.csv
       cat a.csv b.csv | nest - --text --strays s.csv

   *Right:* 4 precincts, "Precinct nests in Ward", no blanks and no strays. README.md says that files
   can be joined, and NOTES.md that empty rows are skipped. Each file alone gives that link, and so
   does the join without the marks.
   *Seen:* exit 0, with 5 precincts, no solid link, and a near miss in which `Precinct "<U+FEFF>"` has
   no Ward. Row 5 is reported as blank and listed as a stray. With Street first, each later file adds
   a segment that's blank in every kind, and three such small files made every kind partial. If the
   first line is wholly empty, the join is refused: "row 5 has 1 cell".

2. **If the path of `--out` can't be looked up, the list isn't saved, and the exit code can be 2.**

       ln -s loop loop
       nest examples/riverton.csv -o loop --strays s.csv

   *Right:* exit 3, with s.csv saved. README.md gives 3 for a picture that can't be written, and
   NOTES.md says that the other output still is. That's what happens for `-o no/such/folder`, and with
   the two swapped, as in `--strays loop`.
   *Seen:* exit 2 and no s.csv, and the same for a name of 300 letters. With the table piped in, the
   exit code is 3, but there's still no s.csv.

### For the owner to decide
Each was tried, and all but the first are known limits.
- **Joined files whose columns are in a different order are mixed up without warning.** After
  `Street,Precinct,Ward`, a row `Street,Ward,Precinct` is taken for a segment, and that file's wards for
  precincts. The run exits 0, loses the solid link and lists false strays. README.md only asks for "the
  same columns". Should such a row be refused?
- **A pipe that changes the table lets an output replace it.**
  `grep -v Alder t.csv | nest - --strays t.csv` leaves just the list in t.csv. Also,
  `--strays - >> t.csv` appends to the table, though `--strays /dev/stdout >> t.csv` is refused. Should
  an existing file be replaced only if it looks like one of this program's outputs?
- **The tolerance is stricter than README.md says for a kind with many blanks.** With wards on 40 of 100
  segments, 3 strays give no near miss and no line in the list. README.md says "5% of the segments",
  while NOTES.md and the program count only those where both kinds are filled in.
- **The list can give opposite advice.** Precinct 1 has 2 segments in school zone Brook and 1 in Adams,
  and its ward is otherwise in Adams. The drawn near miss moves the 2 to Adams, and the implied one
  moves the 1 to Brook. Someone who acts on every line leaves the precinct split.
- **Up to 5% of blanks can hide a boundary.** A city on 38 of 40 segments gives "City = County". A
  precinct with a ward on just 1 of its 5 segments, in a table of 100, still gets a solid link. The
  blanks are reported.
- **`--per Ward=City` hides a misspelt city.** One "Avno" for "Avon" adds a ward, with no near miss.
- **An address such as `=1+1` goes into the list as it is,** as NOTES.md's open question says.

## 2027-01-09, second review, at 64d18a8
Three more bugs, all in reading unusual tables. The code hasn't changed since the review above. None
was found in the nesting, the near misses, the layout or the saving of files.

**Tried,** where that review didn't look:
- The shapes in about 3,000 random pictures, and in 36 of made-up counties with up to 236 links:
  overlaps, links through boxes, the trunk, and each number's place on its link. One with long, Hebrew
  and wrapped names was looked at in a browser.
- The same random tables with their rows and columns shuffled, and with each separator. Also 9,040 near
  misses corrected as the list says, to see whether they then hold. All but 51 did: see the third point.
- Headings and separators as other programs export them, odd options and paths, a closed or full
  standard error, and a limit on file size. Interrupting a save left the old files whole, and a
  hidden temporary file beside them.
- Size: 1,106 dashed links took 3 s, 600 partial kinds on 10,000 rows 21 s, and a million rows with
  five chained `--per`s 5 s and 500 MB.

**Not tried:** files without permission, since this review also ran as root.

### Bugs
1. **Commas in the headings can get a table with another separator split at its commas.** It's then
   misread without warning, or refused. A spreadsheet needn't quote commas in such a file.

       printf 'Precinct, 2022;Ward, 2022\nAvon, 1;Avon, North\nAvon, 2;Avon, North\n' | nest - --text
       printf 'Street, side;Precinct, 2022;Ward, 2022\nOak St, odd;1;A\n' | nest - --text

   *Right:* the first gives two kinds, and "Precinct, 2022 nests in Ward, 2022", as it does with commas
   between quoted cells. The second is accepted. README.md says that semicolons, tabs or bars may
   replace the commas.
   *Seen:* the first exits 0 with the kinds "Precinct", "2022;Ward" and "2022", and the solid link
   "2022;Ward nests in Precinct = 2022". The second exits 1 with "row 2 has 2 cells, but the row of
   headings has 4", as it does with 200 rows, or with tabs or bars. No option sets the separator.

2. **An address shows a range that isn't in the table, if both low ends come before the high ends.**

       printf '%s\n' 'Street,From left,From right,To left,To right,Precinct,Ward' \
         Ash,1,2,9,8,1,A Oak,101,102,199,198,1,B Elm,1,2,9,8,2,B | nest - -o t.svg --strays -

   *Right:* "Oak 101–199 102–198", as when each To follows its From, or else the four numbers with no
   dash. Staff use the address to find the segment.
   *Seen:* "Oak 101 102–199–198" and "Elm 1 2–9–8", and the picture's insets do the same. The row
   numbers are right.

3. **A table with bars is read as one column if its first line is only a space.**

       printf ' \nStreet|Precinct|Ward\nOak|1|A\nElm|2|A\n' | nest - --text

   *Right:* "Precinct nests in Ward", as with commas or semicolons, or with no space on that line.
   NOTES.md says that empty rows are skipped, and that whitespace is blank.
   *Seen:* exit 0, with the one kind "Street|Precinct|Ward" and no links.

### For the owner to decide
Each was tried. The first four follow from rules that README.md or NOTES.md gives.
- **`--per` hides an annexation.** Three of a rural precinct's ten segments are in Avon, with no ward.
  Without `--per`, and with `--tolerance 10`, they're a local near miss. With README.md's
  `--per Precinct=Ward --per Ward=City` they become a new precinct, the picture says that precincts nest
  in cities where there is one, and nothing is listed as a stray.
- **A solid link and then a dotted one can mislead, with no dashed link to say so.** Of 100 segments,
  Avon has the first 20, except two of Precinct 0's whose ward is blank too. The picture has Precinct in
  Ward, and Ward in City where there is one. Neither it nor the report shows that Precinct 0 crosses
  the city line. A chain of solid links that misleads would get a dashed link.
- **Correcting a local near miss can make the picture worse.** City is blank on 6 of 100 segments: one
  whole precinct, and one stray. Fill in that stray as listed, and City stops being partial. There's
  no dotted link, but a new solid "County nests in City", and five new strays. In all 51 random cases,
  the larger kind likewise stopped being partial.
- **A higher tolerance can reverse the list's advice.** Avon has 91 of 100 segments, and just 1 of the
  last precinct's 10. At 5 the list takes that one out of Avon. At 10 it puts the other nine in.
- **"High" is taken for part of the address,** as in `Elementary,Middle,High`, and so are "Road" and the
  "House No" beside "Senate No". The output names them as address columns, but README.md only warns of
  "Post" and "Unit".
- **A heading that's wrapped in its cell shows as "School�zone" throughout,** and
  `--per "School zone=City"` or `--ignore "School zone"` says that there's no such column. `--ignore`
  says the same of a heading with a no-break space. Should options match headings as they look?
- **"School zone" and "SchoolZone" are accepted as two columns,** though NOTES.md says that headings
  which differ only in spacing are refused, and one counts as a repeat of the other in joined files.
