# Which Districts Nest

Give `nest` a table that assigns each street segment to a precinct, a ward, a school zone and so on.
It finds which kinds of district fit inside which, and draws the hierarchy as an SVG picture.

    stet build -o nest
    ./nest examples/riverton.csv -o riverton.svg
    ./nest examples/riverton.csv --text
    ./nest examples/riverton.csv --tolerance 1 --ignore "Water board" > stricter.svg

## The table
It's a UTF-8 CSV file, or `-` for standard input. Semicolons, tabs or bars may replace the commas.

    Street,From,To,Precinct,Ward,School zone
    Alder St,1,99,101,1,Adams
    Alder St,101,199,101,1,Brook

Columns with headings such as Street, From, To, Side or Segment ID make up the address, and every
other column is a kind of district. The output names the address columns. To correct that guess, use
`--kind COLUMN`, `--address COLUMN` or `--ignore COLUMN`, as often as you need.

## The picture
- A **box** is a kind of district. Equivalent kinds share one. The longest chain runs down the middle.
- A **solid link** means that every smaller district lies within exactly one larger district. A
  single exception prevents it. Links that others imply are left out.
- A **dashed link** is a near miss: reassigning at most 5% of the segments would make it hold.
  `--tolerance PERCENT` changes that. The **inset** with its number shows each district responsible,
  how it's split, and the first few stray segments.
- **Blanks** are counted in their boxes, in an inset and on standard error. A blank is never a
  district, so it can't split one, and a district that has only blanks lies in none.

`--text` writes a report instead. It lists every stray and blank segment, and also the near misses
that the picture leaves out because they follow from others.

The exit code is 0 for success, even with near misses or blanks, 1 for a table that can't be used, 2
for a wrong command line or a file that can't be read, and 3 if the output can't be written. A
million segments with 25 kinds take about 7 seconds and 500 MB. A high tolerance on a table that size
takes far more, since nearly every district becomes an exception.

## How far it's checked
**Proved,** for the assignments as they were read:
- The test for nesting says yes exactly when every smaller district lies within exactly one larger
  district, with blanks counting as no district.
- Every solid link that's found holds, for each kind in the boxes at its two ends.
- Kinds share a box only if each nests in the other.

**Only tested:** reading the table; that equivalent kinds do get merged; that removing implied links
loses no nesting and leaves none spare; the near misses and their exceptions; the layout; and that
the picture and the report show what was found. Merging, links and exceptions are compared with a
slow model on random tables.

**Checked on each run:** `--out` isn't the table's file, and doesn't hold the same bytes. It's proved
that nothing is saved until both checks have passed, and that no other file is written. A pipe that
changes the table hides where it came from, so `sort t.csv | nest - -o t.csv` does replace t.csv, as
does the shell's own `> t.csv`.
