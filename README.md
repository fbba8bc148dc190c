# Which Districts Nest

Precincts, wards, school zones and council districts have boundaries that only sometimes agree. `nest`
is a command for the election staff who have to keep them straight. You give it a table that assigns
each street segment to one district of every kind. It finds which kinds fit inside which, draws that
hierarchy as an SVG picture, and points to the rows that keep one kind from fitting inside another.

## A first run
The file examples/town.csv has nine street segments and three kinds of district.

    Street,Precinct,Ward,School zone
    Alder St,101,1,Adams
    Birch St,101,1,Adams
    Cedar St,101,1,Brook
    Dock St,102,1,Brook
    Elm St,102,1,Brook
    Fir St,103,2,Adams
    Gale St,103,2,Adams
    Hill St,104,2,Brook
    Ivy St,104,2,Brook

Build the program, and ask for its report on that table.

    stet build -o nest
    ./nest examples/town.csv --text

It prints this.

    Address columns
      Street

    Kinds of district
      Precinct: 4 districts
      Ward: 2 districts
      School zone: 2 districts

    Equivalent kinds
      none

    Solid links
      Precinct nests in Ward

    Near misses
      1. Precinct almost nests in School zone. 1 of 4 districts doesn't fit, by 1 segment.
        Precinct 101 is split
          2 segments in School zone Adams
          1 segment in School zone Brook
            Cedar St (row 4)

    Blank assignments
      none

Every precinct lies within exactly one ward, so precincts **nest** in wards, and the two kinds have a
**solid link**. Precincts would nest in school zones too, but for one segment, so that pair is a
**near miss**. Without `--text`, the program draws the same findings as a picture, which any browser opens.

    ./nest examples/town.csv -o town.svg

For a larger table to try, use examples/riverton.csv.

## From a near miss to the row that needs checking
1. Find the near miss by its number. That's the same on its dashed link in the picture, on its panel
   below the diagram, and in the report.
2. Read which districts don't fit. Above, Precinct 101 is split. Its first line is its **main part**,
   which is in School zone Adams, and the segments that lie elsewhere are its **strays**.
3. Open the table at each stray's row, which here is row 4, for Cedar St. Rows are numbered as a
   spreadsheet numbers them, counting the headings and any rows that are left out.
4. Check that row against your maps. If Cedar St belongs in Adams, correct it and run the command again,
   and the near miss becomes a solid link.

A stray is only a place to look. The boundary may really cross there, and two near misses can disagree
about where a segment belongs.

The picture names only the first few strays of each part, and the report has them all. To sort them and
tick them off in a spreadsheet, save them as a list.

    ./nest examples/town.csv -o town.svg --strays strays.csv

The file strays.csv then holds this.

    Near miss,District,Row,Address,Stray in,Main part
    1,Precinct 101,4,Cedar St,School zone Brook,School zone Adams

## Blank cells
A cell is **blank** if it's empty or only whitespace. A blank is never a district, and a district that
has only blanks for a larger kind lies in none of that kind's districts. The report lists every blank.
With a picture, they're counted in their boxes, in a panel and on standard error. A kind that's blank on
every segment is reported and left out.

A blank can mean two things. Some kinds cover only part of the map, as cities do, and there a blank
means "outside". The program calls such a kind **partial**, and takes a kind to be partial if it's blank
on more than one segment and on more than 5% of all segments, whatever the options. A ward lies within a
city only if all of its segments are assigned to that city, and in a near miss those outside are strays.
Any other kind's blanks mean "unknown", and can't split a district.

A table can't say which of the two a blank means, so that rule has a limit. A city that covers at
least 95% of the segments, or all but one, isn't partial, and its county can seem to nest in it or
share its box. Fill in the rest with a name such as "Outside" to prevent that. And a kind with more
forgotten cells than that is taken as partial, so it can lose solid links until they're filled in.

## The picture
- A **box** is a kind of district. Equivalent kinds, which divide the map in the same way, share one.
  The longest chain of links runs down the middle.
- A **solid link** means that every smaller district lies within exactly one larger district. A
  single exception prevents it. Links that others imply are left out.
- A **dotted link** is a **local link**, as in "Precinct nests in Ward where there is one". The larger
  kind is partial, and each smaller district lies within one of its districts or wholly outside them
  all, with some of each. A single exception prevents it, for any kind in either box. One is left out
  if solid links lead from its smaller box to another with a dotted link to the same larger box. Such
  a chain doesn't always mean a local link, since blanks can hide a crossing.
- A **dashed link** is a near miss, which would hold if at most 5% of the segments were reassigned.
  That share is the **tolerance**, and `--tolerance PERCENT` changes it. It counts only the segments
  that have both kinds filled in. A single stray can make a near miss in a small table. So does any
  pair, however far off, that blanks make the solid links suggest.
- A pair with no such near miss can still almost nest "where there is one", which is a **local near
  miss**. Then a district that's wholly outside is no exception, and one that's mostly outside strays
  where it's inside.
- An **inset** is the panel that has a dashed link's number. It shows each district responsible, how
  it's split, and the first few stray segments.

The report from `--text` also has the local links and near misses that the picture leaves out because
they follow from others. It marks such a near miss as "Implied".

## The list of strays
`--strays FILE` saves the list as UTF-8 CSV. It replaces what was in the file, so keep your ticks under
another name. `--strays -` prints the list instead, and needs `--out`, which is the long form of `-o`.

There's a line for each segment that the report lists under "Near misses", in the same order, so a
segment can have several. `Stray in` is the larger district that it's in, or is like "no City". `Main
part` is where the main part of its own district lies. That's empty if the district lies in no larger one.

Cells read as in the report and aren't guarded, so a spreadsheet may take one like "=1+1" for a formula.
There's no byte order mark, so if dashes or accents look wrong, import the file as UTF-8.

## Preparing a table
The table is a UTF-8 CSV file with a row of headings. Give `-` as its name to read standard input.

### Columns
Columns with headings such as Street, From, To, Side or Segment ID make up the address, and every
other column is a kind of district. The output names the address columns. To correct that guess, use
`--kind COLUMN`, `--address COLUMN` or `--ignore COLUMN`, as often as you need.

    ./nest examples/riverton.csv --ignore "Water board" -o riverton.svg

"House" and "ST_HOUSE" are kinds, but "Post", "Unit", "High", "Road" and "House No" are taken for part of
the address, and need `--kind` to be kinds.

In a heading, a line break and any whitespace around it read as one space. Every option matches a heading
apart from case, spacing and invisible characters, and two headings that match in that way are refused.

An address's cells are joined by spaces. A number gets a dash after it instead, as in "Alder St 1–99",
if the next cell's heading has the same words, except for to, high, hi, end, last or max in place of
from, low, lo, start, first or min. So `From left,To left` and `LOW_NUM,HIGH_NUM` are ranges.

### Names that start again
Two cities' "Ward 1" are taken for one ward. If each city names its own wards, say so with
`--per Ward=City`. City is then Ward's **parent**. The option can be repeated, in any order, and it
chains, as in `--per Precinct=Ward --per Ward=City`.

A district is then its name together with its parent's district, as in "Precinct 2 of Ward 1 of City
Avon". Where the parent's blank means "outside", or it's blank everywhere, the parent's parent is used,
as in "Precinct 1 of City Corry". If none is left, "Precinct 1" stands alone, as a different district.
Where a blank met that way means "unknown", the kind is blank too, which is reported and counts towards
its being partial.

The limit is that the parent is taken on trust. A misspelt city makes a new ward, and a ward never
shows as crossing a city line, so check each kind's count of districts.

### Separators
Semicolons, tabs or bars may replace the commas. The separator is the first of tab, semicolon, bar and
comma that splits the headings into two or more cells, and the next row into as many. One inside a quoted
cell splits nothing. Empty rows are skipped, including those of only whitespace, and so are repeated
headings. If none fits, the separator is guessed from the first 20 rows. A row with too few or too many
cells is refused.

### Joined files
Files with the same headings and separator can be joined end to end. A row that's empty apart from a byte
order mark at its start is skipped like any empty row. A row in which every cell repeats its heading,
apart from case, spacing and invisible characters, is left out with a warning on standard error. A row
that has all the headings in another order is refused. The limit is that a joined file with other
headings can't be told from data, so check that they match.

## Exit codes and size
The exit code is 0 for success, even with near misses or blanks, 1 for a table that can't be used or
doesn't suit the options, 2 for a wrong command line or a file that can't be read, and 3 if the picture,
report or list can't be written. A million segments with 25 kinds take a few seconds and 500 MB if there are few
exceptions. Every exception is shown, so scattered typos, mostly blank kinds or a high tolerance can
take gigabytes.

An `--out` whose path can't be followed, such as a link to itself, may exit with 2 or 3 without saving
the list.

## What is proved, and what is only tested
A rule that's proved has been shown by Stet's prover to hold for every input. One that's only tested has
been tried on examples and on random tables.

### Proved
These rules hold for every table that's accepted, with or without `--per`.
- A cell that's empty or only whitespace becomes no district, and any other becomes the district
  that it names. With `--per`, it also counts as blank if its parent, or one further up, is unknown
  on that segment.
- A kind is left out as blank only if it's blank on every segment. It's partial exactly when it's
  blank on more than one segment and on more than 5% of them.
- With `--per`, two segments share a district exactly when they have the same name for it, and agree
  on its parent and on each one further up. Two blanks agree. So segments in different cities never
  share a ward.
- One kind is found to nest in another exactly when each of its districts lies within exactly one
  district of the other. If the larger kind is partial, none of them may have a segment outside it.
- Every kind is in exactly one box. Two kinds share a box exactly when they nest in the same kinds
  and the same kinds nest in them. So they nest in each other, and two kinds without blanks that nest
  in each other always share a box.
- Every solid link holds, for each kind in the boxes at its two ends. None is implied by the others,
  unless its boxes nest both ways.
- No nesting is lost or invented. One kind nests in another exactly when they share a box, or when
  solid links lead from the first to the second and no dashed link goes straight from the first to
  the second.
- Two boxes have a local link exactly when each kind in one nests in each kind in the other "where
  there is one". Then no smaller district crosses a boundary of the larger kind, its outer edge
  included. Every dotted link is a local link, and one is left out only as "The picture" describes.
- A near miss compares one kind from the box at each end. Its exceptions are all the districts that
  don't fit, and no others, and each is split, blank or outside in just the way that it says. In a
  local near miss, a district that's wholly outside is no exception, and at least one other is.
- If a near miss is in the report but not the picture, a drawn one shows each of its splits, and each
  of its districts that lies in no larger one. Both are local, or neither is. The drawn one may show
  them as part of a larger district, and may take the other side of a split for the strays.
- An exception's strays are exactly the segments of its district that are known to lie apart from
  its main part, or all of them if the district lies in no larger one. Choosing the main part, and
  writing the strays to the list or the report, are only tested.

It's also proved that a run which ends with exit code 1 or 2 saves nothing.

These rules go by the cells that are filled in. They pass over a segment where the smaller kind is
blank, or where the larger kind's blank means "unknown", so a blank can hide a split. The proofs start
from the cells that the CSV reader gives, and stop at what's found, before it's laid out or written.
They rely on the claims of Stet's libraries, and don't rule out a panic.

### Only tested
- Reading the table is only tested. That covers choosing the separator, splitting the file into rows and
  cells, which tables are accepted, which rows are left out as empty or as repeated headings, which
  columns are kinds, and the tidying of spaces and accents in names.
- Tests check how a wrapped heading reads, how options are matched to headings, and that a dash in an
  address joins the two ends of one range.
- Tests check how `--per` is split, when it's refused, and the words that name a district with its parent's.
- A slow model checks, on random tables, that every near miss is found, local or not, for each kind in a
  merged box too. It also checks the tolerance, the counts of segments, which part of a split is its main
  one, and that a local link or a near miss which follows from another does get left out.
- Tests check that the tolerance changes only the near misses, that a box's kinds are all partial or
  none, and that spaces and invisible characters can't make two districts look alike.
- The layout is only tested, as is whether the picture and the report show what was found, including
  every blank. Pictures of random tables are read back from their shapes, and compared with that model.
- Lists of random tables are compared with their reports, to check that the list of strays has the
  report's lines, words and order. Its quoting is tested too.
- Tests check that `--strays` leaves the picture and the report the same, and is refused if it leads to
  the same file or pipe.

### Checked on each run
Each run checks that neither `--out` nor `--strays` is the table's file, or holds the same bytes.
It's proved that no file is written before both checks have passed for it, and the checks themselves
are only tested. A pipe that changes the table hides where it came from, so
`sort t.csv | nest - -o t.csv` does replace t.csv, as does the shell's own `> t.csv`.
