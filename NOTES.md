# Notes

## Open questions
- **Does one blank cell prevent a solid link?** Here it doesn't. If a precinct's segments say
  "Ward 2", "Ward 2" and nothing, it lies in one ward, since counting the blank against it would
  treat the blank as a second ward. A precinct whose ward is blank on *every* segment lies in no
  ward, so it does prevent the link. If a blank means "outside the city" and not "unknown", the
  table should say so with a name.
- **What about a kind that covers only part of the map?** The rule above serves it badly. Add a
  lighting district on the example's first 3 segments, blank elsewhere, and the picture says that
  County nests in Lighting, which nests in Polling place. It then takes 70 dashed links, in place of
  2, to correct what those suggest. The alternative is that any blank in the larger kind prevents a
  solid link. That ends all such chains, but one forgotten cell would turn a solid link dashed.
- **How near is a near miss?** The spec gives no number. Here, reassigning at most 5% of the
  segments would make the nesting hold, and the user can change the percentage. A district that
  lies in no larger one counts all of its segments, though filling in one would be enough. So if one
  of ten equal precincts has no ward, precincts and wards get no link at all. Counting one segment
  would draw that link, and also many from kinds that are mostly blank.
- **Should a column be taken as part of the address without asking?** Here it is, if its heading has
  only address words. That includes `ST_HOUSE`, `Post` and `Unit`, which may be kinds of district.
  The output names the address columns, and `--kind` corrects the guess.
- **Should `--out` refuse every file that `nest` didn't write?** That would close the gap with pipes
  in rule 7, but old files would have to be removed by hand. Here it replaces them.

## Rules that must always hold
1. A solid link means that every smaller district lies within exactly one larger district. A single
   exception prevents it.
2. Kinds share a box only if each nests in the other.
3. No nesting is lost or invented when implied links are removed. One kind nests in another exactly
   when they share a box, or solid links lead from the first to the second and no dashed link does.
4. Every blank assignment is reported, and a blank is never a district.
5. The insets of a dashed link show every district that is responsible, and no others.
6. The trunk is straight and central, no boxes overlap, and no link passes through a box.
7. `--out` never overwrites the table, whether that's named, redirected or piped in unchanged. It
   can't know the file behind a pipe that changes the table, as in `sort t.csv | nest - -o t.csv`,
   and it can't stop the shell's own `> t.csv`.

## Other rules
- A cell is blank if it's empty or only whitespace. "N/A", "-" and a zero-width space are names
  like any other.
- Whitespace around a name is dropped, and it doesn't matter how an accent was typed. Otherwise names
  are compared exactly, so "1", "01" and "1a" are three districts, and two towns' "Ward 1" are one.
- If two of a kind's districts would look the same, as "3" and "Ward 3" do, or one would look
  nameless, that kind's names are shown in quotes. What can't be seen is spelled out, as `<U+00A0>`.
- `--out` is refused if it holds an exact copy of the table, since a pipe may have come from it.
- A kind that is blank on every segment is reported and left out, since it would nest in everything.
- Empty rows are skipped. So are columns with no heading, with a warning on standard error if they
  have anything in them. `--ignore ""` silences it.
- A row with too few or too many cells is refused, as are two headings that differ only in case,
  spacing or invisible characters.
- Rows are numbered as a spreadsheet numbers them.
- Blanks can make two kinds nest in each other yet differ about a third. They then keep their own
  boxes, with a solid link each way.
- Every segment counts as one, however many addresses it has. The tolerance is a share of the
  segments on which both kinds are filled in.
- Unless the tolerance is 0, one stray segment is always a near miss, however small the table. The
  reverse of a nesting that holds gets no such grace.
- Where blanks let a chain of solid links suggest a nesting that doesn't hold, it gets a dashed link
  whatever the tolerance.
- A near miss is left out of the picture only if solid links lead to and from a drawn one, whose
  insets have each of its exceptions inside one of theirs: the same strays parted from the same main
  part, or the same segments with no larger district. So one that blanks hide from the rest is drawn.
- Each kind in a merged box is compared by itself, starting with the one that has the fewest blanks.
  A later one's near miss is listed only if it adds an exception, so blanks can give two boxes
  several dashed links.
- If a district is split evenly, the part that comes first in the table counts as its main part.
- The trunk is the chain with the most solid links, and dashed links may extend it. Larger kinds are
  above smaller ones, except in a cycle, where the arrowheads tell which is which.
