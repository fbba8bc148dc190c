# Notes

## Open questions
None.

## Rules that must always hold
1. A solid link means that every smaller district lies within exactly one larger district. A single
   exception prevents it.
2. Kinds share a box only if each nests in the other.
3. No nesting is lost or invented when implied links are removed. One kind nests in another exactly
   when they share a box, or solid links lead from the first to the second and no dashed link does.
4. Every blank assignment is reported, and a blank is never a district.
5. The insets of a dashed link show every district that is responsible, and no others.
6. The trunk is straight and central, no boxes overlap, and no link passes through a box.
7. `--out` never overwrites the table, whether that's named, redirected or piped in unchanged. It
   can't know the file behind a pipe that changes the table, as in `sort t.csv | nest - -o t.csv`,
   and it can't stop the shell's own `> t.csv`.
8. A kind nests in a partial kind only if none of its districts has a segment outside that kind.
9. Which kinds nest, and which share a box, never depends on the tolerance.

## Other rules
- A cell is blank if it's empty or only whitespace. "N/A", "-" and a zero-width space are names
  like any other.
- Whitespace around a name is dropped, and it doesn't matter how an accent was typed. Otherwise names
  are compared exactly, so "1", "01" and "1a" are three districts, and two towns' "Ward 1" are one.
- If two of a kind's districts would look the same, as "3" and "Ward 3" do, or one would look
  nameless, that kind's names are shown in quotes. What can't be seen is spelled out, as `<U+00A0>`.
- `--out` is refused if it holds an exact copy of the table, since a pipe may have come from it.
- A kind that is blank on every segment is reported and left out, since it would nest in everything.
- Empty rows are skipped. So are columns with no heading, with a warning on standard error if they
  have anything in them. `--ignore ""` silences it.
- A row with too few or too many cells is refused, as are two headings that differ only in case,
  spacing or invisible characters.
- A row repeats the headings only if every cell does, even in ignored columns, and "SchoolZone"
  repeats "School zone". Such a row is no segment, so it has no bearing on which kinds are partial.
- Rows are numbered as a spreadsheet numbers them, counting those that are left out.
- A segment where the smaller kind is blank prevents no nesting, even if that kind is partial.
- Blanks that mean "unknown" can make two kinds nest in each other yet differ about a third. They
  then keep their own boxes, with a solid link each way.
- Every segment counts as one, however many addresses it has. The tolerance is a share of the
  segments on which both kinds are filled in. A district that lies in no larger one counts all of
  its segments as strays.
- A district that's wholly outside a partial kind "has no City". One that's partly outside "is
  split", and its last line is like "3 segments with no City". Those are strays and never its main
  part, and its inset draws them hollow.
- Unless the tolerance is 0, one stray segment is always a near miss, however small the table. The
  reverse of a nesting that holds gets no such grace.
- Where blanks let a chain of solid links suggest a nesting that doesn't hold, it gets a dashed link
  whatever the tolerance.
- A near miss is left out of the picture only if solid links lead to and from a drawn one, whose
  insets have each of its exceptions inside one of theirs: the same strays parted from the same main
  part, or the same segments with no larger district. So one that blanks hide from the rest is drawn.
  An inset's segments outside a partial kind count both as strays and as having no larger district.
- Each kind in a merged box is compared by itself, starting with the one that has the fewest blanks.
  A later one's near miss is listed only if it adds an exception, so blanks can give two boxes
  several dashed links.
- If a district is split evenly, the part that comes first in the table counts as its main part.
- The trunk is the chain with the most solid links, and dashed links may extend it. Larger kinds are
  above smaller ones, except in a cycle, where the arrowheads tell which is which.
