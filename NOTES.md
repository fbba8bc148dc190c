# Notes

## Open questions
None.

## Rules that must always hold
1. A solid link means that every smaller district lies within exactly one larger district. A single
   exception prevents it.
2. Kinds share a box only if each nests in the other.
3. No nesting is lost or invented when implied links are removed. One kind nests in another exactly
   when they share a box, or solid links lead from the first to the second and no dashed link does.
4. Every blank assignment is reported, and a blank is never a district.
5. The insets of a dashed link show every district that is responsible, and no others.
6. The trunk is straight and central, no boxes overlap, and no link passes through a box,
   whether it's solid, dotted or dashed.
7. `--out` and `--strays` never overwrite the table, whether that's named, redirected or piped in
   unchanged. They can't know the file behind a pipe that changes the table, as in
   `sort t.csv | nest - -o t.csv`, and they can't stop the shell's own `> t.csv`.
8. A kind nests in a partial kind only if none of its districts has a segment outside that kind.
9. Which kinds nest, and which share a box, never depends on the tolerance.
10. A local link means that no smaller district crosses a boundary of the larger kind, its outer edge
    included, for each kind in both its boxes. A single exception prevents it, whatever the tolerance.
11. A local link is left out of the picture only if solid links lead from its smaller box to another
    that has a dotted link to the same larger box.
12. With `--per Ward=City`, segments in different cities never share a ward, and likewise for any
    parent.
13. Local links and local near misses only add to what's found. They change no box, solid link, blank
    or other near miss, nor its number.
14. The list from `--strays` has exactly the strays that the report has, in the same order, with or
    without `--text`.
15. The picture and the report are the same with or without `--strays`. So the list never replaces
    them, and is never mixed into them.
16. A run that exits with 1 or 2 saves nothing.
17. Files with the same headings and separator, joined at line breaks, read as one file with all their
    segments, apart from row numbers.
18. Empty rows change nothing but row numbers.
19. A dash that's added to an address joins the two ends of one range.

## Other rules
- A cell is blank if it's empty or only whitespace. "N/A", "-" and a zero-width space are names
  like any other.
- Whitespace around a name is dropped, and it doesn't matter how an accent was typed. Otherwise names
  are compared exactly, so "1", "01" and "1a" are three districts. Two towns' "Ward 1" are one,
  unless `--per` says that each town names its own.
- Under `--per`, a parent's blank means "outside" or "unknown" by the blanks that it has once its own
  parent is applied. A kind's line names the parent that was given, even one that's left out as blank.
  Giving the same parent twice is fine. If the kinds in a box have different parents, it says whose is
  which.
- If two of a kind's districts would look the same, as "3" and "Ward 3" do, or one would look
  nameless, that kind's names are shown in quotes. What can't be seen is spelled out, as `<U+00A0>`.
  Under `--per` it's the whole names that are compared, as in "Ward 3 of City Avon".
- `--out` or `--strays` is refused if it holds an exact copy of the table, since a pipe may have come
  from it. Any other file is replaced, even if it isn't a list or has been edited since.
- `--strays` is refused, with exit code 2, if it leads to the same file or pipe as the picture or
  report. They may share a terminal or /dev/null. If that only shows once `--out` has been saved, as
  with a link to a file that wasn't there yet, the list isn't written, and the exit code is 3.
- If one of the list and the picture or report can't be written, the other still is, apart from the
  limit that README.md gives for an `--out` that can't be followed. The list goes first unless there's
  an `--out`, so that a reader who stops early, as `| head` does, loses no file.
- In the list, as in the report, a line break or another control character in a district's name or an
  address becomes U+FFFD, so each stray takes one line.
- A kind that is blank on every segment is reported and left out, since it would nest in everything.
  So is one that's only filled in where its parent is unknown.
- Empty rows are skipped. So are columns with no heading, with a warning on standard error if they
  have anything in them. `--ignore ""` silences it.
- A byte order mark is no part of a heading that it begins, even after empty rows. In a segment, it's
  part of the name or the address.
- A separator doesn't fit if it would leave a quote in the middle of a cell. If none fits, the guess
  passes over empty rows and repeated headings too, since rules 17 and 18 hold for every table.
- A row with too few or too many cells is refused, as are two headings that would be shown alike.
  Any number of columns may have no heading.
- A line break in a heading is any of Unicode's: LF, CR, a vertical tab, a form feed, U+0085, U+2028 or
  U+2029. A tab with no line break beside it is a control character like any other.
- A row repeats the headings only if every cell does, even in ignored columns, and "SchoolZone"
  repeats "School zone". Such a row is no segment, so it has no bearing on which kinds are partial.
  Headings in another order are recognized in the same way, even if only a column with no heading moved.
- The headings of a range's ends have their words in the same order, and differ in just one. A number
  counts as a word, so "From 2" and "To 1" get no dash. Columns that aren't part of the address may lie
  between them.
- Rows are numbered as a spreadsheet numbers them, counting those that are left out.
- A segment where the smaller kind is blank prevents no nesting, even if that kind is partial.
- Blanks that mean "unknown" can make two kinds nest in each other yet differ about a third. They
  then keep their own boxes, with a solid link each way.
- Every segment counts as one, however many addresses it has. The tolerance is a share of the
  segments on which both kinds are filled in. A district that lies in no larger one counts all of
  its segments as strays.
- A district that's wholly outside a partial kind "has no City". One that's partly outside "is
  split", and its last line is like "3 segments with no City". Those are strays and never its main
  part, and its inset draws them hollow.
- In a local near miss, a district that's wholly outside is no exception. A district's outside
  segments are its main part if they outnumber each other part: their line then comes first, and they
  aren't listed. Some district's main part must be inside, though it may be one that fits.
- A local near miss is for a pair of kinds that has no other near miss, and not a pair of boxes. So it's
  listed if it adds an exception to those of its two boxes.
- Local near misses are numbered after the other drawn ones, and only imply each other. For that, a
  district's outside segments count as one more part.
- Unless the tolerance is 0, one stray segment is always a near miss, however small the table. The
  reverse of a nesting that holds gets no such grace, though the reverse of a local link does.
- Where blanks let a chain of solid links suggest a nesting that doesn't hold, it gets a dashed link
  whatever the tolerance.
- A near miss is left out of the picture only if solid links lead to and from a drawn one, whose
  insets have each of its exceptions inside one of theirs: the same strays parted from the same main
  part, or the same segments with no larger district. So one that blanks hide from the rest is drawn.
  An inset's segments outside a partial kind count both as strays and as having no larger district.
- Each kind in a merged box is compared by itself, starting with the one that has the fewest blanks.
  A later one's near miss is listed only if it adds an exception, so blanks can give two boxes
  several dashed links.
- If a district is split evenly, the part that comes first in the table counts as its main part.
- The trunk is the chain with the most solid links, and dotted or dashed links may extend it. Larger
  kinds are above smaller ones, except in a cycle, where the arrowheads tell which is which. There a
  solid link has the first claim to point upward, and then a dotted one.
