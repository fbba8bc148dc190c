# Notes

## Rules that must always hold
1. **Solid links.** One kind nests in another only if every smaller district lies within exactly one
   larger district, with no segment outside the larger kind if that's partial. A single exception
   prevents it. Every solid link is such a nesting, and kinds share a box only if each nests in the other.
2. **No nesting is lost or invented** when implied links are removed. One kind nests in another exactly
   when they share a box, or solid links lead from the first to the second and no dashed link does.
3. **Local links.** No smaller district crosses a boundary of the larger kind, its outer edge included,
   for each kind in both boxes. A single exception prevents it. A local link is left out of the picture
   only if solid links lead from its smaller box to another that has a dotted link to the same larger box.
4. **Looser findings never change stricter ones.** Boxes, nesting and local links don't depend on the
   tolerance. Boxes, solid links, blanks, and ordinary near misses and their numbers don't depend on
   local links or local near misses.
5. **Blanks.** Every blank assignment is reported, and a blank is never a district.
6. **Insets.** The insets of a dashed link show every district that is responsible, and no others.
7. **Layout.** The trunk is straight and central, no boxes overlap, and no link of any sort passes
   through a box.
8. **Parents.** With `--per Ward=City`, segments in different cities never share a ward, and likewise
   for any parent.
9. **The list of strays** has exactly the strays that the report has, in the same order, with or
   without `--text`.
10. **Saving spoils nothing.** Neither `--out` nor `--strays` overwrites the table or an exact copy of it,
    whether the table is named, redirected or piped in unchanged. README.md gives the two limits of this.
    The list never changes or replaces the picture or report, and is never mixed into it. A run that
    exits with 1 or 2 saves nothing.
11. **Empty rows and joins change only row numbers,** even where the separator has to be guessed. Files
    with the same headings and separator, joined at line breaks, read as one with all their segments.
12. **Ranges.** A dash that's added to an address joins the two ends of one range.

## Other rules
### Rows and headings
- A separator doesn't fit if it would leave a quote in the middle of a cell.
- A byte order mark is no part of a heading that it begins, even after empty rows. In a segment, it's
  part of the name or the address.
- A line break in a heading is any of LF, CR, a vertical tab, a form feed, U+0085, U+2028 and U+2029.
  A tab isn't one.
- Two headings that would be shown alike are refused, even if an option could tell them apart.
- Any number of columns may have no heading. They're left out, with a warning on standard error if they
  have anything in them, which `--ignore ""` silences.
- Every cell counts in deciding whether a row repeats the headings or has them in another order, even in
  a column that's ignored or has no heading.
- The headings of a range's ends have their words in the same order, and differ in just one. A number
  counts as a word, so "From 2" and "To 1" get no dash. Columns that aren't part of the address may lie
  between them.

### Names
- "N/A", "-" and a zero-width space are names like any other, and not blanks.
- Whitespace around a name is dropped, and it doesn't matter how an accent was typed. Otherwise names
  are compared exactly, so "1", "01" and "1a" are three districts.
- If two of a kind's districts would look the same, as "3" and "Ward 3" do, or one would look
  nameless, that kind's names are shown in quotes. What can't be seen is spelled out, as `<U+00A0>`.
  Under `--per` it's the whole names that are compared, as in "Ward 3 of City Avon".
- In the report and the list, a line break or another control character in a district's name or an
  address becomes U+FFFD, so each stray takes one line.

### Parents
- A parent's blank means "outside" or "unknown" by the blanks that it has once its own parent is applied.
- A kind that's only filled in where its parent is unknown is reported and left out, as blank throughout.
- A kind's line names the parent that was given, even one that's left out as blank. If the kinds in a box
  have different parents, it says whose is which. Giving the same parent twice is fine.

### Near misses
- Every segment counts as one, however many addresses it has.
- Unless the tolerance is 0, one stray segment is always a near miss. The reverse of a nesting that holds
  gets no such grace, though the reverse of a local link does.
- A split district's main part is its biggest, or on a tie the one that comes first in the table.
- A district that's wholly outside a partial kind "has no City". One that's partly outside "is split",
  and its last line is like "3 segments with no City", which its inset draws hollow. Those segments are
  its main part only in a local near miss, and only if they outnumber each other part. Their line then
  comes first, and they aren't listed.
- A local near miss needs some district's main part to be inside, though it may be one that fits.
- Each kind in a merged box is compared by itself, starting with the one that has the fewest blanks,
  and local near misses come after the rest. A later near miss of the same two boxes is listed only if it
  adds an exception, so blanks can give two boxes several dashed links.
- A near miss is left out of the picture only if solid links lead to and from a drawn one, whose
  insets have each of its exceptions inside one of theirs: the same strays parted from the same main
  part, or the same segments with no larger district. So one that blanks hide from the rest is drawn.
  An inset's segments outside a partial kind count both as strays and as having no larger district.
- Local near misses are numbered after the other drawn ones, and only imply each other. For that, a
  district's outside segments count as one more part.

### The picture
- Blanks that mean "unknown" can make two kinds nest in each other yet differ about a third. They
  then keep their own boxes, with a solid link each way.
- The trunk is the chain with the most solid links, and dotted or dashed links may extend it. Larger
  kinds are above smaller ones, except in a cycle, where the arrowheads tell which is which. There a
  solid link has the first claim to point upward, and then a dotted one.

### Saving
- A file that rule 10 doesn't protect is replaced, whatever it holds.
- A clash under rule 10 exits with 2. The list may share a terminal or /dev/null with the picture or
  report, but not a file or a pipe. If that clash only shows once `--out` has been saved, as with a link
  to a file that wasn't there yet, the list isn't written, and the exit code is 3.
- If one of the list and the picture or report can't be written, the other still is, apart from the
  limit that README.md gives for an `--out` that can't be followed. The list goes first unless there's
  an `--out`, so that a reader who stops early, as `| head` does, loses no file.
