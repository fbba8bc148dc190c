// Writes the findings as plain text.
import printf
import ./exceptions { Exception, Piece }
import ./hierarchy { Hierarchy }
import ./near_misses { NearMiss }
import ./segments { Kind, Table }

fn kind_lines(input: Table) -> List<Text> {
  input.kinds.map(kind => "{kind.name}: {kind.district_summary()}")
}

fn equivalent_lines(input: Table, found: Hierarchy) -> List<Text> {
  found.groups.filter(group => group.size > 1).map(group => hierarchy.name_of(input.kinds, group))
}

fn piece_line(larger: Kind, piece: Piece) -> Text {
  count = piece.segments.size.with_noun("segment", "segments")
  match piece.district {
    some(district) => "    {count} in {larger.label(district)}"
    none => "    {count} with no {larger.name}"
  }
}

fn exception_lines(input: Table, miss: NearMiss, exception: Exception) -> List<Text> {
  larger = input.kinds[miss.larger_kind]
  name = input.kinds[miss.smaller_kind].label(exception.district)
  var lines = List<Text>()
  match exception.fault {
    :unplaced(segments) => {
      lines.push("  {name} has no {larger.name}")
      for segment in segments { lines.push("    {input.segments[segment].label()}") }
    }
    :split(main, strays) => {
      lines.push("  {name} is split")
      lines.push(piece_line(larger, main))

      // Only the strays need looking up, so only their segments are listed.
      for piece in strays {
        lines.push(piece_line(larger, piece))
        for segment in piece.segments { lines.push("      {input.segments[segment].label()}") }
      }
    }
  }

  lines
}

fn near_miss_lines(input: Table, misses: [NearMiss]) -> List<Text> {
  var lines = List<Text>()
  for at, miss in misses {
    mark = if miss.is_drawn() { "{at + 1}." } else { "Implied:" }
    lines.push("{mark} {miss.title(input.kinds)}. {miss.summary(input.kinds)}")
    for exception in miss.exceptions { lines.append(exception_lines(input, miss, exception)) }
  }

  lines
}

fn blank_lines(input: Table) -> List<Text> {
  var lines = input.empty_kind_summaries()
  for kind in input.kinds {
    summary = kind.blank_summary() else continue
    lines.push(summary)
    for segment in kind.blanks() { lines.push("  {input.segments[segment].label()}") }
  }

  lines
}

// Names come from the table, so they could hold line breaks or a terminal's escape codes.
fn section(heading: Str, lines: [Text]) -> Text {
  var text = "{heading}\n"
  for line in lines { text.add("  {printf.replace_control_chars(line)}\n") }
  if lines.is_empty() { text.add("  none\n") }
  text
}

pub fn write(input: Table, found: Hierarchy, misses: [NearMiss]) -> Text {
  var sections: List<Text> = [
    section("Address columns", input.address_columns),
    section("Kinds of district", kind_lines(input)),
    section("Equivalent kinds", equivalent_lines(input, found)),
    section("Solid links", found.links.map(link => found.describe(input.kinds, link))),
  ]

  local_lines = found.local_links.map(link => found.describe_local(input.kinds, link))
  if not local_lines.is_empty() { sections.push(section("Local links", local_lines)) }
  sections.push(section("Near misses", near_miss_lines(input, misses)))
  sections.push(section("Blank assignments", blank_lines(input)))
  sections.join("\n")
}
