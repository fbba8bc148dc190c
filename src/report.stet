// Writes the findings as plain text.
import printf
import ./exceptions { Exception, Part }
import ./hierarchy { Hierarchy }
import ./near_misses { NearMiss }
import ./segments { Kind, Table }

fn kind_lines(input: Table) -> List<Text> {
  input.kinds.map(kind => "{kind.name}: {kind.district_summary()}")
}

fn equivalent_lines(input: Table, found: Hierarchy) -> List<Text> {
  found.groups.filter(group => group.size > 1).map(group => hierarchy.name_of(input.kinds, group))
}

fn part_line(larger: Kind, part: Part) -> Text {
  "    {part.segments.size.with_noun("segment", "segments")} in {larger.label(part.district)}"
}

fn outside_line(larger: Kind, outside: [Size]) -> Text {
  "    {outside.size.with_noun("segment", "segments")} with no {larger.name}"
}

// Only the strays need looking up, so a main part has no such lines.
fn add_strays(edit lines: List<Text>, input: Table, strays: [Size]) {
  for segment in strays { lines.push("      {input.segments[segment].label()}") }
}

fn exception_lines(input: Table, miss: NearMiss, exception: Exception) -> List<Text> {
  larger = input.kinds[miss.larger_kind]
  name = input.kinds[miss.smaller_kind].label(exception.district)
  var lines = List<Text>()
  match exception.fault {
    :unplaced(segments) => {
      lines.push("  {name} has no {larger.name}")
      for segment in segments { lines.push("    {input.segments[segment].label()}") }
    }
    :split(parts, outside) => {
      lines.push("  {name} is split")
      for at, part in parts {
        lines.push(part_line(larger, part))
        if at > 0 { add_strays(edit lines, input, part.segments) }
      }

      if not outside.is_empty() {
        lines.push(outside_line(larger, outside))
        add_strays(edit lines, input, outside)
      }
    }
    :mostly_outside(parts, outside) => {
      lines.push("  {name} is split")
      lines.push(outside_line(larger, outside))
      for part in parts {
        lines.push(part_line(larger, part))
        add_strays(edit lines, input, part.segments)
      }
    }
  }

  lines
}

fn near_miss_lines(input: Table, misses: [NearMiss]) -> List<Text> {
  var lines = List<Text>()
  for at, miss in misses {
    mark = if miss.is_drawn() { "{at + 1}." } else { "Implied:" }
    lines.push("{mark} {miss.title(input.kinds)}. {miss.summary(input.kinds)}")
    for exception in miss.exceptions { lines.append(exception_lines(input, miss, exception)) }
  }

  lines
}

fn blank_lines(input: Table) -> List<Text> {
  var lines = input.empty_kind_summaries()
  for kind in input.kinds {
    summary = kind.blank_summary() else continue
    lines.push(summary)
    for segment in kind.blanks() { lines.push("  {input.segments[segment].label()}") }
  }

  lines
}

// Names come from the table, so they could hold line breaks or a terminal's escape codes.
fn section(heading: Str, lines: [Text]) -> Text {
  var text = "{heading}\n"
  for line in lines { text.add("  {printf.replace_control_chars(line)}\n") }
  if lines.is_empty() { text.add("  none\n") }
  text
}

pub fn write(input: Table, found: Hierarchy, misses: [NearMiss]) -> Text {
  var sections: List<Text> = [
    section("Address columns", input.address_columns),
    section("Kinds of district", kind_lines(input)),
    section("Equivalent kinds", equivalent_lines(input, found)),
    section("Solid links", found.links.map(link => found.describe(input.kinds, link))),
  ]

  local_lines = found.local_links.map(link => found.describe_local(input.kinds, link))
  if not local_lines.is_empty() { sections.push(section("Local links", local_lines)) }
  sections.push(section("Near misses", near_miss_lines(input, misses)))
  sections.push(section("Blank assignments", blank_lines(input)))
  sections.join("\n")
}
