// Writes the findings as plain text.
import printf
import ./hierarchy { Group, Hierarchy }
import ./segments { Table }

fn kind_lines(input: Table) -> List<Text> {
  input.kinds.map(kind => "{kind.name}: {kind.districts.size.with_noun("district", "districts")}")
}

fn group_name(input: Table, group: Group) -> Text {
  group.map(kind => input.kinds[kind].name).join(" = ")
}

fn equivalent_lines(input: Table, found: Hierarchy) -> List<Text> {
  found.groups.filter(group => group.size > 1).map(group => group_name(input, group))
}

fn link_lines(input: Table, found: Hierarchy) -> List<Text> {
  names = found.groups.map(group => group_name(input, group))
  found.links.map(link => "{names[link.smaller]} nests in {names[link.larger]}")
}

fn blank_lines(input: Table) -> List<Text> {
  var lines = input.empty_kinds.map(name => "{name} is blank on every segment, and is left out")
  for kind in input.kinds {
    blanks = kind.blanks()
    if blanks.is_empty() { continue }
    lines.push("{kind.name} is blank on {blanks.size.with_noun("segment", "segments")}")
    for segment in blanks { lines.push("  {input.segments[segment].label()}") }
  }

  lines
}

// Names come from the table, so they could hold line breaks or a terminal's escape codes.
fn section(heading: Str, lines: [Text]) -> Text {
  var text = "{heading}\n"
  for line in lines { text.add("  {printf.replace_control_chars(line)}\n") }
  if lines.is_empty() { text.add("  none\n") }
  text
}

pub fn write(input: Table, found: Hierarchy) -> Text {
  sections = [
    section("Address columns", input.address_columns),
    section("Kinds of district", kind_lines(input)),
    section("Equivalent kinds", equivalent_lines(input, found)),
    section("Solid links", link_lines(input, found)),
    section("Blank assignments", blank_lines(input)),
  ]

  sections.join("\n")
}
