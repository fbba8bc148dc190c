// The words for kinds, districts and segments, which every output shares.
part of segments

// Names a district with its kind, in quotes if the plain way would make two of them look alike.
pub fn Kind.label(self, district: Size) -> Text {
  name = @districts[district]
  own = if @has_lookalikes { "{@name} {names.quoted(name)}" } else { names.with_kind(@name, name) }
  if @homes.get(district) is some(some(home)) { names.with_home(own, home) } else { own }
}

pub fn Segment.label(self) -> Text {
  if @address.is_empty() { "row {@row}" } else { "{@address} (row {@row})" }
}

// Says how many districts there are, as in "3 districts" or "3 districts, per City, partial".
pub fn Kind.district_summary(self, with_parent: Bool = true) -> Text {
  var summary = @districts.size.with_noun("district", "districts")
  if with_parent and @parent is some(parent) { summary.add(", per {parent}") }
  if @is_partial { summary.add(", partial") }
  summary
}

// Says how many blanks there are, as in "Ward is blank on 2 segments".
pub fn Kind.blank_summary(self) -> Text? {
  count = @blanks().size
  if count == 0 {
    none
  } else {
    "{@name} is blank on {count.with_noun("segment", "segments")}"
  }
}

pub fn Table.empty_kind_summaries(self) -> List<Text> {
  @empty_kinds.map(name => "{name} is blank on every segment, and is left out")
}
