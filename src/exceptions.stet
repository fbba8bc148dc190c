// Finds the districts that keep one kind from nesting in another.
import ./segments { Kind }

// The segments that a smaller district shares with one larger district.
pub data Part { district: Size, segments: List<Size> }

pub type Fault =
  | split(parts: List<Part>)        // two or more, with the biggest first
  | unplaced(segments: List<Size>)  // the larger kind is blank on all of them

pub data Exception { district: Size, fault: Fault }

// The fewest segments that would have to be reassigned for the district to fit.
pub fn Exception.stray_count(self) -> Int {
  match @fault {
    :split(parts) => parts[1..].sum(part => part.segments.size)
    :unplaced(segments) => segments.size
  }
}

// The segments in each of a kind's districts.
pub fn members_of(kind: Kind) -> List<List<Size>> {
  var members = List.filled(kind.districts.size, List<Size>())
  for segment, assigned in kind.district_of {
    if assigned is some(district) { members[district].push(segment) }
  }

  members
}

fn fault_of(segments: [Size], larger: Kind) -> Fault? {
  first = segments.first_where(segment => larger.district_of[segment] is not none)
    else return :unplaced(segments)
  container = larger.district_of[first]
  fits = segments.all(segment => {
    larger.district_of[segment] is none or larger.district_of[segment] == container
  })

  if fits { return none }

  var segments_in = Map<Size, List<Size>>()
  for segment in segments {
    if larger.district_of[segment] is some(district) {
      segments_in.get_or_insert(district, []).push(segment)
    }
  }

  var parts = segments_in.map((district, shared) => Part { district, segments: shared })
  parts.sort_by(part => -part.segments.size)
  :split(parts)
}

// Lists the exceptions among the districts that have these members, with the worst first. It gives
// up and returns none once they have more than `max_strays`, as unrelated kinds soon do.
pub fn find(members: [List<Size>], larger: Kind, max_strays: Int) -> List<Exception>? {
  var found = List<Exception>(), stray_count = 0
  for district, segments in members {
    fault = fault_of(segments, larger) else continue
    exception = Exception { district, fault }
    stray_count += exception.stray_count()
    if stray_count > max_strays { return none }
    found.push(exception)
  }

  found.sort_by(exception => -exception.stray_count())
  found
}
