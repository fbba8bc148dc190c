// The second step of the layout: puts boxes and long edges to the left and right of the trunk.
//
// An edge that skips rows runs straight down a lane of its own. Boxes and lanes are packed outward
// from the trunk in some order, which keeps them apart whatever the order is. So the search for a
// tidy order can't make the picture wrong.
import random
import ./ranks { Ranks }

pub const box_width = 168
const spacing = 26

// A crossing is as bad as this many pixels of sideways travel.
const crossing_cost = 350

// The search stops after about this many comparisons of two edges, however tangled they are.
const search_effort = 400_000_000

// The trunk is at 0, and so are the lanes of edges that don't need one.
pub data Lanes { box_x: List<Int>, lane_x: List<Int> }

type Strand = box(Size) | lane(Size)
type Seat { strand: Strand, is_left: Bool }

// Where an edge is as it leaves, passes or enters a row.
pub fn Lanes.x_in_row(self, ranks: Ranks, edge: Size, row: Int) -> Int {
  span = ranks.spans[edge]
  if row == ranks.row_of[span.upper] {
    @box_x[span.upper]
  } else if row == ranks.row_of[span.lower] {
    @box_x[span.lower]
  } else {
    @lane_x[edge]
  }
}

fn strands(ranks: Ranks) -> List<Strand> {
  var found = List<Strand>()
  for box in 0..ranks.row_of.size {
    if not ranks.is_on_trunk(box) { found.push(:box(box)) }
  }

  for edge, span in ranks.spans {
    skips_rows = ranks.row_of[span.lower] - ranks.row_of[span.upper] > 1
    if skips_rows and not ranks.trunk.has(edge) { found.push(:lane(edge)) }
  }

  found
}

// Claims the nearest free space in these rows on one side, and returns how far out its middle is.
fn reserve(edit used: [Int], width: Int) -> Int {
  near_edge = (used.max() else panic("a strand is in at least one row")) + spacing
  for edit extent in used { extent = near_edge + width }
  near_edge + width / 2
}

fn pack(ranks: Ranks, seats: [Seat]) -> Lanes {
  var lanes = Lanes {
    box_x: List.filled(ranks.row_of.size, 0),
    lane_x: List.filled(ranks.spans.size, 0),
  }

  var left = List.filled(ranks.row_count(), box_width / 2), right = copy left
  for seat in seats {
    edit used = if seat.is_left { left } else { right }
    sign = if seat.is_left { -1 } else { 1 }
    match seat.strand {
      :box(box) => {
        row = ranks.row_of[box]
        lanes.box_x[box] = sign * reserve(edit used[row..row + 1], box_width)
      }
      :lane(edge) => {
        span = ranks.spans[edge]
        first = ranks.row_of[span.upper] + 1
        lanes.lane_x[edge] = sign * reserve(edit used[first..ranks.row_of[span.lower]], 0)
      }
    }
  }

  lanes
}

// Where each edge enters and leaves the gap below each row.
fn gaps(ranks: Ranks, lanes: Lanes) -> List<List<(Int, Int)>> {
  var found = List.filled(ranks.row_count(), List<(Int, Int)>())
  for edge, span in ranks.spans {
    for row in ranks.row_of[span.upper]..ranks.row_of[span.lower] {
      found[row].push((lanes.x_in_row(ranks, edge, row), lanes.x_in_row(ranks, edge, row + 1)))
    }
  }

  found
}

fn crossings(gap: [(Int, Int)]) -> Int {
  var count = 0
  for at, (top, bottom) in gap {
    count += gap[..at].count(other => (top - other.0) * (bottom - other.1) < 0)
  }

  count
}

fn untidiness(ranks: Ranks, lanes: Lanes) -> Int {
  tangle = gaps(ranks, lanes).sum(gap => {
    crossing_cost * crossings(gap) + gap.sum(((top, bottom)) => (top - bottom).abs())
  })

  reach = lanes.box_x.map(x => x.abs()).max() else 0
  lean = lanes.box_x.sum().abs()
  tangle + reach + lean / 4
}

// Anneals the order: it moves one strand at a time, and accepts ever smaller setbacks. The seed is
// fixed, so that a table always gets the same picture.
pub fn arrange(ranks: Ranks) -> Lanes {
  var seats = List<Seat>()
  for at, strand in strands(ranks) { seats.push(Seat { strand, is_left: at % 2 == 0 }) }

  var best = pack(ranks, seats), best_cost = untidiness(ranks, best), cost = best_cost
  comparisons = gaps(ranks, best).sum(gap => gap.size * gap.size)
  tries = min(100 * seats.size * seats.size, search_effort / max(comparisons, 1))
  var rng = random.new(1)
  for remaining in reverse 0..tries {
    var moved = copy seats
    strand = moved.remove(rng.below(seats.size)).strand
    moved.insert(rng.below(seats.size), Seat { strand, is_left: rng.chance(0.5) })
    lanes = pack(ranks, moved)
    new_cost = untidiness(ranks, lanes)
    if new_cost - cost > rng.below(1 + 3 * crossing_cost * remaining / tries) { continue }

    seats = moved
    cost = new_cost
    if cost < best_cost {
      best = lanes
      best_cost = cost
    }
  }

  best
}
