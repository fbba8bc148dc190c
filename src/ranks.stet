// The first step of the layout: gives each box a row, and chooses the trunk.
import graph
import ./hierarchy { Link }

// How a link is drawn, from the one that says the most to the one that says the least.
pub type Stroke = solid | dotted | dashed

pub data Edge { link: Link, stroke: Stroke }

// An edge as it's drawn. Its larger kind is the upper box, unless that would close a cycle.
pub data Span { upper: Size, lower: Size }

pub data Ranks {
  row_of: List<Int>,  // for each box, where 0 is the top
  spans: List<Span>,  // for each edge
  trunk: List<Size>,  // edges, from the bottom up
}

pub fn Ranks.row_count(self) -> Int { (@row_of.max() else -1) + 1 }

pub fn Ranks.is_on_trunk(self, box: Size) -> Bool {
  @trunk.any(edge => @spans[edge].upper == box or @spans[edge].lower == box)
}

// Where edges disagree about which box is above, solid ones win, then dotted ones, and then those
// that lead to a kind with fewer districts.
fn orient(district_counts: [Int], edges: [Edge]) -> List<Span> {
  by_priority = List.filled_by(edges.size, at => at).sorted_by(at => {
    link = edges[at].link
    (Int(edges[at].stroke), district_counts[link.smaller] < district_counts[link.larger])
  })

  var upward = List<Link>(), spans = List.filled(edges.size, Span { upper: 0, lower: 0 })
  for at in by_priority {
    link = edges[at].link
    closes_cycle = hierarchy.reached(district_counts.size, upward, link.larger)[link.smaller]
    drawn = if closes_cycle { link.reversed() } else { link }
    upward.push(drawn)
    spans[at] = Span { upper: drawn.larger, lower: drawn.smaller }
  }

  spans
}

fn boxes_from_the_top(box_count: Size, spans: [Span]) -> List<Size> {
  boxes = List<Size>.filled_by(box_count, box => box)
  :sorted(order) = graph.dependency_order(boxes, spans.map(span => (span.lower, span.upper)))
    else panic("spans have no cycle")
  order
}

// Each box goes as high as it can, and then sinks if that shortens more edges than it stretches.
fn assign_rows(from_the_top: [Size], spans: [Span]) -> List<Int> {
  var row_of = List.filled(from_the_top.size, 0)
  for box in from_the_top {
    for span in spans {
      if span.lower == box { row_of[box] = max(row_of[box], row_of[span.upper] + 1) }
    }
  }

  for _, box in reverse from_the_top {
    rows_below = spans.filter(span => span.upper == box).map(span => row_of[span.lower])
    if rows_below.min() is some(nearest)
        and rows_below.size > spans.count(span => span.lower == box) {
      row_of[box] = nearest - 1
    }
  }

  row_of
}

type Chain { edges: List<Size> = [], solid_count: Int = 0, degree: Int = 0 }

fn Chain.merit(self) -> (Int, Int, Int) { (@solid_count, @edges.size, @degree) }

// The chain with the most solid edges, which others may extend. A tie goes to the chain whose
// boxes have the most edges, since those are best reached from both sides.
fn choose_trunk(from_the_top: [Size], edges: [Edge], spans: [Span]) -> List<Size> {
  var chain_above = List.filled(from_the_top.size, Chain {}), best = Chain {}
  for box in from_the_top {
    var chain = Chain {}
    for at, span in spans {
      if span.lower != box or edges[at].link.smaller != box { continue }
      above = chain_above[span.upper]
      var longer = Chain { ..above, edges: [at] + above.edges }
      if edges[at].stroke == :solid { longer.solid_count += 1 }
      if longer.merit() > chain.merit() { chain = longer }
    }

    chain.degree += spans.count(span => span.upper == box or span.lower == box)
    if chain.merit() > best.merit() { best = chain }
    chain_above[box] = chain
  }

  best.edges
}

// `district_counts` has an item for each box.
pub fn assign(district_counts: [Int], edges: [Edge]) -> Ranks {
  spans = orient(district_counts, edges)
  from_the_top = boxes_from_the_top(district_counts.size, spans)
  Ranks {
    row_of: assign_rows(from_the_top, spans),
    trunk: choose_trunk(from_the_top, edges, spans),
    spans,
  }
}
