// The geometry that outline.stet's proofs need.
part of outline

// At its ends, an edge leads a point just if that end is to the point's right.
proof fn lead_at_ends(edge: Edge, x: Int) {
  require edge.start.y != edge.end.y
  claim (lead(edge, x, edge.start.y) < 0) == (edge.start.x < x)
  claim (lead(edge, x, edge.start.y) > 0) == (edge.start.x > x)
  claim (lead(edge, x, edge.end.y) < 0) == (edge.end.x < x)
  claim (lead(edge, x, edge.end.y) > 0) == (edge.end.x > x)
}

// Going up, the lead only grows or only shrinks.
proof fn lead_upward(edge: Edge, x: Int, low: Int, high: Int) {
  claim if low <= high {
    if (edge.end.x > edge.start.x) == (edge.end.y > edge.start.y) {
      lead(edge, x, low) <= lead(edge, x, high)
    } else {
      lead(edge, x, low) >= lead(edge, x, high)
    }
  }
}

// Between two heights, an edge gets past x just if both the whole edge and its line there do.
proof fn gets_past(edge: Edge, x: Int, floor: Int, ceiling: Int) {
  spec low = min(edge.start.y, edge.end.y)
  spec high = max(edge.start.y, edge.end.y)
  spec enters = lead(edge, x, max(low, floor))
  spec leaves = lead(edge, x, min(high, ceiling))

  require low < high and floor < ceiling and floor < high and low < ceiling

  claim (enters < 0 or leaves < 0)
    == (min(edge.start.x, edge.end.x) < x
      and (lead(edge, x, floor) < 0 or lead(edge, x, ceiling) < 0))
  claim (enters > 0 or leaves > 0)
    == (max(edge.start.x, edge.end.x) > x
      and (lead(edge, x, floor) > 0 or lead(edge, x, ceiling) > 0))

  lead_at_ends(edge, x)
  lead_upward(edge, x, low, high)
  lead_upward(edge, x, floor, ceiling)
  lead_upward(edge, x, low, floor)
  lead_upward(edge, x, floor, low)
  lead_upward(edge, x, high, ceiling)
  lead_upward(edge, x, ceiling, high)
}

// Between two heights, some of the edge's line is inside column x.
spec fn reaches_column(edge: Edge, x: Int, low: Int, high: Int) -> Bool {
  (lead(edge, (x + 1) * side, low) < 0 or lead(edge, (x + 1) * side, high) < 0)
    and (lead(edge, x * side, low) > 0 or lead(edge, x * side, high) > 0)
}

// A sloping edge passes through the squares between where it enters a row and where it leaves.
proof fn passes_between_ends(edge: Edge, x: Int, y: Int) {
  spec low = max(min(edge.start.y, edge.end.y), y * side)
  spec high = min(max(edge.start.y, edge.end.y), (y + 1) * side)

  require low < high

  claim passes_through(edge, x, y) == reaches_column(edge, x, low, high)

  gets_past(edge, x * side, y * side, (y + 1) * side)
  gets_past(edge, (x + 1) * side, y * side, (y + 1) * side)
}

// A level edge inside a row passes through the squares between its ends.
proof fn passes_level(edge: Edge, x: Int, y: Int) {
  require edge.start != edge.end and edge.start.y == edge.end.y
  require y * side < edge.start.y < (y + 1) * side
  claim passes_through(edge, x, y)
    == (min(edge.start.x, edge.end.x) < (x + 1) * side and max(edge.start.x, edge.end.x) > x * side)

  // At the square's top, the lead's sign depends only on which way the edge runs.
  spec run = edge.end.x - edge.start.x
  prove lead(edge, x * side, (y + 1) * side) == -run * ((y + 1) * side - edge.start.y)
}

// If an edge crosses a square's middle line within the square, it passes through the square.
proof fn crosses_outside(edge: Edge, x: Int, y: Int) {
  spec middle = y * side + side / 2
  spec low = max(min(edge.start.y, edge.end.y), y * side)
  spec high = min(max(edge.start.y, edge.end.y), (y + 1) * side)

  require min(edge.start.y, edge.end.y) <= middle < max(edge.start.y, edge.end.y)

  claim passes_through(edge, x, y)
    or (lead(edge, (x + 1) * side, middle) < 0) == passes_left_of(edge, x, y)

  passes_between_ends(edge, x, y)
  lead_upward(edge, x * side, low, middle)
  lead_upward(edge, x * side, middle, high)
}

// A corner that's repeated makes an edge of no length, which changes nothing.
proof fn repeats_are_harmless(edges: [Edge], x: Int, y: Int) {
  claim is_under(edges.filter(edge => edge.start != edge.end), x, y) == is_under(edges, x, y)
}

// A field overlaps nothing above its highest corner or below its lowest.
proof fn stays_within_rows(corners: [Corner], square: Square, first_row: Int, past_row: Int) {
  require every corner in corners { first_row * side <= corner.1.units <= past_row * side }
  claim if overlaps(corners, square) { first_row <= square.y < past_row }
}
