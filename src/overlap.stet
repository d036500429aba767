// What it means for a field to overlap a square. Only claims use this, and its arithmetic is exact.
part of outline

// The outline passes through the square's inside, or else goes around its center. For an outline
// that doesn't meet itself, that's the same as sharing some area, as outline.tests checks.
pub spec fn overlaps(corners: [Corner], square: Square) -> Bool {
  is_under(ring(corners), square.x, square.y)
}

spec fn is_under(edges: [Edge], x: Int, y: Int) -> Bool {
  (any edge in edges { passes_through(edge, x, y) })
    or edges.count(edge => passes_left_of(edge, x, y)) % 2 == 1
}

// An edge from each corner to the next, and from the last to the first.
spec fn ring(corners: [Corner]) -> [Edge] {
  range_list(0, corners.size).map(i => Edge {
    start: point_at(corners[i]),
    end: point_at(corners[if i + 1 < corners.size { i + 1 } else { 0 }]),
  })
}

spec fn point_at(corner: Corner) -> Point { Point { x: corner.0.units, y: corner.1.units } }

// It's positive on one side of the edge's line, and negative on the other. Unless the edge is
// level, it's positive where the line is to the right of the point.
spec fn lead(edge: Edge, x: Int, y: Int) -> Int {
  (run, rise) = (edge.end.x - edge.start.x, edge.end.y - edge.start.y)
  turn = run * (y - edge.start.y) - rise * (x - edge.start.x)
  if rise > 0 { turn } else { -turn }
}

// An edge misses a square's inside just if one of the square's sides, or the edge's own line, keeps
// them apart.
spec fn passes_through(edge: Edge, x: Int, y: Int) -> Bool {
  (left, right, bottom, top) = (x * side, (x + 1) * side, y * side, (y + 1) * side)
  (a, b) = (lead(edge, left, bottom), lead(edge, left, top))
  (c, d) = (lead(edge, right, bottom), lead(edge, right, top))
  min(edge.start.x, edge.end.x) < right
    and max(edge.start.x, edge.end.x) > left
    and min(edge.start.y, edge.end.y) < top
    and max(edge.start.y, edge.end.y) > bottom
    and (a < 0 or b < 0 or c < 0 or d < 0)
    and (a > 0 or b > 0 or c > 0 or d > 0)
}

// The edge crosses a line that runs left from the square's center. A corner on that line counts as
// just below it.
spec fn passes_left_of(edge: Edge, x: Int, y: Int) -> Bool {
  (center_x, center_y) = (x * side + side / 2, y * side + side / 2)
  (edge.start.y > center_y) != (edge.end.y > center_y) and lead(edge, center_x, center_y) < 0
}
