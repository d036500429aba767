// Finds the grid squares that share some area with a field. All of the arithmetic is exact, so
// rounding can neither lose a sliver of a square nor add a square that's only grazed.
import ./labels { grid_reach, Square }

pub const max_corners = 1_000
pub const max_squares = 10_000

pub type Millionths = Decimal(6)
pub type Coordinate = Millionths where -1_000_000 <= it <= 1_000_000
pub type Corner = (Coordinate, Coordinate)

pub type BadOutline = too_few_corners | too_many_corners | meets_itself | too_many_squares

// The side of a square, in the units of a Point.
const side = 1_000_000

type Position = Int where -grid_reach * side <= it <= grid_reach * side
data Point { x: Position, y: Position }
data Edge { start: Point, end: Point }

// Some columns of one row, from `first` up to but not including `past`.
data Span { first: Int, past: Int }

// Returns the squares by rising y, and by rising x within a row. The corners may go either way
// around, and the first may be repeated at the end.
pub fn squares_under(corners: [Corner]) -> List<Square> {
  // No square is listed twice.
  claim if succeeds { is_in_order(result) }

  edges = edges_of(corners)
  if meets_itself(edges) { fail BadOutline.meets_itself }
  heights = edges.map(edge => Int(edge.start.y))
  first_row = (heights.min() else panic("there are edges")).floor_div(side)
  past_row = (heights.max() else panic("there are edges")).ceil_div(side)

  // A field has a square in each of its rows, so `max_squares` limits this loop too.
  var squares = List<Square>()
  for y in first_row..past_row { add_row(edit squares, y, spans_in_row(edges, y)) }

  squares
}

spec fn is_in_order(squares: [Square]) -> Bool {
  every i in 0..squares.size {
    every j in 0..i { (squares[j].y, squares[j].x) < (squares[i].y, squares[i].x) }
  }
}

fn edges_of(corners: [Corner]) -> List<Edge> {
  var points = corners.map(((x, y)) => Point { x: x.units, y: y.units })
  points.dedup()
  if points.first() == points.last() { _ = points.pop() }
  if points.size < 3 { fail BadOutline.too_few_corners }
  if points.size > max_corners { fail BadOutline.too_many_corners }
  List.filled_by(points.size, i => Edge { start: points[i], end: points[(i + 1) % points.size] })
}

// An outline that crosses, touches or retraces itself has no clear inside.
fn meets_itself(edges: [Edge]) -> Bool {
  for i, edge in edges {
    next = edges[(i + 1) % edges.size]
    if edge.holds(next.end) or next.holds(edge.start) { return true }

    // The last edge is the first one's neighbor.
    for j in i + 2..if i == 0 { edges.size - 1 } else { edges.size } {
      if edge.meets(edges[j]) { return true }
    }
  }

  false
}

// Returns 1 if the point is to the left of the edge's line, -1 if it's to the right, or else 0.
fn Edge.side_of(self, point: Point) -> Int {
  left = i128(@end.x - @start.x) * i128(point.y - @start.y)
  right = i128(@end.y - @start.y) * i128(point.x - @start.x)
  if left > right { 1 } else if left < right { -1 } else { 0 }
}

fn Edge.holds(self, point: Point) -> Bool {
  min(@start.x, @end.x) <= point.x <= max(@start.x, @end.x)
    and min(@start.y, @end.y) <= point.y <= max(@start.y, @end.y)
    and @side_of(point) == 0
}

fn Edge.straddles(self, other: Edge) -> Bool { other.side_of(@start) * other.side_of(@end) < 0 }

fn Edge.meets(self, other: Edge) -> Bool {
  (@straddles(other) and other.straddles(self))
    or @holds(other.start)
    or @holds(other.end)
    or other.holds(@start)
    or other.holds(@end)
}

// Returns the column in which a sloping edge is at height y. It's empty on a grid line.
fn Edge.column_at(self, y: Int) -> Span {
  rise = i128(@end.y - @start.y)
  scaled_x = i128(@start.x) * rise + i128(@end.x - @start.x) * i128(y - @start.y)
  (top, bottom) = if rise > 0 { (scaled_x, rise * side) } else { (-scaled_x, -rise * side) }
  column = top.floor_div(bottom)
  Span { first: Int(column), past: Int(if column * bottom == top { column } else { column + 1 }) }
}

// A square shares area with the field if an edge passes through its inside. Any other square is
// wholly in or wholly out, and is in if the edges cross the row's middle line an odd number of
// times to its left. The spans are in order of their first columns, and may overlap.
fn spans_in_row(edges: [Edge], y: Int) -> List<Span> {
  (floor, middle, ceiling) = (y * side, y * side + side / 2, (y + 1) * side)
  var spans = List<Span>(), crossings = List<Int>()
  for edge in edges {
    (low, high) = (min(edge.start.y, edge.end.y), max(edge.start.y, edge.end.y))
    if high <= floor or low >= ceiling { continue }
    if low == high {
      (left, right) = (min(edge.start.x, edge.end.x), max(edge.start.x, edge.end.x))
      spans.push(Span { first: left.floor_div(side), past: right.ceil_div(side) })
      continue
    }

    (enters, leaves) = (edge.column_at(max(low, floor)), edge.column_at(min(high, ceiling)))
    spans.push(Span { first: min(enters.first, leaves.first), past: max(enters.past, leaves.past) })
    if low <= middle < high { crossings.push(edge.column_at(middle).first) }
  }

  crossings.sort()
  for pair in crossings.chunks(2) { spans.push(Span { first: pair[0], past: pair[1] }) }
  spans.sort_by_int(span => span.first)
  spans
}

fn add_row(edit squares: List<Square>, y: Int, spans: [Span]) {
  proved require is_in_order(squares) and every square in squares { square.y < y }
  claim is_in_order(squares) and every square in squares { square.y <= y }

  var next_x: Int = -grid_reach
  for span in spans {
    invariant is_in_order(squares)
      and every square in squares { (square.y, square.x) < (y, next_x) }

    next_x = max(next_x, span.first)
    while next_x < span.past {
      if squares.size == max_squares { fail BadOutline.too_many_squares }
      squares.push(Square { x: next_x, y })
      next_x += 1
    }
  }
}
