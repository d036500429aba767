// Finds the grid squares that share some area with a field. All of the arithmetic is exact, so
// rounding can neither lose a sliver of a square nor add a square that's only grazed.
import ./labels { grid_reach, GridIndex, Square }

part overlap, overlap_lemmas

pub const max_corners = 1_000
pub const max_squares = 10_000

pub type Millionths = Decimal(6)
pub type Coordinate = Millionths where -1_000_000 <= it <= 1_000_000
pub type Corner = (Coordinate, Coordinate)

pub type BadOutline = too_few_corners | too_many_corners | meets_itself | too_many_squares

// The side of a square, in the units of a Point.
const side = 1_000_000

type Position = Int where -grid_reach * side <= it <= grid_reach * side
data Point { x: Position, y: Position }
data Edge { start: Point, end: Point }

// Some columns of one row, from `first` up to but not including `past`.
data Span { first: Int, past: Int }

// Returns the squares by rising y, and by rising x within a row. The corners may go either way
// around, and the first may be repeated at the end.
pub fn squares_under(corners: [Corner]) -> List<Square> {
  // No square is listed twice.
  claim if succeeds { is_in_order(result) }

  // They're all the squares that the field overlaps, and no others.
  claim if succeeds {
    every square: Square { result.has(square) == overlaps(corners, square) }
  }

  edges = edges_of(corners)
  if meets_itself(edges) { fail BadOutline.meets_itself }
  heights = corners.map(corner => corner.1.units)
  first_row = (heights.min() else panic("there are corners")).floor_div(side)
  past_row = (heights.max() else panic("there are corners")).ceil_div(side)

  prove every square: Square {
    is_under(edges, square.x, square.y) == overlaps(corners, square)
      and (first_row <= square.y < past_row or not overlaps(corners, square))
  } by {
    repeats_are_harmless(ring(corners), square.x, square.y)
    stays_within_rows(corners, square, first_row, past_row)
  }

  // A field has a square in each of its rows, so `max_squares` limits this loop too.
  var squares = List<Square>()
  for y in first_row..past_row {
    invariant every square: Square {
      squares.has(square) == (square.y < y and is_under(edges, square.x, square.y))
    }

    add_row(edit squares, y, spans_in_row(edges, y))
  }

  squares
}

pub spec fn is_in_order(squares: [Square]) -> Bool {
  every i in 0..squares.size {
    every j in 0..i { (squares[j].y, squares[j].x) < (squares[i].y, squares[i].x) }
  }
}

fn edges_of(corners: [Corner]) -> List<Edge> {
  claim if succeeds {
    result == ring(corners).filter(edge => edge.start != edge.end)
  }

  points = corners.map(((x, y)) => Point { x: x.units, y: y.units })
  all = List.filled_by(points.size, i => Edge {
    start: points[i],
    end: points[(i + 1) % points.size],
  })

  prove all == ring(corners)
  edges = all.filter(edge => edge.start != edge.end)
  if edges.size < 3 { fail BadOutline.too_few_corners }
  if edges.size > max_corners { fail BadOutline.too_many_corners }
  edges
}

// An outline that crosses, touches or retraces itself has no clear inside.
fn meets_itself(edges: [Edge]) -> Bool {
  for i, edge in edges {
    next = edges[(i + 1) % edges.size]
    if edge.holds(next.end) or next.holds(edge.start) { return true }

    // The last edge is the first one's neighbor.
    for j in i + 2..if i == 0 { edges.size - 1 } else { edges.size } {
      if edge.meets(edges[j]) { return true }
    }
  }

  false
}

// Returns 1 if the point is to the left of the edge's line, -1 if it's to the right, or else 0.
fn Edge.side_of(self, point: Point) -> Int {
  left = i128(@end.x - @start.x) * i128(point.y - @start.y)
  right = i128(@end.y - @start.y) * i128(point.x - @start.x)
  if left > right { 1 } else if left < right { -1 } else { 0 }
}

fn Edge.holds(self, point: Point) -> Bool {
  min(@start.x, @end.x) <= point.x <= max(@start.x, @end.x)
    and min(@start.y, @end.y) <= point.y <= max(@start.y, @end.y)
    and @side_of(point) == 0
}

fn Edge.straddles(self, other: Edge) -> Bool { other.side_of(@start) * other.side_of(@end) < 0 }

fn Edge.meets(self, other: Edge) -> Bool {
  (@straddles(other) and other.straddles(self))
    or @holds(other.start)
    or @holds(other.end)
    or other.holds(@start)
    or other.holds(@end)
}

// Returns the column in which a sloping edge is at height y. It's empty on a grid line.
fn Edge.column_at(self, y: Int) -> Span {
  proved require @start.y != @end.y
  claim every x: GridIndex {
    (result.first <= x) == (lead(self, (x + 1) * side, y) < 0)
      and (x < result.past) == (lead(self, x * side, y) > 0)
  }

  rise = i128(@end.y - @start.y)
  scaled_x = i128(@start.x) * rise + i128(@end.x - @start.x) * i128(y - @start.y)
  (top, bottom) = if rise > 0 { (scaled_x, rise * side) } else { (-scaled_x, -rise * side) }
  column = top.floor_div(bottom)
  Span { first: Int(column), past: Int(if column * bottom == top { column } else { column + 1 }) }
}

// Returns the columns in which the edge passes through a square of row y, if it enters that row.
fn Edge.span_in_row(self, y: Int) -> Span? {
  proved require @start != @end
  claim every x: GridIndex {
    (result is some(span) and span.first <= x < span.past) == passes_through(self, x, y)
  }

  (floor, ceiling) = (y * side, (y + 1) * side)
  (low, high) = (min(@start.y, @end.y), max(@start.y, @end.y))
  if high <= floor or low >= ceiling { return none }
  if low == high {
    (left, right) = (min(@start.x, @end.x), max(@start.x, @end.x))
    prove every x: GridIndex {
      passes_through(self, x, y) == (left < (x + 1) * side and right > x * side)
    } by {
      passes_level(self, x, y)
    }

    return Span { first: left.floor_div(side), past: right.ceil_div(side) }
  }

  prove every x: GridIndex {
    passes_through(self, x, y) == reaches_column(self, x, max(low, floor), min(high, ceiling))
  } by {
    passes_between_ends(self, x, y)
  }

  (enters, leaves) = (@column_at(max(low, floor)), @column_at(min(high, ceiling)))
  Span { first: min(enters.first, leaves.first), past: max(enters.past, leaves.past) }
}

// Returns the column in which the edge crosses the middle line of row y, if it does.
fn Edge.crossing_in_row(self, y: Int) -> Int? {
  claim every x: GridIndex {
    passes_through(self, x, y)
      or (result is some(column) and column <= x) == passes_left_of(self, x, y)
  }

  middle = y * side + side / 2
  if (@start.y > middle) == (@end.y > middle) { return none }
  column = @column_at(middle).first
  prove every x: GridIndex {
    passes_through(self, x, y) or (column <= x) == passes_left_of(self, x, y)
  } by {
    crosses_outside(self, x, y)
  }

  column
}

spec fn has_column(spans: [Span], x: Int) -> Bool {
  any span in spans { span.first <= x < span.past }
}

spec fn is_by_first(spans: [Span]) -> Bool {
  every j in 0..spans.size {
    every i in 0..j { spans[i].first <= spans[j].first }
  }
}

// A square shares area with the field if an edge passes through its inside. Any other square is
// wholly in or wholly out, and is in if the edges cross the row's middle line an odd number of
// times to its left. The spans are in order of their first columns, and may overlap.
fn spans_in_row(edges: [Edge], y: Int) -> List<Span> {
  proved require every edge in edges { edge.start != edge.end }
  claim is_by_first(result)
  claim every x: GridIndex { has_column(result, x) == is_under(edges, x, y) }

  var spans = List<Span>(), crossings = List<Int>()
  for at, edge in edges {
    invariant every x: GridIndex {
      has_column(spans, x) == any done in edges[..at] { passes_through(done, x, y) }
    }

    invariant every x: GridIndex {
      has_column(spans, x)
        or crossings.count(it => it <= x) == edges[..at].count(it => passes_left_of(it, x, y))
    }

    if edge.span_in_row(y) is some(span) { spans.push(span) }
    if edge.crossing_in_row(y) is some(column) { crossings.push(column) }
  }

  crossings.sort()
  spans.append(spans_between(crossings))
  spans.sort_by_int(span => span.first)
  spans
}

// Pairs up the crossings, which are in order. A ring has an even number of them.
fn spans_between(crossings: [Int]) -> List<Span> {
  require crossings.size % 2 == 0
  proved require every j in 0..crossings.size {
    every i in 0..j { crossings[i] <= crossings[j] }
  }

  claim every x: GridIndex {
    has_column(result, x) == (crossings.count(it => it <= x) % 2 == 1)
  }

  var spans = List<Span>()
  for i in 0..crossings.size / 2 {
    invariant every x: GridIndex {
      has_column(spans, x) == (crossings[..2 * i].count(it => it <= x) % 2 == 1)
    }

    spans.push(Span { first: crossings[2 * i], past: crossings[2 * i + 1] })
  }

  spans
}

fn add_row(edit squares: List<Square>, y: Int, spans: [Span]) {
  proved require is_in_order(squares) and every square in squares { square.y < y }
  proved require is_by_first(spans)
  claim is_in_order(squares) and every square in squares { square.y <= y }
  claim if succeeds {
    every square: Square {
      squares.has(square)
        == ((old squares).has(square) or (square.y == y and has_column(spans, square.x)))
    }
  }

  var next_x: Int = -grid_reach
  for at, span in spans {
    invariant is_in_order(squares)
      and every square in squares { (square.y, square.x) < (y, next_x) }
    invariant every square: Square {
      squares.has(square)
        == ((old squares).has(square) or (square.y == y and has_column(spans[..at], square.x)))
    }

    next_x = max(next_x, span.first)
    while next_x < span.past {
      invariant every square: Square {
        squares.has(square)
          == ((old squares).has(square)
            or (square.y == y
              and (has_column(spans[..at], square.x) or span.first <= square.x < next_x)))
      }

      if squares.size == max_squares { fail BadOutline.too_many_squares }
      squares.push(Square { x: next_x, y })
      next_x += 1
    }
  }
}
