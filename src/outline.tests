import big { Integer }
import json
import random

// Takes an outline as a customer writes it, and returns its squares as "x,y x,y".
fn under(outline: Str) -> Text {
  squares_under(json.decode<List<Corner>>(outline)).map(it => "{it.x},{it.y}").join(" ")
}

test "a square counts if it shares any area with the field" {
  expect under("[[0.2,0.2],[0.8,0.2],[0.5,0.7]]") == "0,0"
  expect under("[[-0.5,-0.5],[0.5,-0.5],[0.5,0.5],[-0.5,0.5]]") == "-1,-1 0,-1 -1,0 0,0"
  expect under("[[0,0],[1.000001,0],[1,1],[0,1]]") == "0,0 1,0"
  expect under("[[0,0],[2,0],[0,2.000001]]") == "0,0 1,0 0,1 1,1 0,2"
}

test "a square that shares only an edge or a corner doesn't count" {
  expect under("[[0,0],[2,0],[2,1],[0,1]]") == "0,0 1,0"
  expect under("[[0,0],[2,0],[0,2]]") == "0,0 1,0 0,1"
}

test "the inside of a field counts, and a bay in it doesn't" {
  expect under("[[0.5,0.5],[2.5,0.5],[2.5,2.5],[0.5,2.5]]").contains("1,1")
  expect under("[[0,0],[3,0],[3,2],[2,2],[2,1],[1,1],[1,2],[0,2]]") == "0,0 1,0 2,0 0,1 2,1"
}

test "a repeated corner, or one along a straight edge, changes nothing" {
  expect under("[[0,0],[1,0],[1,0],[2,0],[2,1],[0,1],[0,0]]") == "0,0 1,0"
}

test "the grid's far corners work" {
  expect under("[[1000000,1000000],[999999.5,1000000],[1000000,999999.5]]") == "999999,999999"
  expect under("[[-1000000,-1000000],[-999999,-1000000],[-1000000,-999999]]") == "-1000000,-1000000"
}

test "an outline with no clear inside is refused" {
  expect under(each("[]", "[[0,0]]", "[[0,0],[1,1],[0,0]]")) fails :too_few_corners
  expect under("[[0,0],[1,1],[2,2]]") fails :meets_itself
  expect under("[[0,0],[2,2],[2,0],[0,2]]") fails :meets_itself
  expect under("[[0,0],[4,0],[4,4],[2,0],[0,4]]") fails :meets_itself
  expect under("[[0,0],[2,0],[5,0],[2,0],[2,2]]") fails :meets_itself
}

type Small = Int where 0 <= it <= 3

test "an outline whose top stays above its bottom is never refused" (slices: List<(Small, Small)>) {
  var bottom: List<(Int, Int)> = [(-1, 0)], top: List<(Int, Int)> = [(-1, 1)]
  for x, (low, gap) in slices.first_items(100) + [(0, 0)] {
    bottom.push((x, low))
    top.push((x, low + gap + 1))
  }

  expect under(json.encode(bottom + top.reversed())) != ""
}

test "a field may have 10,000 squares and 1,000 corners" {
  expect under("[[0,0],[100,0],[100,100],[0,100]]").count(",") == 10_000
  expect under("[[0,0],[100,0],[100,100.000001],[0,100]]") fails :too_many_squares
  expect under("[[-1000000,-1000000],[1000000,-1000000],[0,1000000]]") fails :too_many_squares
  zigzag = List.filled_by(999, i => "[{i},{1 + i % 2}]").join(",")
  expect under("[{zigzag},[500,-1]]").contains("500,-1")
  expect under("[{zigzag},[500,-1],[499,-1]]") fails :too_many_corners
}

// The model cuts the outline down to one square, a side at a time, and measures what's left.
type Spot = [F64; 2]

fn clipped(ring: [Spot], distance_inside: fn(Spot) -> F64) -> List<Spot> {
  var kept = List<Spot>()
  for i, a in ring {
    b = ring[(i + 1) % ring.size]
    (at_a, at_b) = (distance_inside(a), distance_inside(b))
    if at_a >= 0.0 { kept.push(a) }
    if at_a * at_b < 0.0 {
      share = at_a / (at_a - at_b)
      kept.push([a[0] + share * (b[0] - a[0]), a[1] + share * (b[1] - a[1])])
    }
  }

  kept
}

fn shared_area(ring: [Spot], x: F64, y: F64) -> F64 {
  column = clipped(clipped(ring, it => it[0] - x), it => x + 1.0 - it[0])
  part = clipped(clipped(column, it => it[1] - y), it => y + 1.0 - it[1])
  var doubled = 0.0
  for i, a in part {
    b = part[(i + 1) % part.size]
    doubled += a[0] * b[1] - a[1] * b[0]
  }

  doubled.abs() / 2.0
}

// Corners on a coarse lattice often fall on grid lines, and their slivers are far larger than the
// model's rounding.
test "the squares are those that clipping leaves some area in" (seed: u32, is_coarse: Bool) {
  per_side = if is_coarse { 1 } else { 4 }
  var rng = random.new(seed), steps = List<(Int, Int)>()

  // Grow an outline a corner at a time, leaving out the corners that it's refused for.
  for _ in 0..20 {
    step = (rng.below(8 * per_side + 1) - 4 * per_side, rng.below(8 * per_side + 1) - 4 * per_side)
    var tried = copy steps
    tried.insert(rng.below(steps.size + 1), step)
    ring: List<Spot> = tried.map(((x, y)) => [F64(x) / F64(per_side), F64(y) / F64(per_side)])
    found = under(json.encode(ring)) catch BadOutline(why) {
      if why is :too_few_corners { steps = tried }
      continue
    }

    var expected = List<Text>()
    for y in -5..5 {
      for x in -5..5 {
        if shared_area(ring, F64(x), F64(y)) > 1e-9 { expected.push("{x},{y}") }
      }
    }

    expect found == expected.join(" ")
    steps = tried
  }
}

// The second model clips with exact fractions, so it sees the thinnest sliver anywhere on the grid.
// A Pin is a corner, in millionths.
type Pin = (Int, Int)

const million = 1_000_000

// The point whose coordinate on each axis is `scaled[axis] / divisor`. The divisor is positive.
data Exact { scaled: List<Integer>, divisor: Integer }

// Keeps the part of the ring that's above a grid line if `sign` is 1, or below it if that's -1.
fn cut(ring: [Exact], axis: Int, line: Int, sign: Int) -> List<Exact> {
  depths = ring.map(it => it.scaled[axis].sub(it.divisor.mul_int(line)).mul_int(sign))
  var kept = List<Exact>()
  for i, a in ring {
    next = (i + 1) % ring.size
    if depths[i].sign() >= 0 { kept.push(a) }
    if depths[i].sign() * depths[next].sign() < 0 {
      (b, of_a, of_b) = (ring[next], depths[next].abs(), depths[i].abs())
      kept.push(Exact {
        scaled: List.filled_by(2, k => a.scaled[k].mul(of_a).add(b.scaled[k].mul(of_b))),
        divisor: a.divisor.mul(of_a).add(b.divisor.mul(of_b)),
      })
    }
  }

  kept
}

fn shares_area(pins: [Pin], x: Int, y: Int) -> Bool {
  ring = pins.map(pin => Exact {
    scaled: [Integer.from_int(pin.0), Integer.from_int(pin.1)],
    divisor: Integer.from_int(million),
  })

  part = cut(cut(cut(cut(ring, 0, x, 1), 0, x + 1, -1), 1, y, 1), 1, y + 1, -1)
  var top = Integer.from_int(0), bottom = Integer.from_int(1)
  for i, a in part {
    b = part[(i + 1) % part.size]
    term_top = a.scaled[0].mul(b.scaled[1]).sub(a.scaled[1].mul(b.scaled[0]))
    term_bottom = a.divisor.mul(b.divisor)
    (top, bottom) = (top.mul(term_bottom).add(term_top.mul(bottom)), bottom.mul(term_bottom))
  }

  not top.is_zero()
}

fn minus(a: Pin, b: Pin) -> Pin { (a.0 - b.0, a.1 - b.1) }
fn dot(a: Pin, b: Pin) -> i128 { i128(a.0) * i128(b.0) + i128(a.1) * i128(b.1) }
fn cross(a: Pin, b: Pin) -> i128 { dot(a, (b.1, -b.0)) }

type InCommon = no_point | one_point | a_stretch

// Solves a + t * (b - a) = c + u * (d - c), for t and u from 0 to 1.
fn in_common(a: Pin, b: Pin, c: Pin, d: Pin) -> InCommon {
  (first, second, between) = (minus(b, a), minus(d, c), minus(c, a))
  (t, u, divisor) = (cross(between, second), cross(between, first), cross(first, second))
  if divisor != 0 {
    are_within = [t, u].all(it => min(0, divisor) <= it <= max(0, divisor))
    return if are_within { :one_point } else { :no_point }
  }

  if u != 0 { return :no_point }
  (at_c, at_d) = (dot(between, first), dot(minus(d, a), first))
  length = min(max(at_c, at_d), dot(first, first)) - max(min(at_c, at_d), 0)
  if length < 0 { :no_point } else if length == 0 { :one_point } else { :a_stretch }
}

// Edges that are neighbors have just their corner in common, and no others have anything.
fn model_refusal(pins: [Pin]) -> BadOutline? {
  var ring = List<Pin>()
  for i, pin in pins {
    if pin != pins[(i + 1) % pins.size] { ring.push(pin) }
  }

  if ring.size < 3 { return :too_few_corners }
  for j in 0..ring.size {
    for i in 0..j {
      allowed: InCommon = if j - i == 1 or j - i == ring.size - 1 { :one_point } else { :no_point }
      found = in_common(ring[i], ring[i + 1], ring[j], ring[(j + 1) % ring.size])
      if found != allowed { return :meets_itself }
    }
  }

  none
}

fn squares_of(pins: [Pin]) -> List<Square> {
  squares_under(pins.map(((x, y)) => (Millionths.units(x), Millionths.units(y))))
}

// Checks the answer or the refusal, and returns the refusal.
fn check_exactly(pins: [Pin]) -> BadOutline? {
  squares = squares_of(pins) catch BadOutline(why) {
    expect model_refusal(pins) == why
    return why
  }

  expect model_refusal(pins) is none and not squares.is_empty()

  // A field is in one piece, so if any square were missed, one beside those found would be.
  found = Set.of(squares.map(it => (Int(it.x), Int(it.y))))
  var nearby = copy found
  for (x, y) in found {
    nearby.extend([(x - 1, y), (x + 1, y), (x, y - 1), (x, y + 1)])
  }

  for (x, y) in nearby { expect shares_area(pins, x, y) == found.has((x, y)) }
  none
}

// Where a test's field lies along one axis.
type Region = low_edge | origin | high_edge

// Returns the coordinate that's `offset` into a stretch of `length` squares in this region.
fn Region.at(self, length: Int, offset: Int) -> Int {
  start = match self {
    :low_edge => -million
    :origin => -length / 2
    :high_edge => million - length
  }

  start * million + offset.clamp(0, length * million)
}

// It's mostly on a grid line or a row's middle line, or a hair away from one.
fn near_a_line(edit rng: random.Rng, line: Int) -> Int {
  offsets = [0, 0, 0, 1, -1, 2, 499_999, 500_000, 500_001, rng.below(million)]
  line * million + offsets[rng.below(offsets.size)]
}

test "the squares and the refusals are the exact model's" (seed: u32, x: Region, y: Region) {
  var rng = random.new(seed), pins = List<Pin>()
  is_coarse = rng.below(3) == 0  // Whole corners often touch an edge or lie along one.
  for _ in 0..12 {
    offsets = List.filled_by(2, _ => {
      line = rng.below(5)
      if is_coarse { line * million } else { near_a_line(edit rng, line) }
    })

    var tried = copy pins
    tried.insert(rng.below(pins.size + 1), (x.at(4, offsets[0]), y.at(4, offsets[1])))
    if check_exactly(tried) != :meets_itself { pins = tried }
  }
}

// Its long edges pass the grid's corners at far less than a millionth.
test "a slanted sliver gets the exact model's squares" (seed: u32, x: Region, y: Region) {
  var rng = random.new(seed)
  (run, rise, repeats) = (1 + rng.below(4), 1 + rng.below(4), 1 + rng.below(15))
  (width, height, is_falling) = (run * repeats, rise * repeats, rng.below(2) == 0)
  ends = [(0, 0), (width, height), (width, height)]
  _ = check_exactly(ends.map(((right, up)) => {
    (dx, dy) = (right * million + rng.below(5) - 2, up * million + rng.below(5) - 2)
    (x.at(width, dx), y.at(height, if is_falling { height * million - dy } else { dy }))
  }))
}

type Width = Int where 1 <= it <= 10_001

test "a field is refused just when it has over 10,000 squares" (
  width: Width,
  x: Region,
  y: Region,
) {
  for height in [max(10_000 / width, 1), 10_000 / width + 1] {
    // It reaches a millionth into its last column and its last row.
    (left, right) = (x.at(width, 0), x.at(width, (width - 1) * million + 1))
    (bottom, top) = (y.at(height, 0), y.at(height, (height - 1) * million + 1))
    pins = [(left, bottom), (right, bottom), (right, top), (left, top)]
    if width * height <= 10_000 {
      expect squares_of(pins).size == width * height
    } else {
      expect squares_of(pins) fails :too_many_squares
    }
  }
}

test "edges that span the whole grid are compared exactly" {
  far = million * million
  corners = [(-far, -far), (far, far - 2), (far, far)]
  expect squares_of(corners + [(0, -1), (-far, 0)]) fails :meets_itself
  expect squares_of(corners + [(0, 0), (-far, 0)]) fails :too_many_squares
}
