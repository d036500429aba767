import json
import random

// Takes an outline as a customer writes it, and returns its squares as "x,y x,y".
fn under(outline: Str) -> Text {
  squares_under(json.decode<List<Corner>>(outline)).map(it => "{it.x},{it.y}").join(" ")
}

test "a square counts if it shares any area with the field" {
  expect under("[[0.2,0.2],[0.8,0.2],[0.5,0.7]]") == "0,0"
  expect under("[[-0.5,-0.5],[0.5,-0.5],[0.5,0.5],[-0.5,0.5]]") == "-1,-1 0,-1 -1,0 0,0"
  expect under("[[0,0],[1.000001,0],[1,1],[0,1]]") == "0,0 1,0"
  expect under("[[0,0],[2,0],[0,2.000001]]") == "0,0 1,0 0,1 1,1 0,2"
}

test "a square that shares only an edge or a corner doesn't count" {
  expect under("[[0,0],[2,0],[2,1],[0,1]]") == "0,0 1,0"
  expect under("[[0,0],[2,0],[0,2]]") == "0,0 1,0 0,1"
}

test "the inside of a field counts, and a bay in it doesn't" {
  expect under("[[0.5,0.5],[2.5,0.5],[2.5,2.5],[0.5,2.5]]").contains("1,1")
  expect under("[[0,0],[3,0],[3,2],[2,2],[2,1],[1,1],[1,2],[0,2]]") == "0,0 1,0 2,0 0,1 2,1"
}

test "a repeated corner, or one along a straight edge, changes nothing" {
  expect under("[[0,0],[1,0],[1,0],[2,0],[2,1],[0,1],[0,0]]") == "0,0 1,0"
}

test "the grid's far corners work" {
  expect under("[[1000000,1000000],[999999.5,1000000],[1000000,999999.5]]") == "999999,999999"
  expect under("[[-1000000,-1000000],[-999999,-1000000],[-1000000,-999999]]") == "-1000000,-1000000"
}

test "an outline with no clear inside is refused" {
  expect under(each("[]", "[[0,0]]", "[[0,0],[1,1],[0,0]]")) fails :too_few_corners
  expect under("[[0,0],[1,1],[2,2]]") fails :meets_itself
  expect under("[[0,0],[2,2],[2,0],[0,2]]") fails :meets_itself
  expect under("[[0,0],[4,0],[4,4],[2,0],[0,4]]") fails :meets_itself
  expect under("[[0,0],[2,0],[5,0],[2,0],[2,2]]") fails :meets_itself
}

type Small = Int where 0 <= it <= 3

test "an outline whose top stays above its bottom is never refused" (slices: List<(Small, Small)>) {
  var bottom: List<(Int, Int)> = [(-1, 0)], top: List<(Int, Int)> = [(-1, 1)]
  for x, (low, gap) in slices.first_items(100) + [(0, 0)] {
    bottom.push((x, low))
    top.push((x, low + gap + 1))
  }

  expect under(json.encode(bottom + top.reversed())) != ""
}

test "a field may have 10,000 squares and 1,000 corners" {
  expect under("[[0,0],[100,0],[100,100],[0,100]]").count(",") == 10_000
  expect under("[[0,0],[100,0],[100,100.000001],[0,100]]") fails :too_many_squares
  expect under("[[-1000000,-1000000],[1000000,-1000000],[0,1000000]]") fails :too_many_squares
  zigzag = List.filled_by(999, i => "[{i},{1 + i % 2}]").join(",")
  expect under("[{zigzag},[500,-1]]").contains("500,-1")
  expect under("[{zigzag},[500,-1],[499,-1]]") fails :too_many_corners
}

// The model cuts the outline down to one square, a side at a time, and measures what's left.
type Spot = [F64; 2]

fn clipped(ring: [Spot], distance_inside: fn(Spot) -> F64) -> List<Spot> {
  var kept = List<Spot>()
  for i, a in ring {
    b = ring[(i + 1) % ring.size]
    (at_a, at_b) = (distance_inside(a), distance_inside(b))
    if at_a >= 0.0 { kept.push(a) }
    if at_a * at_b < 0.0 {
      share = at_a / (at_a - at_b)
      kept.push([a[0] + share * (b[0] - a[0]), a[1] + share * (b[1] - a[1])])
    }
  }

  kept
}

fn shared_area(ring: [Spot], x: F64, y: F64) -> F64 {
  column = clipped(clipped(ring, it => it[0] - x), it => x + 1.0 - it[0])
  part = clipped(clipped(column, it => it[1] - y), it => y + 1.0 - it[1])
  var doubled = 0.0
  for i, a in part {
    b = part[(i + 1) % part.size]
    doubled += a[0] * b[1] - a[1] * b[0]
  }

  doubled.abs() / 2.0
}

// Corners on a coarse lattice often fall on grid lines, and their slivers are far larger than the
// model's rounding.
test "the squares are those that clipping leaves some area in" (seed: u32, is_coarse: Bool) {
  per_side = if is_coarse { 1 } else { 4 }
  var rng = random.new(seed), steps = List<(Int, Int)>()

  // Grow an outline a corner at a time, leaving out the corners that it's refused for.
  for _ in 0..20 {
    step = (rng.below(8 * per_side + 1) - 4 * per_side, rng.below(8 * per_side + 1) - 4 * per_side)
    var tried = copy steps
    tried.insert(rng.below(steps.size + 1), step)
    ring: List<Spot> = tried.map(((x, y)) => [F64(x) / F64(per_side), F64(y) / F64(per_side)])
    found = under(json.encode(ring)) catch BadOutline(why) {
      if why is :too_few_corners { steps = tried }
      continue
    }

    var expected = List<Text>()
    for y in -5..5 {
      for x in -5..5 {
        if shared_area(ring, F64(x), F64(y)) > 1e-9 { expected.push("{x},{y}") }
      }
    }

    expect found == expected.join(" ")
    steps = tried
  }
}
