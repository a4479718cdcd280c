// A convex outline, and the spots of a grid within it. A point on the outline counts as within.
import ./area {
  Area, Side, are_between, end_reach, exact_offsets, has_offset, has_row, has_spot, has_widths,
  listing, listing_has, listing_rises, rows_between, side_reach, width, within_floor,
}
import ./grid {
  ExactOffset, Grid, Offset, exact_cross, is_independent, is_on_grid, leads_to, one_offset_leads,
  point_at, vector_at,
}
import ./vector {
  Point, Vector, all_points, counted_once, exact, list_counts_points, nearest_vector,
}

part proofs/hull, proofs/within, proofs/crossings, proofs/sides

// The claims' own geometry, which is exact and shares nothing with the code. The area is positive
// if the triangle runs counterclockwise.
pub spec fn twice_area(a: Vector, b: Vector, c: Vector) -> Int {
  opaque
  (b.x - a.x) * (c.y - a.y) - (b.y - a.y) * (c.x - a.x)
}

pub spec fn is_one_line(points: [Vector]) -> Bool {
  every a in points {
    every b in points {
      every c in points { twice_area(a, b, c) == 0 }
    }
  }
}

// An edge is known by the index of the corner that it starts at. This is the one that it ends at.
spec fn after(corners: [Vector], edge: Int) -> Int {
  if edge + 1 == corners.size { 0 } else { edge + 1 }
}

// Positive if the point is on the inner side of the edge.
spec fn lean(corners: [Vector], edge: Int, point: Vector) -> Int {
  if 0 <= edge < corners.size {
    twice_area(corners[edge], corners[after(corners, edge)], point)
  } else {
    0
  }
}

// The point is beyond none of the edges.
pub spec fn is_within(corners: [Vector], point: Vector) -> Bool {
  every edge in 0..corners.size { lean(corners, edge, point) >= 0 }
}

// The point is within the corners, and on none of the edges.
pub spec fn is_strictly_within(corners: [Vector], point: Vector) -> Bool {
  every edge in 0..corners.size { lean(corners, edge, point) > 0 }
}

// The point is on the grid and within the corners, so it's either planted or vacant.
pub spec fn is_spot(corners: [Vector], grid: Grid, point: Vector) -> Bool {
  is_on_grid(grid, point) and is_within(corners, point)
}

pub spec fn spot_count(corners: [Vector], grid: Grid) -> Int {
  opaque
  all_points().count(point => is_spot(corners, grid, point))
}

// The offsets lead to every spot and to nothing else, once each, by row and then by position.
pub spec fn are_spots_within(offsets: [Offset], corners: [Vector], grid: Grid) -> Bool {
  (every offset in offsets {
    every point: Vector {
      if leads_to(grid, offset.rows, offset.positions, point) { is_within(corners, point) }
    }
  })
    and (every point: Vector {
      if is_spot(corners, grid, point) {
        any offset in offsets { leads_to(grid, offset.rows, offset.positions, point) }
      }
    })
    and (every j in 0..offsets.size {
      every i in 0..j {
        (offsets[i].rows, offsets[i].positions) < (offsets[j].rows, offsets[j].positions)
      }
    })
}

// Each edge has all of the other corners on its inner side.
spec fn is_convex(corners: [Vector]) -> Bool {
  every edge in 0..corners.size {
    every at in 0..corners.size {
      at == edge or at == after(corners, edge) or lean(corners, edge, corners[at]) > 0
    }
  }
}

// The corners enclose all of the points, and no more than they have to.
pub spec fn is_outline(corners: [Vector], points: [Vector]) -> Bool {
  (every corner in corners { points.has(corner) })
    and (every point in points { is_within(corners, point) })
}

// The corners run counterclockwise from the leftmost.
pub type Boundary { pub readonly corners: List<Vector> }
  claim @corners.size >= 3 and is_convex(@corners)

// Returns the convex hull of the points, or none if they're all in one line.
pub fn Boundary.around(points: [Vector]) -> Boundary? {
  claim (result is none) == is_one_line(points)
  claim if result is some(boundary) { is_outline(boundary.corners, points) }

  sorted = points.sorted()
  lower = half_hull(sorted, proof_only(true))
  upper = half_hull(sorted.reversed(), proof_only(false))
  prove every point in sorted { points.has(point) }
  proof if sorted.size > 0 {
    halves_close_up(sorted, lower + [sorted[sorted.size - 1]], upper + [sorted[0]], lower + upper)
  }

  corners = lower + upper
  if corners.size < 3 { return none }
  prove points.has(corners[0]) and points.has(corners[1]) and points.has(corners[2])
  Boundary { corners }
}

pub proof fn corner_order_is_forgotten(a: [Vector], b: [Vector]) {
  require is_permutation(a, b)

  claim Boundary.around(a) == Boundary.around(b)
  claim if Boundary.around(a) is some(boundary) {
    boundary.inner_corners(a) == boundary.inner_corners(b)
  }

  prove a.sorted() == b.sorted()
}

// Follows the hull from the first of the sorted points, and stops just before the last.
fn half_hull(sorted: [Vector], is_forward: ProofOnly<Bool>) -> List<Vector> {
  proved require is_in_order(sorted, is_forward)
  claim if sorted.last() is some(last) {
    is_half_hull(result + [last], sorted, is_forward)
  } else {
    result.is_empty()
  }

  var chain = List<Vector>()
  for at, point in sorted {
    invariant if at == 0 { chain.is_empty() } else { is_half_hull(chain, sorted[..at], is_forward) }

    proof if at > 0 { half_hull_awaits(chain, sorted[..at], point, is_forward) }
    while chain.size >= 2 and turn(chain[chain.size - 2], chain[chain.size - 1], point) <= 0 {
      proof pop_keeps_chain(chain, sorted[..at], point, is_forward)
      _ = chain.pop()
    }

    proof if at > 0 { push_keeps_chain(chain, sorted[..at], point, is_forward) }
    chain.push(point)
  }

  _ = chain.pop()
  chain
}

// Positive if `point` is to the left of the line from `from` to `to`, and 0 if it's on the line.
pub fn turn(from: Vector, to: Vector, point: Vector) -> i128 {
  claim result == twice_area(from, to, point)

  to.minus(from).cross(point.minus(from))
}

// Returns three of the points that aren't in one line, if there are any. It needs no sort.
pub fn find_triangle(points: [Vector]) -> (Vector, Vector, Vector)? {
  claim (result is none) == is_one_line(points)
  claim if result is some((a, b, c)) {
    points.has(a) and points.has(b) and points.has(c) and twice_area(a, b, c) != 0
  }

  a = try points.first()
  b = try points.first_where(point => point != a)
  c = points.first_where(point => turn(a, b, point) != 0) else {
    proof one_line_holds(points, a, b)
    return none
  }

  (a, b, c)
}

pub fn Boundary.contains(self, point: Vector) -> Bool {
  claim result == is_within(@corners, point)

  @clearance(point) >= 0
}

// Returns the listed corners that are strictly inside the boundary, once each, by x and then y.
pub fn Boundary.inner_corners(self, listed: [Vector]) -> List<Vector> {
  claim every point: Vector {
    result.count_of(point)
      == if listed.has(point) and is_strictly_within(@corners, point) { 1 } else { 0 }
  }

  claim every corner in result { result[0] <= corner }

  var distinct = listed.sorted()
  distinct.dedup()
  prove every point: Vector {
    distinct.count_of(point) == if listed.has(point) { 1 } else { 0 }
  } by {
    counted_once(distinct, point)
  }

  distinct.filter(corner => @clearance(corner) > 0)
}

// Positive inside the boundary, 0 on its edge and negative beyond it. Finds the point's triangle in
// a fan from the first corner, so that many corners cost little.
fn Boundary.clearance(self, point: Vector) -> i128 {
  claim (result >= 0) == is_within(@corners, point)
  claim (result > 0) == is_strictly_within(@corners, point)

  hub = @corners[0]
  last = @corners.size - 1
  beside_hub = min(turn(hub, @corners[1], point), turn(@corners[last], hub, point))
  if beside_hub < 0 { return beside_hub }

  var at = 1, beyond = last
  while beyond - at > 1 {
    invariant 1 <= at < beyond <= last
    invariant twice_area(@corners[beyond], hub, point) >= 0

    middle = (at + beyond) / 2
    if turn(hub, @corners[middle], point) >= 0 { at = middle } else { beyond = middle }
  }

  proof if lean(@corners, at, point) >= 0 { fan_is_within(@corners, at, point) }
  proof if beside_hub > 0 and lean(@corners, at, point) > 0 { fan_is_clear(@corners, at, point) }
  min(beside_hub, turn(@corners[at], @corners[at + 1], point))
}

// Counts without visiting each row, since a candidate grid may have far too many.
pub fn Boundary.count_spots(self, grid: Grid) -> i128 {
  proved require is_independent(grid.steps)
  claim result == spot_count(@corners, grid)

  area = @area(grid)
  proof listing_counts_spots(area, @corners, grid)
  area.count(area.rows)
}

// Returns the offsets of the spots, by row and then by position.
pub fn Boundary.spots(self, grid: Grid) -> List<Offset> {
  proved require is_independent(grid.steps)
  claim are_spots_within(result, @corners, grid)

  area = @area(grid)
  var spots = List<Offset>()
  area.collect(area.rows, edit spots)
  proof listed_spots_are_exact(area, @corners, grid, spots)
  spots
}

// The boundary in terms of the grid's rows.
fn Boundary.area(self, grid: Grid) -> Area {
  proved require is_independent(grid.steps)
  claim is_area_of(result, @corners, grid) and has_widths(result)
  claim result.rows.start <= result.rows.end

  corners = @corners
  along = grid.steps.along
  cell = grid.steps.signed_area()

  // A corner's height is its row, which may be a fraction, times the area of a cell.
  heights = corners.map(corner => along.cross(corner.minus(grid.origin)) * cell.sign())
  bottom = heights.min() else panic("a boundary has corners")
  top = heights.max() else panic("a boundary has corners")

  prove every at in 0..corners.size { heights[at] == corner_height(corners, row_ramp(grid), at) }

  prove has_extent(corners, row_ramp(grid), bottom, top)

  var sides = List<Side>()
  for at, corner in corners {
    invariant stand_for_edges(sides, corners, grid, bottom, at)

    next = (at + 1) % corners.size
    prove next == after(corners, at)
    proof cross_is_rise(corners, grid, at)
    edge = corners[next].minus(corner)
    rise = along.cross(edge)
    prove rise == rise_of(corners, grid, at)
    if rise == 0 { continue }

    // A row through a corner goes to the edge below that corner, if there is one.
    low = min(heights[at], heights[next])
    high = max(heights[at], heights[next])
    side = Side {
      rows: rows_between(if low == bottom { low } else { low + 1 }, high, cell.abs()),
      is_far_end: rise > 0,
      base: edge.cross(grid.origin.minus(corner)),
      slope: edge.cross(grid.steps.across),
      divisor: rise.abs(),
    }

    prove side.base == twice_area(corner, corners[next], grid.origin)
    proof side_stands_for_edge(sides, side, corners, grid, bottom, at)
    sides.push(side)
  }

  area = Area { rows: rows_between(bottom, top, cell.abs()), sides }
  proof area_is_exact(area, corners, grid, bottom, top)
  area
}
