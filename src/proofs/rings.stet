// Lemmas about closed rings: a line in any direction tells whether a point is in their field.
part of rings

// How far to the left of `along` the point is, and how far in its direction, times its length.
pub spec fn height(along: Vector, point: Point) -> Int {
  opaque
  along.x * point.y - along.y * point.x
}

pub spec fn distance(along: Vector, point: Point) -> Int {
  opaque
  along.x * point.x + along.y * point.y
}

pub spec fn level(along: Vector, corner: Vector) -> Int { height(along, exact(corner)) }

pub spec fn is_direction(along: Vector) -> Bool { along.x != 0 or along.y != 0 }

// This is `is_to_the_east`, for any direction.
pub spec fn is_ahead(edge: Edge, along: Vector, point: Point) -> Bool {
  (level(along, edge.from) <= height(along, point) < level(along, edge.to)
      and side(edge, point) > 0)
    or (level(along, edge.to) <= height(along, point) < level(along, edge.from)
      and side(edge, point) < 0)
}

proof fn ring_is_closed(ring: [Vector]) {
  claim are_closed(edges_round(ring))

  if ring.size > 0 {
    prove edges_round(ring).map(edge => edge.from) == ring
    prove edges_round(ring).map(edge => edge.to) == ring[1..] + ring[..1]
  }
}

pub proof fn rings_are_closed(rings: [List<Vector>]) {
  decreases rings.size

  claim are_closed(rings.flat_map(ring => edges_round(ring)))

  if rings.last() is some(last) {
    spec earlier = rings[..rings.size - 1]
    rings_are_closed(earlier)
    ring_is_closed(last)
    closed_edges_join(earlier.flat_map(ring => edges_round(ring)), edges_round(last))
  }
}

proof fn closed_edges_join(a: [Edge], b: [Edge]) {
  require are_closed(a), are_closed(b)

  claim are_closed(a + b)
}

proof fn ends_add_up(edges: [Edge], is_inside: fn(Vector) -> Bool) {
  claim edges.count(edge => is_inside(edge.from) != is_inside(edge.to))
    == edges.map(edge => edge.from).count(is_inside)
      + edges.map(edge => edge.to).count(is_inside)
      - 2 * edges.count(edge => is_inside(edge.from) and is_inside(edge.to))
}

// Closed rings leave any part of the plane as often as they enter it.
pub proof fn rings_come_back(edges: [Edge], is_inside: fn(Vector) -> Bool) {
  require are_closed(edges)

  claim edges.count(edge => is_inside(edge.from) != is_inside(edge.to)) % 2 == 0

  ends_add_up(edges, is_inside)
}

// The corner is between the line due east from the point and the line that runs `along` from it.
spec fn is_between(along: Vector, point: Point, corner: Vector) -> Bool {
  is_north = corner.y > point.y
  is_left = level(along, corner) > height(along, point)
  if along.y > 0 {
    is_north and not is_left
  } else if along.y < 0 {
    is_left and not is_north
  } else {
    along.x < 0 and (is_north or (corner.y == point.y and corner.x < point.x))
  }
}

// Two arrows that point the same way agree on the sign of any measure of them.
proof fn same_way(a: Point, b: Point, per_x: Int, per_y: Int) {
  require a.x * b.y == a.y * b.x, a.x * b.x + a.y * b.y > 0

  claim (per_x * a.x + per_y * a.y).sign() == (per_x * b.x + per_y * b.y).sign()
}

spec fn seen_from(point: Point, corner: Vector) -> Point {
  Point { x: corner.x - point.x, y: corner.y - point.y }
}

// How the signs of two products follow from those of their factors.
pub proof fn signs_multiply(a: Int, b: Int) {
  claim (a * b > 0) == ((a > 0 and b > 0) or (a < 0 and b < 0))
  claim (a * b == 0) == (a == 0 or b == 0)
}

// An edge crosses just one of the two lines exactly if it has just one end between them.
proof fn edge_enters_or_leaves(edge: Edge, along: Vector, point: Point) {
  require is_direction(along), not lies_on(edge, point)

  claim (is_to_the_east(edge, point) != is_ahead(edge, along, point))
    == (is_between(along, point, edge.from) != is_between(along, point, edge.to))

  spec a = seen_from(point, edge.from)
  spec b = seen_from(point, edge.to)
  spec above_a = level(along, edge.from) - height(along, point)
  spec above_b = level(along, edge.to) - height(along, point)
  prove side(edge, point) == a.x * b.y - a.y * b.x
  prove above_a == along.x * a.y - along.y * a.x and above_b == along.x * b.y - along.y * b.x
  if side(edge, point) == 0 {
    same_way(a, b, -along.y, along.x)
  } else if along.y != 0 {
    prove side(edge, point) * along.y == a.y * above_b - b.y * above_a
    signs_multiply(a.y, above_b)
  }
}

proof fn differences_add_up(edges: [Edge], a: fn(Edge) -> Bool, b: fn(Edge) -> Bool) {
  claim edges.count(edge => a(edge) != b(edge))
    == edges.count(a) + edges.count(b) - 2 * edges.count(edge => a(edge) and b(edge))
}

pub proof fn any_line_tells(edges: [Edge], along: Vector, point: Point) {
  require are_closed(edges), is_direction(along)

  claim is_in_field(edges, point)
    == (edges.any(edge => lies_on(edge, point))
      or edges.count(edge => is_ahead(edge, along, point)) % 2 == 1)

  if not edges.any(edge => lies_on(edge, point)) {
    prove every edge in edges {
      (is_to_the_east(edge, point) != is_ahead(edge, along, point))
        == (is_between(along, point, edge.from) != is_between(along, point, edge.to))
    } by {
      edge_enters_or_leaves(edge, along, point)
    }

    rings_come_back(edges, corner => is_between(along, point, corner))
    differences_add_up(
      edges,
      edge => is_to_the_east(edge, point),
      edge => is_ahead(edge, along, point),
    )
  }
}

// Lying on an edge is the same seen from any direction.
pub proof fn edge_turns(edge: Edge, along: Vector, point: Point) {
  require is_direction(along)

  spec above_a = level(along, edge.from) - height(along, point)
  spec above_b = level(along, edge.to) - height(along, point)
  spec ahead_a = distance(along, exact(edge.from)) - distance(along, point)
  spec ahead_b = distance(along, exact(edge.to)) - distance(along, point)
  claim lies_on(edge, point)
    == (side(edge, point) == 0 and ahead_a * ahead_b + above_a * above_b <= 0)
  claim (side(edge, point) == 0) == (ahead_a * above_b == above_a * ahead_b)

  spec a = seen_from(point, edge.from)
  spec b = seen_from(point, edge.to)
  spec scale = along.x * along.x + along.y * along.y
  prove scale > 0
  prove side(edge, point) * scale == ahead_a * above_b - above_a * ahead_b
  signs_multiply(a.x * b.x + a.y * b.y, scale)
}

// Two arrows along one line point opposite ways exactly if both of their components do.
proof fn opposite_ways(a: Point, b: Point) {
  require a.x * b.y == a.y * b.x

  claim (a.x * b.x + a.y * b.y <= 0)
    == (min(a.x, b.x) <= 0 <= max(a.x, b.x) and min(a.y, b.y) <= 0 <= max(a.y, b.y))
  claim if a.y != b.y and min(a.y, b.y) <= 0 <= max(a.y, b.y) {
    min(a.x, b.x) <= 0 <= max(a.x, b.x)
  }
}

// A point on an edge is within the heights and the distances of its ends.
pub proof fn edge_has_extent(edge: Edge, along: Vector, point: Point) {
  require is_direction(along)

  spec low = min(level(along, edge.from), level(along, edge.to))
  spec high = max(level(along, edge.from), level(along, edge.to))
  spec from = distance(along, exact(edge.from))
  spec to = distance(along, exact(edge.to))
  spec at = height(along, point)
  claim if lies_on(edge, point) { low <= at <= high }
  claim if low <= at <= high and low < high { lies_on(edge, point) == (side(edge, point) == 0) }
  claim if low == at == high {
    lies_on(edge, point) == (min(from, to) <= distance(along, point) <= max(from, to))
  }

  claim if low < high and at == level(along, edge.to) {
    lies_on(edge, point) == (distance(along, point) == to)
  }

  spec a = Point { x: from - distance(along, point), y: level(along, edge.from) - at }
  spec b = Point { x: to - distance(along, point), y: level(along, edge.to) - at }
  edge_turns(edge, along, point)
  if side(edge, point) == 0 { opposite_ways(a, b) }
}

// A point in the field is no higher than every corner, and no lower.
pub proof fn field_has_extent(edges: [Edge], along: Vector, point: Point) {
  require are_closed(edges), is_direction(along), is_in_field(edges, point)

  claim any edge in edges {
    min(level(along, edge.from), level(along, edge.to))
      <= height(along, point)
      <= max(level(along, edge.from), level(along, edge.to))
  }

  any_line_tells(edges, along, point)
  if edges.first_where(edge => lies_on(edge, point)) is some(edge) {
    edge_has_extent(edge, along, point)
  }
}

// So it fits in a Vector, since they do.
pub proof fn field_point_fits(edges: [Edge], point: Point) {
  require are_closed(edges), is_in_field(edges, point)

  claim exact(nearest_vector(point)) == point

  field_has_extent(edges, Vector { x: 1, y: 0 }, point)
  field_has_extent(edges, Vector { x: 0, y: 1 }, point)
}

spec fn times_on(ring: [Vector], point: Point) -> Int {
  edges_round(ring).count(edge => lies_on(edge, point))
}

spec fn times_east(ring: [Vector], point: Point) -> Int {
  edges_round(ring).count(edge => is_to_the_east(edge, point))
}

proof fn counts_add_by_ring(rings: [List<Vector>], passes: fn(Edge) -> Bool) {
  claim rings.flat_map(ring => edges_round(ring)).count(passes)
    == rings.sum(ring => edges_round(ring).count(passes))
}

proof fn field_adds_rings(rings: [List<Vector>], point: Point) {
  claim is_in_rings(rings, point)
    == (rings.sum(ring => times_on(ring, point)) > 0
      or rings.sum(ring => times_east(ring, point)) % 2 == 1)

  counts_add_by_ring(rings, edge => lies_on(edge, point))
  counts_add_by_ring(rings, edge => is_to_the_east(edge, point))
}

spec fn count_alike(ring: [Vector], other: [Vector], point: Point) -> Bool {
  times_on(other, point) == times_on(ring, point)
    and times_east(other, point) == times_east(ring, point)
}

proof fn ring_may_be_replaced(rings: [List<Vector>], at: Int, other: List<Vector>, point: Point) {
  require 0 <= at < rings.size and count_alike(rings[at], other, point)

  claim is_in_rings(rings.with_item_at(at, other), point) == is_in_rings(rings, point)

  field_adds_rings(rings.with_item_at(at, other), point)
}

proof fn ring_turns(ring: [Vector], start: Int) {
  require 0 <= start < ring.size

  spec edges = edges_round(ring)
  spec turned = ring[start..] + ring[..start]
  claim every point: Point { count_alike(ring, turned, point) }

  prove edges_round(turned) == edges[start..] + edges[..start]
}

proof fn ring_reverses(ring: [Vector], point: Point) {
  require ring.size > 0

  claim count_alike(ring, ring.reversed(), point)

  spec last = ring.size - 1
  spec back = edges_round(ring).map(edge => Edge { from: edge.to, to: edge.from })
  prove back.size == ring.size and edges_round(ring.reversed()).size == ring.size
  prove every at in 0..ring.size {
    edges_round(ring.reversed())[at] == back[if at < last { last - 1 - at } else { last }]
  }

  prove edges_round(ring.reversed()) == back[..last].reversed() + back[last..]
  prove back == back[..last] + back[last..]
  prove every edge: Edge {
    lies_on(Edge { from: edge.to, to: edge.from }, point) == lies_on(edge, point)
      and is_to_the_east(Edge { from: edge.to, to: edge.from }, point)
        == is_to_the_east(edge, point)
  }

  prove back.count(edge => lies_on(edge, point)) == times_on(ring, point)
  prove back.count(edge => is_to_the_east(edge, point)) == times_east(ring, point)
}
