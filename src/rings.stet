// The rings that outline a field, and the reasons to refuse them.
import ./boundary { find_triangle, turn }
import ./vector { Point, Vector, exact, nearest_vector }

part proofs/rings

pub data Edge { from: Vector, to: Vector }

pub Edge is Ordered

// The claims' own geometry, which is exact and shares nothing with the code. This is positive if
// the point is to the left of the edge's line.
pub spec fn side(edge: Edge, point: Point) -> Int {
  opaque
  (edge.to.x - edge.from.x) * (point.y - edge.from.y)
    - (edge.to.y - edge.from.y) * (point.x - edge.from.x)
}

// The point is on the edge's line, and its ends aren't both the same way from it.
pub spec fn lies_on(edge: Edge, point: Point) -> Bool {
  opaque
  side(edge, point) == 0
    and (edge.from.x - point.x) * (edge.to.x - point.x)
        + (edge.from.y - point.y) * (edge.to.y - point.y)
      <= 0
}

// A line due east from the point crosses the edge. A corner on that line counts as south of it.
pub spec fn is_to_the_east(edge: Edge, point: Point) -> Bool {
  (edge.from.y <= point.y < edge.to.y and side(edge, point) > 0)
    or (edge.to.y <= point.y < edge.from.y and side(edge, point) < 0)
}

// The point is on an edge, or else inside an odd number of rings: in a parcel, but not its holes.
pub spec fn is_in_field(edges: [Edge], point: Point) -> Bool {
  opaque
  edges.any(edge => lies_on(edge, point))
    or edges.count(edge => is_to_the_east(edge, point)) % 2 == 1
}

// An edge from each corner to the next, and from the last to the first.
pub spec fn edges_round(ring: [Vector]) -> List<Edge> {
  first = ring.first() else return []
  range_list(0, ring.size)
    .map(at => Edge { from: ring.get(at) else first, to: ring.get(at + 1) else first })
}

pub spec fn is_in_rings(rings: [List<Vector>], point: Point) -> Bool {
  is_in_field(rings.flat_map(ring => edges_round(ring)), point)
}

// The rings' order doesn't change which points are in the field.
pub proof fn ring_order_keeps_field(
  rings: [List<Vector>],
  same_rings: [List<Vector>],
  point: Point,
) {
  require is_permutation(rings, same_rings)

  claim is_in_rings(same_rings, point) == is_in_rings(rings, point)

  // The field depends only on two sums over the rings.
  field_adds_rings(rings, point)
}

// Nor does reversing one of them, or starting it at another corner.
pub proof fn ring_start_keeps_field(rings: [List<Vector>], at: Int, start: Int, point: Point) {
  require 0 <= at < rings.size and 0 <= start < rings[at].size

  spec ring = rings[at]
  claim is_in_rings(rings.with_item_at(at, ring.reversed()), point) == is_in_rings(rings, point)
  claim is_in_rings(rings.with_item_at(at, ring[start..] + ring[..start]), point)
    == is_in_rings(rings, point)

  ring_reverses(ring, point)
  ring_may_be_replaced(rings, at, ring.reversed(), point)
  ring_turns(ring, start)
  ring_may_be_replaced(rings, at, ring[start..] + ring[..start], point)  // The same, for this one.
}

// As many edges begin at each corner as end there.
pub spec fn are_closed(edges: [Edge]) -> Bool {
  opaque
  is_permutation(edges.map(edge => edge.from), edges.map(edge => edge.to))
}

pub fn edges_of(ring: [Vector]) -> List<Edge> {
  claim result == edges_round(ring)

  List.filled_by(ring.size, at => Edge { from: ring[at], to: ring[(at + 1) % ring.size] })
}

pub fn Edge.reversed(self) -> Edge { Edge { from: @to, to: @from } }

// Positive if the point is to the left of the edge's line, and 0 if it's on that line.
pub fn Edge.side_of(self, point: Vector) -> i128 {
  claim result == side(self, exact(point))

  turn(@from, @to, point)
}

fn Edge.has(self, point: Vector) -> Bool {
  @side_of(point) == 0 and @from.minus(point).dot(@to.minus(point)) <= 0
}

// A flat ring is named by its first corner by x and then y. Edges run from their lesser ends.
pub type BadRings = no_ring | flat(Vector) | edges_meet(Edge, Edge)

// Fails unless the rings outline a field. The reason doesn't depend on how they're listed.
pub fn check_rings(rings: [List<Vector>]) {
  if rings.is_empty() or rings.any(ring => ring.is_empty()) { fail BadRings.no_ring }
  flat = rings.filter(ring => find_triangle(ring) is none)
  if flat.flat_map(ring => ring).min() is some(corner) { fail BadRings.flat(corner) }

  links = links_of(rings).sorted_by(link => link.edge)
  for at, link in links {
    for other in links[at + 1..] {
      if other.edge.from.x > link.edge.to.x { break }
      if link.clashes_with(other) { fail BadRings.edges_meet(link.edge, other.edge) }
    }
  }
}

// An edge, from its lesser end, with its own number and that of the next edge in its ring.
data Link { edge: Edge, number: Int, next: Int }

fn links_of(rings: [List<Vector>]) -> List<Link> {
  var links = List<Link>()
  for ring in rings {
    first = links.size
    edges = edges_of(ring).filter(edge => edge.from != edge.to)
    for at, edge in edges {
      links.push(Link {
        edge: if edge.from < edge.to { edge } else { edge.reversed() },
        number: first + at,
        next: first + (at + 1) % edges.size,
      })
    }
  }

  links
}

// Where an edge joins the next, each has one of the other's ends. If there's a third, they overlap.
fn Link.clashes_with(self, other: Link) -> Bool {
  are_joined = @next == other.number or other.next == @number
  ends_touching = @edge.ends_on(other.edge) + other.edge.ends_on(@edge)
  ends_touching > (if are_joined { 2 } else { 0 })
    or (@edge.straddles(other.edge) and other.edge.straddles(@edge))
}

fn Edge.ends_on(self, other: Edge) -> Int { [@from, @to].count(end => other.has(end)) }

// This edge has an end on each side of the other's line.
fn Edge.straddles(self, other: Edge) -> Bool {
  other.side_of(@from).sign() * other.side_of(@to).sign() < 0
}
