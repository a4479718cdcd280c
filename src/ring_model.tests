// A slow, plain version of the rules for a field's rings, for small numbers. It calls none of the
// program's functions.
import ./rings { BadRings, Edge }
import ./vector { Vector }

fn twice_area(a: Vector, b: Vector, c: Vector) -> Int {
  (b.x - a.x) * (c.y - a.y) - (b.y - a.y) * (c.x - a.x)
}

fn is_on_edge(a: Vector, b: Vector, point: Vector) -> Bool {
  twice_area(a, b, point) == 0 and min(a, b) <= point <= max(a, b)
}

// The corner at any place in the ring, going round as often as it takes.
fn corner(ring: [Vector], at: Int) -> Vector { ring[at.floor_mod(ring.size)] }

fn without_repeats(ring: [Vector]) -> List<Vector> {
  var corners = copy ring
  corners.dedup()
  if corners.size > 1 and corners.first() == corners.last() { _ = corners.pop() }
  corners
}

// Solves for how far along each edge their lines meet.
fn have_common_point(first: Edge, second: Edge) -> Bool {
  (a, b, c, d) = (first.from, first.to, second.from, second.to)
  whole = (b.x - a.x) * (d.y - c.y) - (b.y - a.y) * (d.x - c.x)
  if whole == 0 { return twice_area(a, b, c) == 0 and max(a, c) <= min(b, d) }
  [twice_area(a, c, d), -twice_area(a, b, c)].all(part => 0 <= part * whole.sign() <= whole.abs())
}

fn overlap(first: Edge, second: Edge) -> Bool {
  [second.from, second.to].all(end => twice_area(first.from, first.to, end) == 0)
    and max(first.from, second.from) < min(first.to, second.to)
}

pub fn flaw(listed: [List<Vector>]) -> BadRings? {
  if listed.is_empty() { return :no_ring }
  flat = listed.filter(ring => ring.all(b => ring.all(c => twice_area(ring[0], b, c) == 0)))
  if flat.flat_map(ring => ring).min() is some(first) { return :flat(first) }

  rings = listed.map(ring => without_repeats(ring))
  var edges = List<(Int, Int, Edge)>(), pairs = List<(Edge, Edge)>()
  for number, ring in rings {
    for at, a in ring {
      b = corner(ring, at + 1)
      edge = Edge { from: min(a, b), to: max(a, b) }
      for (other_number, other_at, other) in edges {
        are_joined = other_number == number and [1, ring.size - 1].has(at - other_at)
        if (if are_joined { overlap(edge, other) } else { have_common_point(edge, other) }) {
          pairs.push((min(edge, other), max(edge, other)))
        }
      }

      edges.push((number, at, edge))
    }
  }

  (first, second) = try pairs.min()
  :edges_meet(first, second)
}

// Which quarter of the plane round `center` the point is in, counterclockwise.
fn quarter(center: Vector, point: Vector) -> Int {
  (x, y) = (point.x - center.x, point.y - center.y)
  if x > 0 and y >= 0 { 0 } else if x <= 0 and y > 0 { 1 } else if x < 0 and y <= 0 { 2 } else { 3 }
}

// Whether the ring goes round a point that isn't on it.
fn surrounds(ring: [Vector], point: Vector) -> Bool {
  var quarter_turns = 0
  for at, a in ring {
    b = corner(ring, at + 1)
    quarter_turns += match (quarter(point, b) - quarter(point, a)).floor_mod(4) {
      0 => 0
      1 => 1
      2 => 2 * twice_area(point, a, b).sign()
      else => -1
    }
  }

  quarter_turns != 0
}

// A ring is a parcel if it's inside no other, or the nearest ring round it is a hole.
fn is_parcel(ring: [Vector], rings: [List<Vector>]) -> Bool {
  nearest = innermost(rings.filter(other => other != ring), ring[0]) else return true
  not is_parcel(nearest, rings)
}

// Of rings inside one another, the innermost begins furthest right.
fn innermost(rings: [List<Vector>], point: Vector) -> List<Vector>? {
  rings.filter(ring => surrounds(ring, point)).max_by(ring => ring.sorted()[0])
}

pub fn is_in_field(rings: [List<Vector>], point: Vector) -> Bool {
  for ring in rings {
    for at, a in ring {
      if is_on_edge(a, corner(ring, at + 1), point) { return true }
    }
  }

  innermost(rings, point) is some(ring) and is_parcel(ring, rings)
}

// As the report has it. A ring that runs counterclockwise has a positive area.
fn printed(listed: [Vector]) -> List<Vector> {
  var ring = without_repeats(listed)
  places = List.filled_by(ring.size, at => at)
  if places.sum(at => twice_area(ring[0], ring[at], corner(ring, at + 1))) < 0 { ring.reverse() }
  while ring[0] != ring.sorted()[0] { ring.push(ring.remove(0)) }
  places
    .filter(at => not is_on_edge(corner(ring, at - 1), corner(ring, at + 1), ring[at]))
    .map(at => ring[at])
}

pub fn parcels(rings: [List<Vector>]) -> List<List<Vector>> {
  rings.filter(ring => is_parcel(ring, rings)).map(ring => printed(ring)).sorted_by(it => it[0])
}

pub fn holes(rings: [List<Vector>]) -> List<List<Vector>> {
  rings.filter(ring => not is_parcel(ring, rings)).map(ring => printed(ring)).sorted_by(it => it[0])
}
