// Lemmas about a line across a convex boundary. Just two edges cross it, one each way, and they
// alone decide which of its points are within. The line is where a ramp has one height.
part of boundary

spec fn corner_height(corners: [Vector], ramp: Ramp, at: Int) -> Int {
  if 0 <= at < corners.size { height(ramp, exact(corners[at])) } else { 0 }
}

spec fn climb(corners: [Vector], ramp: Ramp, edge: Int) -> Int {
  corner_height(corners, ramp, after(corners, edge)) - corner_height(corners, ramp, edge)
}

// One end of the edge is below `level`, and the other isn't.
spec fn crosses(corners: [Vector], ramp: Ramp, edge: Int, level: Int, is_rising: Bool) -> Bool {
  0 <= edge < corners.size
    and (corner_height(corners, ramp, edge) < level) == is_rising
    and (corner_height(corners, ramp, after(corners, edge)) < level) != is_rising
}

// The edge is sloped, and some point of it is at `level`.
spec fn spans(corners: [Vector], ramp: Ramp, edge: Int, level: Int) -> Bool {
  start = corner_height(corners, ramp, edge)
  end = corner_height(corners, ramp, after(corners, edge))
  0 <= edge < corners.size and start != end and min(start, end) <= level <= max(start, end)
}

// Walks round from one corner towards another, to the first edge that crosses.
spec fn crossing(corners: [Vector], ramp: Ramp, level: Int, from: Int, to: Int) -> Int {
  decreases if from <= to { to - from } else { to - from + corners.size }

  spec is_rising = corner_height(corners, ramp, from) < level
  claim if 0 <= from < corners.size
      and 0 <= to < corners.size
      and (corner_height(corners, ramp, to) < level) != is_rising {
    crosses(corners, ramp, result, level, is_rising)
  }

  if not (0 <= from < corners.size and 0 <= to < corners.size) or from == to { return from }
  if crosses(corners, ramp, from, level, corner_height(corners, ramp, from) < level) { return from }
  crossing(corners, ramp, level, after(corners, from), to)
}

// How far inside the line from `c` to `d` the edge from `a` to `b` is where it meets `level`, times
// that edge's climb.
spec fn room_at_level(a: Vector, b: Vector, c: Vector, d: Vector, ramp: Ramp, level: Int) -> Int {
  (height(ramp, exact(b)) - level) * height(left_of(c, d), exact(a))
    + (level - height(ramp, exact(a))) * height(left_of(c, d), exact(b))
}

proof fn rooms_along_level(a: Vector, b: Vector, c: Vector, d: Vector, ramp: Ramp, point: Point) {
  claim (height(ramp, exact(b)) - height(ramp, exact(a))) * height(left_of(c, d), point)
    == room_at_level(a, b, c, d, ramp, height(ramp, point))
      + (height(ramp, exact(d)) - height(ramp, exact(c))) * height(left_of(a, b), point)
}

proof fn rooms_cancel(a: Vector, b: Vector, c: Vector, d: Vector, ramp: Ramp, level: Int) {
  claim room_at_level(a, b, c, d, ramp, level) + room_at_level(c, d, a, b, ramp, level) == 0
}

spec fn edge_room(corners: [Vector], ramp: Ramp, edge: Int, other: Int, level: Int) -> Int {
  if not (0 <= edge < corners.size and 0 <= other < corners.size) { return 0 }
  room_at_level(
    corners[edge],
    corners[after(corners, edge)],
    corners[other],
    corners[after(corners, other)],
    ramp,
    level,
  )
}

// An edge is nowhere beyond another, and meets it only at a corner.
proof fn edge_has_room(corners: [Vector], ramp: Ramp, edge: Int, other: Int, level: Int) {
  require is_convex(corners), spans(corners, ramp, edge, level), 0 <= other < corners.size

  spec found = edge_room(corners, ramp, edge, other, level)
  claim if climb(corners, ramp, edge) > 0 { found >= 0 } else { found <= 0 }
  claim every is_rising: Bool {
    if crosses(corners, ramp, edge, level, is_rising)
        and crosses(corners, ramp, other, level, is_rising) {
      edge == other or found != 0
    }
  }

  spec next = after(corners, edge)
  corner_has_room(corners, other, edge)
  corner_has_room(corners, other, next)
}

proof fn one_edge_crosses(
  corners: [Vector],
  ramp: Ramp,
  edge: Int,
  other: Int,
  level: Int,
  is_rising: Bool,
) {
  require is_convex(corners)
  require crosses(corners, ramp, edge, level, is_rising),
    crosses(corners, ramp, other, level, is_rising)

  claim edge == other

  edge_has_room(corners, ramp, edge, other, level)
  edge_has_room(corners, ramp, other, edge, level)
  rooms_cancel(
    corners[edge],
    corners[after(corners, edge)],
    corners[other],
    corners[after(corners, other)],
    ramp,
    level,
  )
}

proof fn room_follows(climb: Int, other_climb: Int, blend: Int, inside: Int, other_inside: Int) {
  require climb * other_inside == blend + other_climb * inside
  require (climb > 0 and blend >= 0) or (climb < 0 and blend <= 0)

  spec is_alike = (climb > 0) == (other_climb > 0)
  claim if other_climb == 0 or (is_alike == (inside >= 0)) { other_inside >= 0 }
}

// A point that's inside an edge at its level is inside all that go the same way. If it's beyond
// that edge, it's inside all that go the other way.
proof fn edge_decides(corners: [Vector], ramp: Ramp, edge: Int, other: Int, point: Point) {
  require is_convex(corners),
    spans(corners, ramp, edge, height(ramp, point)),
    0 <= other < corners.size

  spec is_alike = (climb(corners, ramp, edge) > 0) == (climb(corners, ramp, other) > 0)
  claim if climb(corners, ramp, other) == 0 or (is_alike == (room(corners, edge, point) >= 0)) {
    room(corners, other, point) >= 0
  }

  edge_has_room(corners, ramp, edge, other, height(ramp, point))
  rooms_along_level(
    corners[edge],
    corners[after(corners, edge)],
    corners[other],
    corners[after(corners, other)],
    ramp,
    point,
  )
  room_follows(
    climb(corners, ramp, edge),
    climb(corners, ramp, other),
    edge_room(corners, ramp, edge, other, height(ramp, point)),
    room(corners, edge, point),
    room(corners, other, point),
  )
}

proof fn two_edges_decide(corners: [Vector], ramp: Ramp, far: Int, near: Int, point: Point) {
  require is_convex(corners)
  require spans(corners, ramp, far, height(ramp, point)),
    spans(corners, ramp, near, height(ramp, point))
  require (climb(corners, ramp, far) > 0) != (climb(corners, ramp, near) > 0)

  claim holds(corners, point)
    == (room(corners, far, point) >= 0 and room(corners, near, point) >= 0)
  claim room(corners, far, point) >= 0 or room(corners, near, point) >= 0

  edge_decides(corners, ramp, far, near, point)

  // Each other edge goes the same way as one of the two, or is level.
  prove every other in 0..corners.size {
    if room(corners, far, point) >= 0 and room(corners, near, point) >= 0 {
      room(corners, other, point) >= 0
    }
  } by {
    edge_decides(corners, ramp, far, other, point)
    edge_decides(corners, ramp, near, other, point)
  }
}
