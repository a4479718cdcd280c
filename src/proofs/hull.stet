// Lemmas for `Boundary.around`: each half of the hull is a convex chain, and the two close up.
part of boundary

// The lower half is followed forward, by x and then y, and the upper half backward.
spec fn is_not_past(a: Vector, b: Vector, is_forward: Bool) -> Bool {
  if is_forward {
    a.x < b.x or (a.x == b.x and a.y <= b.y)
  } else {
    a.x > b.x or (a.x == b.x and a.y >= b.y)
  }
}

spec fn is_in_order(points: [Vector], is_forward: Bool) -> Bool {
  every j in 0..points.size {
    every i in 0..j { is_not_past(points[i], points[j], is_forward) }
  }
}

spec fn turns_left(chain: [Vector]) -> Bool {
  every k in 0..chain.size {
    every j in 0..k {
      every i in 0..j { twice_area(chain[i], chain[j], chain[k]) > 0 }
    }
  }
}

// A convex chain of the points, which starts at the first and has none of them to its right.
spec fn is_chain(chain: [Vector], points: [Vector], is_forward: Bool) -> Bool {
  chain.size > 0
    and points.size > 0
    and chain[0] == points[0]
    and is_in_order(chain, is_forward)
    and turns_left(chain)
    and (every corner in chain { points.has(corner) })
    and (every at in 1..chain.size {
      every point in points { twice_area(chain[at - 1], chain[at], point) >= 0 }
    })
}

spec fn is_half_hull(chain: [Vector], points: [Vector], is_forward: Bool) -> Bool {
  is_chain(chain, points, is_forward) and chain[chain.size - 1] == points[points.size - 1]
}

// An edge from `top` to `next` would have no later point to its right.
spec fn clears_rest(top: Vector, next: Vector, points: [Vector], is_forward: Bool) -> Bool {
  every point in points {
    if is_not_past(top, point, is_forward) { twice_area(top, next, point) >= 0 }
  }
}

// The difference between two points, which needn't fit in a Vector.
spec data Arrow { x: Int, y: Int }

spec fn arrow(from: Vector, to: Vector) -> Arrow { Arrow { x: to.x - from.x, y: to.y - from.y } }

spec fn wedge(u: Arrow, v: Arrow) -> Int { u.x * v.y - u.y * v.x }

spec fn is_ahead(u: Arrow, is_forward: Bool) -> Bool {
  if is_forward { u.x > 0 or (u.x == 0 and u.y >= 0) } else { u.x < 0 or (u.x == 0 and u.y <= 0) }
}

// Within half a turn, what's to the left of something to the left is to the left.
proof fn left_is_transitive(u: Arrow, v: Arrow, w: Arrow, is_forward: Bool) {
  require is_ahead(u, is_forward), is_ahead(v, is_forward), is_ahead(w, is_forward)
  require v.x != 0 or v.y != 0, wedge(u, v) >= 0, wedge(v, w) >= 0

  claim wedge(u, w) >= 0

  prove wedge(u, w) * v.x == wedge(u, v) * w.x + wedge(v, w) * u.x
}

proof fn keeps_turning(a: Vector, b: Vector, c: Vector, d: Vector, is_forward: Bool) {
  require is_not_past(a, b, is_forward),
    is_not_past(b, c, is_forward),
    is_not_past(c, d, is_forward)
  require twice_area(a, b, c) > 0, twice_area(b, c, d) > 0

  claim twice_area(a, b, d) > 0 and twice_area(a, c, d) > 0

  left_is_transitive(arrow(a, b), arrow(b, c), arrow(c, d), is_forward)
  prove twice_area(a, b, d) == twice_area(a, b, c) + wedge(arrow(a, b), arrow(c, d))
}

proof fn shortcut_clears(
  below: Vector,
  top: Vector,
  next: Vector,
  point: Vector,
  is_forward: Bool,
) {
  require is_not_past(below, top, is_forward), is_not_past(top, next, is_forward)
  require is_not_past(below, point, is_forward), below != top
  require twice_area(below, top, next) <= 0, twice_area(below, top, point) >= 0

  claim twice_area(below, next, point) >= 0

  left_is_transitive(arrow(below, next), arrow(below, top), arrow(below, point), is_forward)
}

proof fn left_turn_clears(
  below: Vector,
  top: Vector,
  next: Vector,
  point: Vector,
  is_forward: Bool,
) {
  require is_not_past(below, top, is_forward), is_not_past(top, next, is_forward)
  require is_not_past(point, top, is_forward)
  require twice_area(below, top, next) > 0, twice_area(below, top, point) >= 0

  claim twice_area(top, next, point) >= 0

  left_is_transitive(arrow(point, top), arrow(below, top), arrow(top, next), is_forward)
}

// The chain is ready to be joined to `next`, once its corners that don't turn left have gone.
spec fn awaits(chain: [Vector], points: [Vector], next: Vector, is_forward: Bool) -> Bool {
  is_chain(chain, points, is_forward)
    and is_in_order(points, is_forward)
    and (every point in points { is_not_past(point, next, is_forward) })
    and clears_rest(chain[chain.size - 1], next, points, is_forward)
}

proof fn half_hull_awaits(chain: [Vector], points: [Vector], next: Vector, is_forward: Bool) {
  require is_half_hull(chain, points, is_forward), is_in_order(points, is_forward)
  require every point in points { is_not_past(point, next, is_forward) }

  claim awaits(chain, points, next, is_forward)
}

proof fn pop_keeps_chain(chain: [Vector], points: [Vector], next: Vector, is_forward: Bool) {
  require awaits(chain, points, next, is_forward), chain.size >= 2
  require twice_area(chain[chain.size - 2], chain[chain.size - 1], next) <= 0

  claim awaits(chain[..chain.size - 1], points, next, is_forward)

  spec below = chain[chain.size - 2]
  spec top = chain[chain.size - 1]
  prove every point in points {
    if below != top and is_not_past(below, point, is_forward) {
      twice_area(below, next, point) >= 0
    }
  } by {
    shortcut_clears(below, top, next, point, is_forward)
  }
}

proof fn push_keeps_turning(chain: [Vector], next: Vector, is_forward: Bool) {
  require chain.size >= 2, is_in_order(chain, is_forward), turns_left(chain)
  require is_not_past(chain[chain.size - 1], next, is_forward)
  require twice_area(chain[chain.size - 2], chain[chain.size - 1], next) > 0

  claim every j in 0..chain.size {
    every i in 0..j { twice_area(chain[i], chain[j], next) > 0 }
  }

  spec last = chain.size - 1
  prove every i in 0..last { twice_area(chain[i], chain[last], next) > 0 } by {
    if i < last - 1 {
      keeps_turning(chain[i], chain[last - 1], chain[last], next, is_forward)
    }
  }

  // Any two earlier corners turn left to the last one, and so on to the next.
  prove every j in 0..last {
    every i in 0..j { twice_area(chain[i], chain[j], next) > 0 }
  } by {
    keeps_turning(chain[i], chain[j], chain[last], next, is_forward)
  }
}

proof fn push_keeps_chain(chain: [Vector], points: [Vector], next: Vector, is_forward: Bool) {
  require awaits(chain, points, next, is_forward)
  require chain.size < 2 or twice_area(chain[chain.size - 2], chain[chain.size - 1], next) > 0

  claim is_half_hull(chain + [next], points + [next], is_forward)

  spec top = chain[chain.size - 1]
  if chain.size >= 2 { push_keeps_turning(chain, next, is_forward) }
  prove every point in points { twice_area(top, next, point) >= 0 } by {
    if chain.size >= 2 and is_not_past(point, top, is_forward) {
      left_turn_clears(chain[chain.size - 2], top, next, point, is_forward)
    }
  }
}

// A corner of the other half stands clear of the line between the ends, and so of this half's
// edges.
proof fn far_corner_is_clear(
  from: Vector,
  to: Vector,
  first: Vector,
  corner: Vector,
  last: Vector,
  is_forward: Bool,
) {
  require is_not_past(from, to, is_forward), from != to
  require is_not_past(first, corner, is_forward), is_not_past(corner, last, is_forward)
  require twice_area(from, to, first) >= 0, twice_area(from, to, last) >= 0
  require twice_area(last, corner, first) > 0

  claim twice_area(from, to, corner) > 0

  if twice_area(from, to, corner) <= 0 {
    left_is_transitive(arrow(first, corner), arrow(from, to), arrow(corner, last), is_forward)
  }
}

// Two half hulls of the same points, each of which ends where the other begins.
spec fn are_halves(near: [Vector], far: [Vector], is_forward: Bool) -> Bool {
  near.size >= 2
    and far.size >= 2
    and near[0] != far[0]
    and near[0] == far[far.size - 1]
    and far[0] == near[near.size - 1]
    and is_in_order(near, is_forward)
    and is_in_order(far, not is_forward)
    and turns_left(near)
    and turns_left(far)
}

proof fn own_corner_is_clear(chain: [Vector], edge: Int, at: Int) {
  require turns_left(chain), 0 <= edge < chain.size - 1, 0 <= at < chain.size

  spec area = twice_area(chain[edge], chain[edge + 1], chain[at])
  claim if at == edge or at == edge + 1 { area == 0 } else { area > 0 }
}

proof fn other_corner_is_clear(
  near: [Vector],
  far: [Vector],
  edge: Int,
  at: Int,
  is_forward: Bool,
) {
  require are_halves(near, far, is_forward), 0 <= edge < near.size - 1, 0 < at < far.size - 1

  claim twice_area(near[edge], near[edge + 1], far[at]) > 0

  far_corner_is_clear(near[edge], near[edge + 1], near[0], far[at], far[0], is_forward)
}

proof fn halves_are_convex(lower: [Vector], upper: [Vector], corners: [Vector]) {
  require are_halves(lower, upper, true)
  require corners == lower[..lower.size - 1] + upper[..upper.size - 1]

  claim is_convex(corners)

  spec split = lower.size - 1
  prove every edge in 0..corners.size {
    every at in 0..corners.size {
      at == edge or at == after(corners, edge) or lean(corners, edge, corners[at]) > 0
    }
  } by {
    if edge < split {
      if at <= split {
        own_corner_is_clear(lower, edge, at)
      } else {
        other_corner_is_clear(lower, upper, edge, at - split, true)
      }
    } else {
      prove corners[edge] == upper[edge - split]
      if at >= split {
        own_corner_is_clear(upper, edge - split, at - split)  // The same, for the upper half.
      } else if at > 0 {
        other_corner_is_clear(upper, lower, edge - split, at, false)
      }
    }
  }
}

proof fn line_holds_all(from: Vector, to: Vector, a: Vector, b: Vector, c: Vector) {
  require from != to
  require twice_area(from, to, a) == 0, twice_area(from, to, b) == 0, twice_area(from, to, c) == 0

  claim twice_area(a, b, c) == 0

  spec line = arrow(from, to)
  prove twice_area(a, b, c) * line.x == 0 and twice_area(a, b, c) * line.y == 0
}

proof fn one_line_holds(points: [Vector], from: Vector, to: Vector) {
  require from != to, every point in points { twice_area(from, to, point) == 0 }

  claim is_one_line(points)

  prove every a in points {
    every b in points {
      every c in points { twice_area(a, b, c) == 0 }
    }
  } by {
    line_holds_all(from, to, a, b, c)
  }
}

proof fn halves_close_up(sorted: [Vector], lower: [Vector], upper: [Vector], corners: [Vector]) {
  require is_in_order(sorted, true)
  require is_half_hull(lower, sorted, true), is_half_hull(upper, sorted.reversed(), false)
  require corners == lower[..lower.size - 1] + upper[..upper.size - 1]

  claim if corners.size < 3 {
    is_one_line(sorted)
  } else {
    is_convex(corners) and is_outline(corners, sorted)
  }

  spec first = sorted[0]
  spec last = sorted[sorted.size - 1]
  if first == last {
    prove every point in sorted { point == first }  // There's only one point, however often.
  } else if corners.size < 3 {
    one_line_holds(sorted, first, last)
  } else {
    halves_are_convex(lower, upper, corners)
    prove every point in sorted {
      every edge in 0..corners.size { lean(corners, edge, point) >= 0 }
    }
  }
}
