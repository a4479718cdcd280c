// Lemmas for `Boundary.around`: each half of the hull is a convex chain, and the two close up.
part of boundary

// The lower half is followed forward, by x and then y, and the upper half backward.
spec fn is_not_past(a: Vector, b: Vector, is_forward: Bool) -> Bool {
  if is_forward {
    a.x < b.x or (a.x == b.x and a.y <= b.y)
  } else {
    a.x > b.x or (a.x == b.x and a.y >= b.y)
  }
}

spec fn is_in_order(points: [Vector], is_forward: Bool) -> Bool {
  every j in 0..points.size {
    every i in 0..j { is_not_past(points[i], points[j], is_forward) }
  }
}

spec fn turns_left(chain: [Vector]) -> Bool {
  every k in 0..chain.size {
    every j in 0..k {
      every i in 0..j { twice_area(chain[i], chain[j], chain[k]) > 0 }
    }
  }
}

// A convex chain of the points, which starts at the first and has none of them to its right.
spec fn is_chain(chain: [Vector], points: [Vector], is_forward: Bool) -> Bool {
  chain.size > 0
    and points.size > 0
    and chain[0] == points[0]
    and is_in_order(chain, is_forward)
    and turns_left(chain)
    and (every corner in chain { points.has(corner) })
    and (every at in 1..chain.size {
      every point in points { twice_area(chain[at - 1], chain[at], point) >= 0 }
    })
}

spec fn is_half_hull(chain: [Vector], points: [Vector], is_forward: Bool) -> Bool {
  is_chain(chain, points, is_forward) and chain[chain.size - 1] == points[points.size - 1]
}

// An edge from `top` to `next` would have no later point to its right.
spec fn clears_rest(top: Vector, next: Vector, points: [Vector], is_forward: Bool) -> Bool {
  every point in points {
    if is_not_past(top, point, is_forward) { twice_area(top, next, point) >= 0 }
  }
}

// The difference between two points, which needn't fit in a Vector.
spec data Arrow { x: Int, y: Int }

spec fn arrow(from: Vector, to: Vector) -> Arrow { Arrow { x: to.x - from.x, y: to.y - from.y } }

spec fn wedge(u: Arrow, v: Arrow) -> Int { u.x * v.y - u.y * v.x }

spec fn is_ahead(u: Arrow, is_forward: Bool) -> Bool {
  if is_forward { u.x > 0 or (u.x == 0 and u.y >= 0) } else { u.x < 0 or (u.x == 0 and u.y <= 0) }
}

// Within half a turn, what's to the left of something to the left is to the left.
proof fn left_is_transitive(u: Arrow, v: Arrow, w: Arrow, is_forward: Bool) {
  require is_ahead(u, is_forward), is_ahead(v, is_forward), is_ahead(w, is_forward)
  require v.x != 0 or v.y != 0, wedge(u, v) >= 0, wedge(v, w) >= 0

  claim wedge(u, w) >= 0

  prove wedge(u, w) * v.x == wedge(u, v) * w.x + wedge(v, w) * u.x
}

proof fn area_facts(a: Vector, b: Vector, c: Vector) {
  claim twice_area(a, b, c) == wedge(arrow(a, b), arrow(a, c))
  claim twice_area(b, c, a) == twice_area(a, b, c) and twice_area(c, a, b) == twice_area(a, b, c)
  claim twice_area(b, a, c) == -twice_area(a, b, c)
  claim if a == b or b == c or a == c { twice_area(a, b, c) == 0 }
}

proof fn keeps_turning(a: Vector, b: Vector, c: Vector, d: Vector, is_forward: Bool) {
  require is_not_past(a, b, is_forward),
    is_not_past(b, c, is_forward),
    is_not_past(c, d, is_forward)
  require twice_area(a, b, c) > 0, twice_area(b, c, d) > 0

  claim twice_area(a, b, d) > 0 and twice_area(a, c, d) > 0

  area_facts(a, b, c)
  left_is_transitive(arrow(a, b), arrow(b, c), arrow(c, d), is_forward)
  prove twice_area(a, b, d) == twice_area(a, b, c) + wedge(arrow(a, b), arrow(c, d))
  prove twice_area(a, c, d) == twice_area(b, c, d) + wedge(arrow(a, b), arrow(c, d))
}

proof fn shortcut_clears(
  below: Vector,
  top: Vector,
  next: Vector,
  point: Vector,
  is_forward: Bool,
) {
  require is_not_past(below, top, is_forward), is_not_past(top, next, is_forward)
  require is_not_past(below, point, is_forward), below != top
  require twice_area(below, top, next) <= 0, twice_area(below, top, point) >= 0

  claim twice_area(below, next, point) >= 0

  left_is_transitive(arrow(below, next), arrow(below, top), arrow(below, point), is_forward)
}

proof fn left_turn_clears(
  below: Vector,
  top: Vector,
  next: Vector,
  point: Vector,
  is_forward: Bool,
) {
  require is_not_past(below, top, is_forward), is_not_past(top, next, is_forward)
  require is_not_past(point, top, is_forward)
  require twice_area(below, top, next) > 0, twice_area(below, top, point) >= 0

  claim twice_area(top, next, point) >= 0

  area_facts(below, top, next)
  left_is_transitive(arrow(point, top), arrow(below, top), arrow(top, next), is_forward)
}

// The chain is ready to be joined to `next`, once its corners that don't turn left have gone.
spec fn awaits(chain: [Vector], points: [Vector], next: Vector, is_forward: Bool) -> Bool {
  is_chain(chain, points, is_forward)
    and is_in_order(points, is_forward)
    and (every point in points { is_not_past(point, next, is_forward) })
    and clears_rest(chain[chain.size - 1], next, points, is_forward)
}

proof fn half_hull_awaits(chain: [Vector], points: [Vector], next: Vector, is_forward: Bool) {
  require is_half_hull(chain, points, is_forward), is_in_order(points, is_forward)
  require every point in points { is_not_past(point, next, is_forward) }

  claim awaits(chain, points, next, is_forward)

  area_facts(chain[chain.size - 1], next, chain[chain.size - 1])
}

proof fn pop_keeps_chain(chain: [Vector], points: [Vector], next: Vector, is_forward: Bool) {
  require awaits(chain, points, next, is_forward), chain.size >= 2
  require twice_area(chain[chain.size - 2], chain[chain.size - 1], next) <= 0

  claim awaits(chain[..chain.size - 1], points, next, is_forward)

  spec below = chain[chain.size - 2]
  spec top = chain[chain.size - 1]
  prove every point in points {
    if below != top and is_not_past(below, point, is_forward) {
      twice_area(below, next, point) >= 0
    }
  } by {
    shortcut_clears(below, top, next, point, is_forward)
  }
}

proof fn push_keeps_turning(chain: [Vector], next: Vector, is_forward: Bool) {
  require chain.size >= 2, is_in_order(chain, is_forward), turns_left(chain)
  require is_not_past(chain[chain.size - 1], next, is_forward)
  require twice_area(chain[chain.size - 2], chain[chain.size - 1], next) > 0

  claim every j in 0..chain.size {
    every i in 0..j { twice_area(chain[i], chain[j], next) > 0 }
  }

  spec last = chain.size - 1
  prove every i in 0..last { twice_area(chain[i], chain[last], next) > 0 } by {
    if i < last - 1 {
      keeps_turning(chain[i], chain[last - 1], chain[last], next, is_forward)
    }
  }

  prove every j in 0..last {
    every i in 0..j { twice_area(chain[i], chain[j], next) > 0 }
  } by {
    keeps_turning(chain[i], chain[j], chain[last], next, is_forward)
  }
}

proof fn push_keeps_chain(chain: [Vector], points: [Vector], next: Vector, is_forward: Bool) {
  require awaits(chain, points, next, is_forward)
  require chain.size < 2 or twice_area(chain[chain.size - 2], chain[chain.size - 1], next) > 0

  claim is_half_hull(chain + [next], points + [next], is_forward)

  spec top = chain[chain.size - 1]
  if chain.size >= 2 { push_keeps_turning(chain, next, is_forward) }
  area_facts(top, next, next)
  prove every point in points { twice_area(top, next, point) >= 0 } by {
    if chain.size >= 2 and is_not_past(point, top, is_forward) {
      left_turn_clears(chain[chain.size - 2], top, next, point, is_forward)
    }
  }

  prove turns_left(chain + [next])
}
