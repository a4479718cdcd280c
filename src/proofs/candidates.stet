// Lemmas for the claims in candidates.stet.
part of candidates

// The step leads from one of the trees to another.
spec fn is_difference(step: Vector, trees: [Vector]) -> Bool {
  opaque
  (step.x != 0 or step.y != 0) and any from in trees {
    any to in trees { step.x == to.x - from.x and step.y == to.y - from.y }
  }
}

spec fn has_differences(tally: Tally, trees: [Vector]) -> Bool {
  every step, _ in tally { is_difference(step, trees) }
}

// It has only real differences, and has some unless there's just one tree.
spec fn is_neighbor_tally(tally: Tally, trees: [Vector]) -> Bool {
  has_differences(tally, trees) and (not tally.is_empty() or every a in trees { a == trees[0] })
}

proof fn is_either_way(step: Vector, from: Vector, to: Vector, trees: [Vector]) {
  require trees.has(from), trees.has(to), from != to
  require (step.x == to.x - from.x and step.y == to.y - from.y)
    or (step.x == from.x - to.x and step.y == from.y - to.y)

  claim is_difference(step, trees)
}

spec fn are_level(trees: [Vector], along: Vector) -> Bool {
  every a in trees {
    every b in trees { exact_cross(along, a) == exact_cross(along, b) }
  }
}

proof fn level_trees_are_one_line(trees: [Vector], along: Vector) {
  require is_difference(along, trees), are_level(trees, along)

  claim is_one_line(trees)

  prove every a in trees {
    every b in trees {
      every c in trees { twice_area(a, b, c) == 0 }
    }
  } by {
    level_triangle_is_flat(a, b, c, along)
  }
}

proof fn level_triangle_is_flat(a: Vector, b: Vector, c: Vector, along: Vector) {
  require along.x != 0 or along.y != 0
  require exact_cross(along, a) == exact_cross(along, b),
    exact_cross(along, a) == exact_cross(along, c)

  claim twice_area(a, b, c) == 0
}

proof fn one_line_has_one_direction(trees: [Vector], first: Vector, second: Vector) {
  require is_one_line(trees), is_difference(first, trees), is_difference(second, trees)

  claim exact_cross(first, second) == 0

  prove every a in trees {
    every b in trees {
      every c in trees {
        every d in trees {
          if first.x == b.x - a.x
              and first.y == b.y - a.y
              and second.x == d.x - c.x
              and second.y == d.y - c.y {
            exact_cross(first, second) == 0
          }
        }
      }
    }
  } by {
    prove twice_area(a, b, c) == 0 and twice_area(a, b, d) == 0
  }
}

spec fn are_parallel(steps: [Vector]) -> Bool {
  every first in steps {
    every second in steps { exact_cross(first, second) == 0 }
  }
}

spec fn leave_the_line(tally: Tally, along: Vector) -> Bool {
  every step, _ in tally { exact_cross(along, step) != 0 }
}

// Each run of a sorted list is at a higher level than all of those before it.
proof fn runs_rise(points: [Vector], level: fn(Vector) -> i128) {
  require every j in 0..points.size {
    every i in 0..j { level(points[i]) <= level(points[j]) }
  }

  decreases points.size

  spec runs = points.chunks_by(level)
  claim every j in 0..runs.size {
    every i in 0..j { level(runs[i][0]) < level(runs[j][0]) }
  }

  if points.size > 0 {
    spec rest = points[runs[0].size..]
    prove identical(runs, [runs[0]] + rest.chunks_by(level))
    prove every point in rest { level(runs[0][0]) < level(point) }
    prove every run in rest.chunks_by(level) { rest.has(run[0]) }
    runs_rise(rest, level)
  }
}
