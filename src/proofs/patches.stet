// Lemmas for the claims in patches.stet.
part of patches

spec fn is_gap(gap: Vector, from: Vector, to: Vector) -> Bool {
  to.x == from.x + gap.x and to.y == from.y + gap.y
}

spec fn has_tree_at_gap(tree: Vector, gaps: [Vector], standing: Set<Vector>) -> Bool {
  opaque
  any other: Vector {
    standing.has(other) and any gap in gaps { is_gap(gap, tree, other) }
  }
}

spec fn lead_only_near(gaps: [Vector], steps: Steps) -> Bool {
  every gap in gaps { is_near(Vector { x: 0, y: 0 }, steps, gap) }
}

// The gaps lead to each near spot that comes before this one.
spec fn reach_up_to(gaps: [Vector], steps: Steps, rows: Int, positions: Int) -> Bool {
  every offset: Offset {
    if -2 <= offset.rows
        and -2 <= offset.positions <= 2
        and (offset.rows < rows or (offset.rows == rows and offset.positions < positions)) {
      reach_offset(gaps, steps, offset)
    }
  }
}

spec fn reach_offset(gaps: [Vector], steps: Steps, offset: Offset) -> Bool {
  x = offset.positions * steps.along.x + offset.rows * steps.across.x
  y = offset.positions * steps.along.y + offset.rows * steps.across.y
  (x == 0 and y == 0) or any gap in gaps { gap.x == x and gap.y == y }
}
