// A field of any shape: its parcels, without their holes. Every edge belongs to it.
import ./bands { Band, are_bands, bands_of, is_in_bands }
import ./boundary { turn }
import ./grid { Grid, Offset, is_independent, is_on_grid, origin_may_move }
import ./pieces { CutField, field_spot_count, in_line, is_field_offset, line_counts_spots, place }
import ./rings {
  Edge, are_closed, check_rings, edges_of, edges_round, is_direction, is_in_field, rings_are_closed,
}
import ./vector { Vector, exact }

const east = Vector { x: 1, y: 0 }

// The edges are as they were listed. The parcels and the holes are tidied, and are in order of
// their first corners.
pub type Field {
  pub readonly edges: List<Edge>,
  pub readonly parcels: List<List<Vector>>,
  pub readonly holes: List<List<Vector>>,
  bands: List<Band>,
}
  claim are_closed(@edges) and are_bands(@bands, @edges, east)

pub fn Field.of(rings: [List<Vector>]) -> Field {
  claim if succeeds { result.edges == rings.flat_map(ring => edges_round(ring)) }

  check_rings(rings)
  edges = rings.flat_map(ring => edges_of(ring))
  proof rings_are_closed(rings)
  outlines = rings.map(ring => tidied(ring)).sorted()
  var parcels = List<List<Vector>>(), holes = List<List<Vector>>()
  for outline in outlines {
    if is_hole(outline, edges) { holes.push(outline) } else { parcels.push(outline) }
  }

  Field { edges, parcels, holes, bands: bands_of(edges, east) }
}

pub fn Field.contains(self, point: Vector) -> Bool {
  claim result == is_in_field(@edges, exact(point))

  is_in_bands(@bands, east, point)
}

pub fn Field.cut(self, along: Vector) -> CutField {
  proved require is_direction(along)
  claim result.edges == @edges and result.along == along

  CutField.of(@edges, along)
}

// Whether the field has this many spots in a line from one of them, without a break. On a narrow
// track that follows the grid, they're far quicker to find this way than by a count. It doesn't
// look for more spots than there are edges, since a count is quicker then.
pub fn Field.has_line_of_spots(self, grid: Grid, start: Vector, count: i128) -> Bool {
  proved require is_independent(grid.steps), is_on_grid(grid, start)
  claim if result { field_spot_count(@edges, grid) >= count }

  moved = Grid { ..grid, origin: start }
  proof origin_may_move(grid.steps, grid.origin, start)
  count <= @edges.size
    and (@has_line(moved, true, Int(count)) or @has_line(moved, false, Int(count)))
}

fn Field.has_line(self, grid: Grid, is_row: Bool, count: Int) -> Bool {
  proved require is_independent(grid.steps)
  claim if result { field_spot_count(@edges, grid) >= count }

  for taken in 0..count {
    invariant every earlier in 0..taken { is_field_offset(@edges, grid, in_line(is_row, earlier)) }

    offset = if is_row {
      Offset { rows: 0, positions: taken }
    } else {
      Offset { rows: taken, positions: 0 }
    }

    spot = grid.spot(offset)
    prove exact(spot) == place(grid, in_line(is_row, taken))
    if not @contains(spot) { return false }
  }

  proof line_counts_spots(@edges, grid, is_row, count)
  true
}

// Returns the corners where the ring turns, counterclockwise from the first by x and then y.
fn tidied(ring: [Vector]) -> List<Vector> {
  edges = edges_of(ring).filter(edge => edge.from != edge.to)
  var corners = List<Vector>()
  for at, edge in edges {
    if edge.side_of(edges[(at + 1) % edges.size].to) != 0 { corners.push(edge.to) }
  }

  first = corners.find_min_by(corner => corner) else panic("a ring isn't in one line")
  var outline = copy corners[first..] + corners[..first]

  // The first corner sticks out, so the ring turns there the same way as it does overall.
  if turn(outline[outline.size - 1], outline[0], outline[1]) < 0 { outline[1..].reverse() }
  outline
}

// A hole is inside an odd number of rings, so a line west from its first corner crosses an odd
// number of edges. None of those is its own, since it has nothing further west.
fn is_hole(outline: [Vector], edges: [Edge]) -> Bool {
  first = outline[0]
  crossed = edges.count(edge => {
    rising = if edge.from.y <= edge.to.y { edge } else { edge.reversed() }
    rising.from.y <= first.y < rising.to.y and rising.side_of(first) < 0
  })

  crossed % 2 == 1
}
