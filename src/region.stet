// The ground that a grid is judged within.
import ./boundary { Boundary, are_spots_within, is_spot, is_within }
import ./field { Field }
import ./grid {
  Grid, Offset, is_independent, is_on_grid, leads_to, one_offset_leads, times_reached,
}
import ./rings { is_in_field }
import ./vector { Vector, all_points, exact }

part proofs/region

// A Boundary is convex, and comes from `--boundary` or from outlining a grid's trees. A Field comes
// from `--field`. The report and the messages call any region "the boundary".
pub type Region = convex(Boundary) | field(Field)

pub spec fn is_in(region: Region, point: Vector) -> Bool {
  match region {
    :convex(boundary) => is_within(boundary.corners, point)
    :field(field) => is_in_field(field.edges, exact(point))
  }
}

// The point is on the grid and in the region, so it's either planted or vacant.
pub spec fn is_spot_in(region: Region, grid: Grid, point: Vector) -> Bool {
  is_on_grid(grid, point) and is_in(region, point)
}

pub spec fn spot_count_in(region: Region, grid: Grid) -> Int {
  opaque
  all_points().count(point => is_spot_in(region, grid, point))
}

pub fn Region.contains(self, point: Vector) -> Bool {
  claim result == is_in(self, point)

  match self {
    :convex(boundary) => boundary.contains(point)
    :field(field) => field.contains(point)
  }
}

pub fn Region.count_spots(self, grid: Grid) -> i128 {
  proved require is_independent(grid.steps)
  claim result == spot_count_in(self, grid)

  match self {
    :convex(boundary) => boundary.count_spots(grid)
    :field(field) => field.cut(grid.steps.along).count_spots(grid)
  }
}

// Returns the offsets of the spots, by row and then by position.
pub fn Region.spots(self, grid: Grid) -> List<Offset> {
  proved require is_independent(grid.steps)
  claim every point: Vector {
    times_reached(result, grid, point) == if is_spot_in(self, grid, point) { 1 } else { 0 }
  }

  match self {
    :convex(boundary) => {
      spots = boundary.spots(grid)
      prove every point: Vector {
        times_reached(spots, grid, point) == if is_spot_in(self, grid, point) { 1 } else { 0 }
      } by {
        spots_are_reached_once(spots, boundary.corners, grid, point)
      }

      spots
    }
    :field(field) => field.cut(grid.steps.along).spots(grid)
  }
}
