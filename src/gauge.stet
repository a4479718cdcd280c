// Shows quickly that a region has too many of a grid's spots. A region may have many corners, which
// makes a full count far too slow to do for every grid.
import ./boundary { Boundary, find_triangle, is_outline, is_spot, outline_is_smallest, spot_count }
import ./grid { Grid, Steps, is_independent }
import ./pieces { CutField, field_spot_count }
import ./region { Region, is_spot_in, spot_count_in }
import ./vector { Vector }

part proofs/gauge

// One gauge serves every grid that has its steps, so a field is cut just once for them all.
pub type SpotGauge { pub readonly region: read Region, pub readonly steps: Steps, cut: CutField? }
  claim if @region is :field(field) {
    @cut is some(cut) and cut.edges == field.edges and cut.along == @steps.along
  }

pub fn SpotGauge.of(region: Region, steps: Steps) -> SpotGauge {
  proved require is_independent(steps)
  claim result.region == region and result.steps == steps

  cut: CutField? = if region is :field(field) { field.cut(steps.along) } else { none }
  SpotGauge { region, steps, cut }
}

// Returns true only if the region has at least `count` of the grid's spots, of which some are
// `known`. It doesn't look if those are in one line, as they are for most of a scattered plan's
// grids.
pub fn SpotGauge.shows_at_least(self, count: i128, grid: Grid, known: [Vector]) -> Bool {
  proved require is_independent(grid.steps), grid.steps == @steps
  proved require every spot in known { is_spot_in(@region, grid, spot) }
  claim if result { spot_count_in(@region, grid) >= count }

  (a, b, c) = find_triangle(known) else return false
  match @region {
    // A convex boundary holds the whole outline of the known spots.
    :convex(_) => {
      outline = Boundary.around(known) else panic("they have a triangle")
      proof outline_has_no_more_spots(outline, known, @region, grid)
      outline.count_spots(grid) >= count
    }
    // A field needn't, so its own spots are counted until there are enough.
    :field(field) => {
      cut = @cut else panic("a field's gauge has its cut")
      prove spot_count_in(@region, grid) == field_spot_count(field.edges, grid)
      [a, b, c].any(spot => field.has_line_of_spots(grid, spot, count))
        or cut.has_spots(grid, count)
    }
  }
}
