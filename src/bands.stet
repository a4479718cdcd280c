// Cuts a field into bands that run along one direction, with a cut through each corner. A point's
// height is `along.cross(point)`, and its distance along a band is `along.dot(point)`.
import ./rings {
  Edge, any_line_tells, are_closed, distance, edge_has_extent, field_has_extent, height, is_ahead,
  is_direction, is_in_field, level, lies_on, rings_come_back, side, signs_multiply,
}
import ./vector { Point, Vector, exact }

part proofs/bands

// The ground between two edges, which both point upward. It includes them.
pub data Strip { near: Edge, far: Edge }

// Some distances along a band, including both ends.
pub data Tip { first: i128, last: i128 }

// The heights from `low` up to, but not including, `end`. Only the lowest has corners. The field is
// the strips, which are in order, and at that height also the tips of the edges that end there.
pub data Band { low: i128, end: i128, strips: List<Strip>, tips: List<Tip> }

pub spec fn rises(edge: Edge, along: Vector) -> Bool {
  level(along, edge.from) < level(along, edge.to)
}

pub spec fn covers(band: Band, along: Vector, point: Point) -> Bool {
  band.low <= height(along, point) < band.end
}

pub spec fn is_in_strip(strip: Strip, point: Point) -> Bool {
  side(strip.near, point) <= 0 <= side(strip.far, point)
}

pub spec fn is_on_tip(band: Band, along: Vector, point: Point) -> Bool {
  height(along, point) == band.low
    and band.tips.any(tip => tip.first <= distance(along, point) <= tip.last)
}

// At the point's height, the strips are in order, and none is inside out.
pub spec fn are_in_order_at(strips: [Strip], point: Point) -> Bool {
  (every strip in strips { side(strip.near, point) <= 0 or side(strip.far, point) >= 0 })
    and (every j in 0..strips.size {
      every i in 0..j {
        (side(strips[i].near, point) <= 0 or side(strips[j].near, point) > 0)
          and (side(strips[i].far, point) < 0 or side(strips[j].far, point) >= 0)
      }
    })
}

// The band is right about the point. Above its lowest height, its strips don't meet.
pub spec fn is_band_at(band: Band, edges: [Edge], along: Vector, point: Point) -> Bool {
  opaque
  times = band.strips.count(strip => is_in_strip(strip, point))
  is_in_field(edges, point) == (times > 0 or is_on_tip(band, along, point))
    and (times <= 1 or height(along, point) == band.low)
    and are_in_order_at(band.strips, point)
}

pub spec fn is_band(band: Band, edges: [Edge], along: Vector) -> Bool {
  opaque
  band.low < band.end
    and (every strip in band.strips { rises(strip.near, along) and rises(strip.far, along) })
    and (every point: Point {
      if covers(band, along, point) { is_band_at(band, edges, along, point) }
    })
}

// The bands are in order, and cover the field.
pub spec fn are_bands(bands: [Band], edges: [Edge], along: Vector) -> Bool {
  opaque
  (every band in bands { is_band(band, edges, along) })
    and (every j in 0..bands.size {
      every i in 0..j { bands[i].end <= bands[j].low }
    })
    and (every point: Point {
      if is_in_field(edges, point) { bands.any(band => covers(band, along, point)) }
    })
}

// Returns the bands from the lowest. The edges have to be those of rings that don't cross or touch.
pub fn bands_of(edges: [Edge], along: Vector) -> List<Band> {
  proved require are_closed(edges), is_direction(along)
  claim are_bands(result, edges, along)

  rising = edges.map(edge => upward(edge, along))
  prove rising == rising_of(edges, along)
  by_bottom = by_level(rising, along, :bottom)
  by_top = by_level(rising, along, :top)
  levels = levels_of(rising, along)

  var bands = List<Band>(), crossing = List<Edge>()
  for at, low in levels {
    invariant bands.size == at and begin_at(bands, levels)

    // The edges that cross a band are those that began below it, and haven't ended.
    invariant if at == 0 {
      crossing.is_empty()
    } else {
      are_crossing(crossing, rising, along, levels[at - 1])
    }

    proof nothing_is_between(crossing, levels, rising, along, at)
    climb_to(edit crossing, by_bottom.get(low) else [], along, low, proof_only(rising))
    ending = by_top.get(low) else []
    tips = tips_of(ending, along)
    proof ends_give_tips(tips, ending, edges, along, low)
    band = Band { low, end: levels.get(at + 1) else (low + 1), strips: paired(crossing), tips }
    proof band_is_exact(band, crossing, edges, along)
    bands.push(band)
  }

  proof bands_cover_field(bands, levels, edges, along)
  bands
}

type End = bottom | top

// Groups upward edges by the height of one of their ends.
fn by_level(rising: [Edge], along: Vector, end: End) -> Map<i128, List<Edge>> {
  claim every low: i128 { end_at(result.get(low) else [], rising, along, end, low) }

  var groups = Map<i128, List<Edge>>()
  for at, edge in rising {
    invariant every low: i128 {
      end_at(groups.get(low) else [], rising[..at], along, end, low)
    }

    groups.get_or_insert(along.cross(if end is :top { edge.to } else { edge.from }), []).push(edge)
  }

  groups
}

// The corners' heights, once each, from the lowest.
fn levels_of(edges: [Edge], along: Vector) -> List<i128> {
  claim are_levels(result, edges, along)

  var levels = edges.map(edge => along.cross(edge.from)) + edges.map(edge => along.cross(edge.to))
  prove every at, edge in edges {
    levels[at] == level(along, edge.from) and levels[edges.size + at] == level(along, edge.to)
  }

  levels.sort()
  levels.dedup()
  levels
}

// Drops the edges that end at this height, and puts those that begin there in their places.
fn climb_to(
  edit crossing: List<Edge>,
  starting: [Edge],
  along: Vector,
  low: i128,
  rising: ProofOnly<[Edge]>,
) {
  proved require are_crossing(crossing, rising, along, low - 1)
  proved require end_at(starting, rising, along, :bottom, low)
  claim are_crossing(crossing, rising, along, low)

  crossing.retain(edge => along.cross(edge.to) > low)
  for at, edge in starting {
    invariant every it: Edge {
      crossing.count_of(it)
        == if level(along, it.to) > low {
          (old crossing).count_of(it) + starting[..at].count_of(it)
        } else {
          0
        }
    }

    if along.cross(edge.to) > low {
      crossing.insert(crossing.partition_point(other => precedes(other, edge)), edge)
    }
  }
}

fn upward(edge: Edge, along: Vector) -> Edge {
  claim result == upward_of(edge, along)

  if along.cross(edge.from) <= along.cross(edge.to) { edge } else { edge.reversed() }
}

// The highest part of each upward edge: all of it if it's level, and otherwise its end.
fn tips_of(edges: [Edge], along: Vector) -> List<Tip> {
  claim result.size == edges.size
  claim every at, edge in edges {
    if level(along, edge.from) <= level(along, edge.to) { is_tip_of(result[at], edge, along) }
  }

  edges.map(edge => {
    start = if along.cross(edge.from) == along.cross(edge.to) { edge.from } else { edge.to }
    (a, b) = (along.dot(start), along.dot(edge.to))
    Tip { first: min(a, b), last: max(a, b) }
  })
}

// For upward edges that cross one band. Unless they cross each other, one of them is all on one
// side of the other's line, so there's no need to work out where they are in the band.
fn precedes(edge: Edge, other: Edge) -> Bool {
  claim result == comes_first(edge, other)

  lean(edge, other) > 0 or lean(other, edge) < 0
}

// Positive if the edge is to the left of the other's line, but for one end that may be on it.
fn lean(edge: Edge, other: Edge) -> i128 {
  other.side_of(edge.from).sign() + other.side_of(edge.to).sign()
}

// Going along a band, the field begins and ends at alternate edges. Their order isn't proved, so
// it's checked here.
fn paired(crossing: [Edge]) -> List<Strip> {
  claim are_in_order(crossing) and are_pairs(result, crossing)

  for at in 1..crossing.size {
    if not precedes(crossing[at - 1], crossing[at]) { panic("a field's edges don't cross") }
  }

  List.filled_by(crossing.size / 2, at => Strip {
    near: crossing[2 * at],
    far: crossing[2 * at + 1],
  })
}

// Whether the point is in the field that the bands were cut from.
pub fn is_in_bands(bands: [Band], along: Vector, point: Vector) -> Bool {
  claim every edges: [Edge] {
    if are_bands(bands, edges, along) { result == is_in_field(edges, exact(point)) }
  }

  up = along.cross(point)
  at = bands.partition_point(lower => lower.end <= up)
  proof one_band_tells(bands, along, exact(point), at)
  at < bands.size and bands[at].low <= up and bands[at].has(along, point)
}

fn Band.has(self, along: Vector, point: Vector) -> Bool {
  claim if are_in_order_at(@strips, exact(point)) {
    result
      == (@strips.any(strip => is_in_strip(strip, exact(point)))
        or is_on_tip(self, along, exact(point)))
  }

  at = @strips.partition_point(strip => strip.far.side_of(point) < 0)
  proof if are_in_order_at(@strips, exact(point)) { one_strip_tells(@strips, exact(point), at) }
  (at < @strips.size and @strips[at].near.side_of(point) <= 0)
    or (along.cross(point) == @low and @tips.any(tip => tip.first <= along.dot(point) <= tip.last))
}
