// Cuts a field into bands that run along one direction, with a cut through each corner. A point's
// height is `along.cross(point)`, and its distance along a band is `along.dot(point)`.
import ./rings { Edge }
import ./vector { Vector }

// The ground between two edges, which both point upward. It includes them.
pub data Strip { near: Edge, far: Edge }

// Some distances along a band, including both ends.
pub data Tip { first: i128, last: i128 }

// The heights from `low` up to, but not including, `end`. Only the lowest has corners. The field is
// the strips, which are in order, and at that height also the tips of the edges that end there.
pub data Band { low: i128, end: i128, strips: List<Strip>, tips: List<Tip> }

// Returns the bands from the lowest. The edges have to be those of rings that don't cross or touch.
pub fn bands_of(edges: [Edge], along: Vector) -> List<Band> {
  rising = edges.map(edge => upward(edge, along))
  by_bottom = rising.group_by(edge => along.cross(edge.from))
  by_top = rising.group_by(edge => along.cross(edge.to))
  var levels = by_bottom.keys() + by_top.keys()
  levels.sort()
  levels.dedup()

  var bands = List<Band>(), crossing = List<Edge>()
  for at, low in levels {
    crossing.retain(edge => along.cross(edge.to) > low)
    for edge in by_bottom.get(low) else [] {
      if along.cross(edge.to) == low { continue }
      crossing.insert(crossing.partition_point(other => precedes(other, edge)), edge)
    }

    tips = (by_top.get(low) else []).map(edge => tip_of(edge, along))
    bands.push(Band { low, end: levels.get(at + 1) else (low + 1), strips: paired(crossing), tips })
  }

  bands
}

fn upward(edge: Edge, along: Vector) -> Edge {
  if along.cross(edge.from) <= along.cross(edge.to) { edge } else { edge.reversed() }
}

// The highest part of an upward edge: all of it if it's level, and otherwise its end.
fn tip_of(edge: Edge, along: Vector) -> Tip {
  start = if along.cross(edge.from) == along.cross(edge.to) { edge.from } else { edge.to }
  (a, b) = (along.dot(start), along.dot(edge.to))
  Tip { first: min(a, b), last: max(a, b) }
}

// For upward edges that cross one band. Unless they cross each other, one of them is all on one
// side of the other's line, so there's no need to work out where they are in the band.
fn precedes(edge: Edge, other: Edge) -> Bool { lean(edge, other) > 0 or lean(other, edge) < 0 }

// Positive if the edge is to the left of the other's line, but for one end that may be on it.
fn lean(edge: Edge, other: Edge) -> i128 {
  other.side_of(edge.from).sign() + other.side_of(edge.to).sign()
}

// Going along a band, the field begins and ends at alternate edges.
fn paired(crossing: [Edge]) -> List<Strip> {
  for at in 1..crossing.size {
    if not precedes(crossing[at - 1], crossing[at]) { panic("a field's edges don't cross") }
  }

  List.filled_by(crossing.size / 2, at => Strip {
    near: crossing[2 * at],
    far: crossing[2 * at + 1],
  })
}

// Whether the point is in the field that the bands were cut from.
pub fn is_in_bands(bands: [Band], along: Vector, point: Vector) -> Bool {
  height = along.cross(point)
  band = bands.get(bands.partition_point(lower => lower.end <= height)) else return false
  if height < band.low { return false }

  next = band.strips.get(band.strips.partition_point(strip => strip.far.side_of(point) < 0))
  if next is some(strip) and strip.near.side_of(point) <= 0 { return true }
  height == band.low and band.tips.any(tip => tip.first <= along.dot(point) <= tip.last)
}
