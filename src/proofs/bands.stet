// Lemmas for the claims in bands.stet.
part of bands

spec fn upward_of(edge: Edge, along: Vector) -> Edge {
  if level(along, edge.from) <= level(along, edge.to) {
    edge
  } else {
    Edge { from: edge.to, to: edge.from }
  }
}

spec fn rising_of(edges: [Edge], along: Vector) -> [Edge] {
  edges.map(edge => upward_of(edge, along))
}

// The edge has this height, and goes on above it.
spec fn crosses(edge: Edge, along: Vector, low: Int) -> Bool {
  level(along, edge.from) <= low < level(along, edge.to)
}

spec fn are_crossing(crossing: [Edge], rising: [Edge], along: Vector, low: Int) -> Bool {
  opaque
  every edge: Edge {
    crossing.count_of(edge) == if crosses(edge, along, low) { rising.count_of(edge) } else { 0 }
  }
}

// No corner is above `low` and below `end`.
spec fn is_clear(rising: [Edge], along: Vector, low: Int, end: Int) -> Bool {
  every edge in rising {
    not (low < level(along, edge.from) < end) and not (low < level(along, edge.to) < end)
  }
}

// The group is the edges that have this end at this height.
spec fn end_at(group: [Edge], rising: [Edge], along: Vector, end: End, low: Int) -> Bool {
  group == rising.filter(edge => level(along, if end is :top { edge.to } else { edge.from }) == low)
}

spec fn is_tip_of(tip: Tip, edge: Edge, along: Vector) -> Bool {
  to = distance(along, exact(edge.to))
  from = if rises(edge, along) { to } else { distance(along, exact(edge.from)) }
  tip.first == min(from, to) and tip.last == max(from, to)
}

spec fn are_tips(tips: [Tip], rising: [Edge], along: Vector, low: Int) -> Bool {
  (every tip in tips {
    any edge in rising { level(along, edge.to) == low and is_tip_of(tip, edge, along) }
  })
    and (every edge in rising {
      if level(along, edge.to) == low {
        any tip in tips { is_tip_of(tip, edge, along) }
      }
    })
}

proof fn ends_give_tips(tips: [Tip], ending: [Edge], edges: [Edge], along: Vector, low: Int) {
  spec rising = rising_of(edges, along)

  require end_at(ending, rising, along, :top, low), tips.size == ending.size
  require every at, edge in ending {
    if level(along, edge.from) <= level(along, edge.to) { is_tip_of(tips[at], edge, along) }
  }

  claim are_tips(tips, rising, along, low)
}

spec fn lean_of(edge: Edge, other: Edge) -> Int {
  side(other, exact(edge.from)).sign() + side(other, exact(edge.to)).sign()
}

spec fn comes_first(edge: Edge, other: Edge) -> Bool {
  opaque
  lean_of(edge, other) > 0 or lean_of(other, edge) < 0
}

spec fn are_in_order(crossing: [Edge]) -> Bool {
  every at in 1..crossing.size { comes_first(crossing[at - 1], crossing[at]) }
}

spec fn are_pairs(strips: [Strip], crossing: [Edge]) -> Bool {
  strips.size == crossing.size / 2 and every at in 0..strips.size {
    strips[at].near == crossing[2 * at] and strips[at].far == crossing[2 * at + 1]
  }
}

// A point's side of one edge, in terms of its side of another and of that one's ends.
proof fn sides_blend(edge: Edge, other: Edge, along: Vector, point: Point) {
  claim (level(along, edge.to) - level(along, edge.from)) * side(other, point)
    == (level(along, edge.to) - height(along, point)) * side(other, exact(edge.from))
      + (height(along, point) - level(along, edge.from)) * side(other, exact(edge.to))
      + (level(along, other.to) - level(along, other.from)) * side(edge, point)
}

// The point is passed by `edge` no later than by `other`, and above a band's lowest height, sooner.
spec fn is_sooner(edge: Edge, other: Edge, point: Point, is_strict: Bool) -> Bool {
  side(edge, point).sign() <= side(other, point).sign()
    and not (is_strict and side(edge, point) == 0 and side(other, point) == 0)
}

proof fn blend_has_sign(edge: Edge, other: Edge, along: Vector, point: Point, low: Int) {
  require crosses(edge, along, low), crosses(edge, along, height(along, point))
  require rises(other, along), low <= height(along, point)

  spec is_strict = low < height(along, point)
  claim if lean_of(edge, other) > 0 { is_sooner(edge, other, point, is_strict) }
  claim if lean_of(edge, other) < 0 { is_sooner(other, edge, point, is_strict) }

  sides_blend(edge, other, along, point)
  signs_multiply(level(along, edge.to) - level(along, edge.from), side(other, point))
  signs_multiply(height(along, point) - level(along, edge.from), side(other, exact(edge.to)))
}

spec fn are_passed_in_order(crossing: [Edge], point: Point, is_strict: Bool) -> Bool {
  every j in 0..crossing.size {
    every i in 0..j { is_sooner(crossing[i], crossing[j], point, is_strict) }
  }
}

proof fn order_holds_throughout(crossing: [Edge], along: Vector, point: Point, low: Int) {
  require are_in_order(crossing), low <= height(along, point)
  require every edge in crossing {
    crosses(edge, along, low) and crosses(edge, along, height(along, point))
  }

  decreases crossing.size

  claim are_passed_in_order(crossing, point, low < height(along, point))

  if crossing.size >= 2 {
    spec last = crossing.size - 1
    order_holds_throughout(crossing[..last], along, point, low)
    blend_has_sign(crossing[last - 1], crossing[last], along, point, low)
    blend_has_sign(crossing[last], crossing[last - 1], along, point, low)  // Or the other leans.
  }
}

// A point is in a strip exactly if it's on an edge, or has an odd number of them ahead.
proof fn strips_alternate(strips: [Strip], crossing: [Edge], point: Point) {
  require are_pairs(strips, crossing), crossing.size % 2 == 0
  require are_passed_in_order(crossing, point, false)
  decreases strips.size

  claim strips.any(strip => is_in_strip(strip, point))
    == (crossing.any(edge => side(edge, point) == 0)
      or crossing.count(edge => side(edge, point) > 0) % 2 == 1)

  if strips.last() is some(last) {
    spec earlier = crossing[..crossing.size - 2]
    strips_alternate(strips[..strips.size - 1], earlier, point)
    prove is_sooner(last.near, last.far, point, false)
    prove every edge in earlier { is_sooner(edge, last.near, point, false) }
    prove if side(last.near, point) <= 0 { earlier.count(edge => side(edge, point) > 0) == 0 }
  }
}

proof fn strips_are_in_order(strips: [Strip], crossing: [Edge], point: Point, is_strict: Bool) {
  require are_pairs(strips, crossing), are_passed_in_order(crossing, point, is_strict)

  claim are_in_order_at(strips, point)
  claim if is_strict { strips.count(strip => is_in_strip(strip, point)) <= 1 }

  if is_strict { passes_once(strips, strip => is_in_strip(strip, point)) }
}

pub proof fn passes_once<T: Exact>(items: [T], passes: fn(T) -> Bool) {
  require every j in 0..items.size {
    every i in 0..j { not (passes(items[i]) and passes(items[j])) }
  }

  claim items.count(passes) <= 1
}

proof fn crossing_is_filter(
  crossing: [Edge],
  edges: [Edge],
  along: Vector,
  low: Int,
  passes: fn(Edge) -> Bool,
) {
  require are_crossing(crossing, rising_of(edges, along), along, low)

  claim crossing.count(passes) == edges.count(
    edge => crosses(upward_of(edge, along), along, low) and passes(upward_of(edge, along))
  )

  spec filtered = rising_of(edges, along).filter(edge => crosses(edge, along, low))
  prove every edge: Edge { crossing.count_of(edge) == filtered.count_of(edge) }
  prove is_permutation(crossing, filtered)
}

proof fn edges_ahead_cross(
  crossing: [Edge],
  edges: [Edge],
  along: Vector,
  band: Band,
  point: Point,
) {
  require are_closed(edges), are_crossing(crossing, rising_of(edges, along), along, band.low)
  require is_clear(rising_of(edges, along), along, band.low, band.end), covers(band, along, point)

  claim crossing.size % 2 == 0
  claim crossing.count(edge => side(edge, point) > 0)
    == edges.count(edge => is_ahead(edge, along, point))

  rings_come_back(edges, corner => level(along, corner) <= band.low)
  crossing_is_filter(crossing, edges, along, band.low, _ => true)
  crossing_is_filter(crossing, edges, along, band.low, edge => side(edge, point) > 0)
  prove every at in 0..edges.size {
    is_ahead(edges[at], along, point)
      == (crosses(upward_of(edges[at], along), along, band.low)
        and side(upward_of(edges[at], along), point) > 0)
  }
}

proof fn edges_are_met(crossing: [Edge], edges: [Edge], along: Vector, band: Band, point: Point) {
  spec rising = rising_of(edges, along)

  require is_direction(along), are_crossing(crossing, rising, along, band.low)
  require is_clear(rising, along, band.low, band.end), covers(band, along, point)
  require are_tips(band.tips, rising, along, band.low)

  claim edges.any(edge => lies_on(edge, point))
    == (crossing.any(edge => side(edge, point) == 0) or is_on_tip(band, along, point))

  prove every at in 0..edges.size { lies_on(edges[at], point) == lies_on(rising[at], point) }

  prove every edge in rising {
    if lies_on(edge, point) {
      crossing.any(it => side(it, point) == 0) or is_on_tip(band, along, point)
    }
  } by {
    edge_has_extent(edge, along, point)
    prove if crosses(edge, along, band.low) { crossing.count_of(edge) > 0 }
  }

  prove every edge in crossing {
    if side(edge, point) == 0 { rising.has(edge) and lies_on(edge, point) }
  } by {
    edge_has_extent(edge, along, point)
  }

  prove every tip in band.tips {
    every edge in rising {
      if is_tip_of(tip, edge, along)
          and level(along, edge.to) == height(along, point)
          and tip.first <= distance(along, point) <= tip.last {
        lies_on(edge, point)
      }
    }
  } by {
    edge_has_extent(edge, along, point)
  }
}

proof fn band_is_exact(band: Band, crossing: [Edge], edges: [Edge], along: Vector) {
  spec rising = rising_of(edges, along)

  require are_closed(edges), is_direction(along), are_crossing(crossing, rising, along, band.low)
  require band.low < band.end, is_clear(rising, along, band.low, band.end)
  require are_in_order(crossing), are_pairs(band.strips, crossing)
  require are_tips(band.tips, rising, along, band.low)

  claim is_band(band, edges, along)

  prove every edge in crossing { crosses(edge, along, band.low) and rising.has(edge) }

  prove every point: Point {
    if covers(band, along, point) { is_band_at(band, edges, along, point) }
  } by {
    any_line_tells(edges, along, point)
    edges_ahead_cross(crossing, edges, along, band, point)
    edges_are_met(crossing, edges, along, band, point)
    order_holds_throughout(crossing, along, point, band.low)
    strips_alternate(band.strips, crossing, point)
    strips_are_in_order(band.strips, crossing, point, band.low < height(along, point))
  }
}

spec fn are_levels(levels: [i128], rising: [Edge], along: Vector) -> Bool {
  opaque
  (every j in 0..levels.size {
    every i in 0..j { levels[i] < levels[j] }
  })
    and (every edge in rising {
      levels.any(it => it == level(along, edge.from))
        and levels.any(it => it == level(along, edge.to))
    })
}

proof fn nothing_is_between(
  crossing: [Edge],
  levels: [i128],
  rising: [Edge],
  along: Vector,
  at: Int,
) {
  require are_levels(levels, rising, along), 0 <= at < levels.size
  require if at == 0 {
    crossing.is_empty()
  } else {
    are_crossing(crossing, rising, along, levels[at - 1])
  }

  spec low = levels[at]
  claim are_crossing(crossing, rising, along, low - 1)
  claim if at + 1 < levels.size {
    low < levels[at + 1] and is_clear(rising, along, low, levels[at + 1])
  }
}

// The bands are those that begin at the first few levels.
spec fn begin_at(bands: [Band], levels: [i128]) -> Bool {
  bands.size <= levels.size and every at in 0..bands.size {
    bands[at].low == levels[at]
      and bands[at].end == if at + 1 < levels.size { levels[at + 1] } else { levels[at] + 1 }
  }
}

proof fn some_band_covers(bands: [Band], levels: [i128], along: Vector, point: Point) {
  require begin_at(bands, levels), bands.size > 0
  require bands[0].low <= height(along, point) < bands[bands.size - 1].end
  decreases bands.size

  claim bands.any(band => covers(band, along, point))

  if height(along, point) < bands[bands.size - 1].low {
    some_band_covers(bands[..bands.size - 1], levels, along, point)
  }
}

proof fn bands_cover_field(bands: [Band], levels: [i128], edges: [Edge], along: Vector) {
  require are_closed(edges), is_direction(along), are_levels(levels, rising_of(edges, along), along)
  require begin_at(bands, levels), bands.size == levels.size
  require every band in bands { is_band(band, edges, along) }

  claim are_bands(bands, edges, along)

  prove every point: Point {
    if is_in_field(edges, point) { bands.any(band => covers(band, along, point)) }
  } by {
    field_has_extent(edges, along, point)
    some_band_covers(bands, levels, along, point)
  }
}

proof fn one_strip_tells(strips: [Strip], point: Point, at: Int) {
  require are_in_order_at(strips, point), 0 <= at <= strips.size
  require at == 0 or side(strips[at - 1].far, point) < 0
  require at == strips.size or side(strips[at].far, point) >= 0

  claim strips.any(strip => is_in_strip(strip, point))
    == (at < strips.size and side(strips[at].near, point) <= 0)
}

proof fn one_band_tells(bands: [Band], along: Vector, point: Point, at: Int) {
  require 0 <= at <= bands.size
  require at == 0 or bands[at - 1].end <= height(along, point)
  require at == bands.size or bands[at].end > height(along, point)

  claim every edges: [Edge] {
    if are_bands(bands, edges, along) {
      if at < bands.size and covers(bands[at], along, point) {
        is_band_at(bands[at], edges, along, point)
      } else {
        not is_in_field(edges, point)
      }
    }
  }
}
