// Which offset each of a frame's regions keeps, after any jump, and where it's shown.
import ./declarations { Inside, Placed, is_layout_of }
import ./stops { Stops, stops_of }
import ../geometry { Offset, Point, Rect }
import ../layout { Area, Layout }
import ../memory { Memory }
import ../scroll { Scroll }

// Each region is shown at the stop for its offset. A duplicate is at (0, 0).
pub spec fn shows_offsets(layout: Layout, controls: [Placed], stored: Memory<Scroll>) -> Bool {
  opaque

  layout.areas.size == controls.size
    and every index, it in controls { has_offset(layout.areas[index], it.inside, stored) }
}

spec fn has_offset(area: Area, declared: Inside?, stored: Memory<Scroll>) -> Bool {
  inside = declared else return area.kind is :control
  :region(offset) = area.kind else return false
  id = area.owner else return offset.x == 0 and offset.y == 0
  kept = kept_offset(area.rect, inside, stored.get(id))
  (x, y) = stops_of(area.rect, inside)
  offset.x == x.nearest(kept.x) and offset.y == y.nearest(kept.y)
}

// The offset that a region has once it's declared.
spec fn kept_offset(viewport: Rect, inside: Inside, stored: Scroll?) -> Offset {
  (x, y) = stops_of(viewport, inside)
  Offset {
    x: kept_on_axis(stored?.x.offset else 0, inside.jump_to?.x, x),
    y: kept_on_axis(stored?.y.offset else 0, inside.jump_to?.y, y),
  }
}

// A jump is brought within the limits and then to a stop. A stored offset is only brought within
// them.
spec fn kept_on_axis(stored: Int, jump_to: Int?, stops: Stops) -> Int {
  wanted = jump_to else return min(max(stored, 0), stops.limit)
  stops.at_or_below(min(max(wanted, 0), stops.limit))
}

// Each region that isn't a duplicate has stored that offset, with any part of a step that it has.
pub spec fn stores_offsets(
  layout: Layout,
  controls: [Placed],
  before: Memory<Scroll>,
  after: Memory<Scroll>,
) -> Bool {
  opaque

  layout.areas.size == controls.size
    and every index, it in controls { has_stored(layout.areas[index], it.inside, before, after) }
}

spec fn has_stored(
  area: Area,
  declared: Inside?,
  before: Memory<Scroll>,
  after: Memory<Scroll>,
) -> Bool {
  inside = declared else return true
  id = area.owner else return true
  kept = kept_offset(area.rect, inside, before.get(id))
  after.get(id)?.x.offset == kept.x and after.get(id)?.y.offset == kept.y
}

// Frames that declare the same controls from the same offsets have the same one on top.
pub proof fn find_alike(one: Layout, other: Layout, controls: [Placed], stored: Memory<Scroll>) {
  require is_layout_of(one, controls) and is_layout_of(other, controls)

  claim if shows_offsets(one, controls, stored) and shows_offsets(other, controls, stored) {
    one.areas == other.areas
      and every point: Point { one.control_at(point) == other.control_at(point) }
  }
}
