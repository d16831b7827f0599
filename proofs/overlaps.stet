// Which control is on top, in window coordinates, and that a Layout has just a frame's
// declarations.
import ../geometry { Extent, Offset, Point, Rect }
import ../id { Id }
import ../layout { Area, Layout }
import ../memory { Memory }
import ../scroll { Scroll }

// Where the content of this region has its corner, or the window for none.
pub spec data Corner { x: Int, y: Int }

pub spec fn corner_of(areas: [Area], region: Int) -> Corner {
  decreases max(region + 1, 0)

  if not 0 <= region < areas.size { return Corner { x: 0, y: 0 } }
  area = areas[region]
  outer = corner_of(areas, parent_of(areas, region))
  offset = if area.kind is :region(it) { it } else { Offset { x: 0, y: 0 } }
  Corner { x: outer.x + area.rect.x - offset.x, y: outer.y + area.rect.y - offset.y }
}

// The innermost region around an area, where -1 stands for the window.
pub spec fn parent_of(areas: [Area], index: Int) -> Int {
  if 0 <= index < areas.size and areas[index].parent is some(it) and it < index { it } else { -1 }
}

// The area's rectangle has this point of the window, whether or not it's hidden there.
pub spec fn covers(areas: [Area], index: Int, point: Point) -> Bool {
  corner = corner_of(areas, parent_of(areas, index))
  0 <= index < areas.size
    and 0 <= point.x - corner.x - areas[index].rect.x < areas[index].rect.width
    and 0 <= point.y - corner.y - areas[index].rect.y < areas[index].rect.height
}

// It covers the point, and any neighbor that does is beneath it.
pub spec fn leads(areas: [Area], top: Int, point: Point) -> Bool {
  covers(areas, top, point) and every index, other in areas {
    if parent_of(areas, index) == parent_of(areas, top) and covers(areas, index, point) {
      other.layer < areas[top].layer or (other.layer == areas[top].layer and index <= top)
    }
  }
}

// It leads its neighbors, and so does each region around it.
pub spec fn is_reached(areas: [Area], index: Int, point: Point) -> Bool {
  decreases max(index + 1, 0)

  if index < 0 { return index == -1 }
  leads(areas, index, point) and is_reached(areas, parent_of(areas, index), point)
}

// It's reached, and none of its own contents lie above it there.
pub spec fn is_top(areas: [Area], top: Int, point: Point) -> Bool {
  is_reached(areas, top, point) and every index in 0..areas.size {
    not (parent_of(areas, index) == top and covers(areas, index, point))
  }
}

pub spec fn is_on_top(layout: Layout, id: Id, point: Point) -> Bool {
  any top, area in layout.areas { area.owner == id and is_top(layout.areas, top, point) }
}

// The area has this point of the window, and so does every viewport around it, whatever their
// ranks.
pub spec fn is_visible(areas: [Area], index: Int, point: Point) -> Bool {
  decreases max(index + 1, 0)

  index < 0 or (covers(areas, index, point) and is_visible(areas, parent_of(areas, index), point))
}

pub proof fn reached_is_visible(areas: [Area], index: Int, point: Point) {
  decreases max(index + 1, 0)

  claim if is_reached(areas, index, point) { is_visible(areas, index, point) }

  if index >= 0 { reached_is_visible(areas, parent_of(areas, index), point) }
}

// Later declarations neither move an area nor change what viewports hide of it.
pub proof fn stays_in_place(early: [Area], all: [Area], index: Int) {
  require early.is_prefix_of(all) and index < early.size
  decreases max(index + 1, 0)

  claim corner_of(all, index) == corner_of(early, index)
  claim every point: Point {
    is_visible(all, index, point) == is_visible(early, index, point)
  }

  if index >= 0 { stays_in_place(early, all, parent_of(early, index)) }
}

// The areas that are reached make one chain, each directly inside the one before.
proof fn no_branches(areas: [Area], first: Int, second: Int, point: Point) {
  require is_reached(areas, first, point) and is_reached(areas, second, point) and first < second
  decreases first + second + 2

  claim parent_of(areas, second) >= first

  (around_first, around_second) = (parent_of(areas, first), parent_of(areas, second))
  if around_second < first {
    if around_first < around_second { no_branches(areas, around_second, first, point) }
    if around_second < around_first { no_branches(areas, around_first, second, point) }
  }
}

proof fn top_is_last(areas: [Area], top: Int, other: Int, point: Point) {
  require is_top(areas, top, point) and is_reached(areas, other, point)
  decreases other + 1

  claim other <= top

  if other > top {
    no_branches(areas, top, other, point)
    top_is_last(areas, top, parent_of(areas, other), point)
  }
}

pub proof fn one_top(areas: [Area], found: Int, point: Point) {
  require is_top(areas, found, point)

  claim every top in 0..areas.size {
    if is_top(areas, top, point) { top == found }
  } by {
    top_is_last(areas, top, found, point)
    top_is_last(areas, found, top, point)
  }
}

pub proof fn finds_the_top(layout: Layout, id: Id, point: Point) {
  claim (layout.control_at(point) == id) == is_on_top(layout, id, point)
}

// A declaration, with the whole path of its name, and the position of the region around it.
pub spec data Placed { names: List<Text>, rect: Rect, layer: Int, parent: Int?, inside: Inside? }

// What a region declares besides its control.
pub data Inside { content: Extent, jump_to: Offset?, step: Extent }

spec fn is_first(controls: [Placed], index: Int, id: Id) -> Bool {
  0 <= index < controls.size
    and controls[index].names == id.names
    and every earlier in 0..index { controls[earlier].names != id.names }
}

// The layout has these declarations, and no others. Only the first with an identity owns its area.
pub spec fn is_layout_of(layout: Layout, controls: [Placed]) -> Bool {
  opaque

  layout.areas.size == controls.size
    and (every index, it in controls {
      area = layout.areas[index]
      area.rect == it.rect
        and area.layer == it.layer
        and area.parent == it.parent
        and (area.kind is :control) == (it.inside is none)
    })
    and (every index in 0..controls.size {
      every id: Id {
        (layout.areas[index].owner == id) == is_first(controls, index, id)
      }
    })
    and every id: Id {
      layout.has(id) == any it in controls { it.names == id.names }
    }
}

// Each region is shown at the stop for its offset. A duplicate is at (0, 0).
pub spec fn shows_offsets(layout: Layout, controls: [Placed], stored: Memory<Scroll>) -> Bool {
  opaque

  layout.areas.size == controls.size
    and every index, it in controls { has_offset(layout.areas[index], it.inside, stored) }
}

pub spec fn has_offset(area: Area, declared: Inside?, stored: Memory<Scroll>) -> Bool {
  inside = declared else return area.kind is :control
  :region(offset) = area.kind else return false
  id = area.owner else return offset.x == 0 and offset.y == 0
  kept = kept_offset(area.rect, inside, stored.get(id))
  step = step_of(area.rect, inside)
  offset.x == stop_of(kept.x, limit_of(area.rect.width, inside.content.width), step.x)
    and offset.y == stop_of(kept.y, limit_of(area.rect.height, inside.content.height), step.y)
}

// The offset that a region has once it's declared.
pub spec fn kept_offset(viewport: Rect, inside: Inside, stored: Scroll?) -> Offset {
  limit_x = limit_of(viewport.width, inside.content.width)
  limit_y = limit_of(viewport.height, inside.content.height)
  step = step_of(viewport, inside)
  Offset {
    x: kept_on_axis(stored?.x.offset else 0, inside.jump_to?.x, limit_x, step.x),
    y: kept_on_axis(stored?.y.offset else 0, inside.jump_to?.y, limit_y, step.y),
  }
}

// A jump is brought within the limits and then to a stop. A stored offset is only brought within
// them.
spec fn kept_on_axis(stored: Int, jump_to: Int?, limit: Int, step: Int) -> Int {
  wanted = jump_to else return min(max(stored, 0), limit)
  stop_below_of(min(max(wanted, 0), limit), limit, step)
}

// The step that counts on each axis, or 1 for none.
pub spec fn step_of(viewport: Rect, inside: Inside) -> Offset {
  Offset {
    x: if 1 < inside.step.width <= viewport.width { inside.step.width } else { 1 },
    y: if 1 < inside.step.height <= viewport.height { inside.step.height } else { 1 },
  }
}

// A place where a region may be shown. With no step, that's any within its limits.
pub spec fn is_stop(place: Int, limit: Int, step: Int) -> Bool {
  0 <= place <= limit and (step <= 1 or place % step == 0 or place == limit)
}

// It's a stop, and every other is further from the offset, or as far and higher.
pub spec fn is_nearest(shown: Int, offset: Int, limit: Int, step: Int) -> Bool {
  is_stop(shown, limit, step) and every other: Int {
    if is_stop(other, limit, step) {
      (shown - offset).abs() < (other - offset).abs()
        or ((shown - offset).abs() == (other - offset).abs() and shown <= other)
    }
  }
}

// Where an offset is shown: at the next stop once it's past halfway there, and else at the one
// below.
pub spec fn stop_of(offset: Int, limit: Int, step: Int) -> Int {
  opaque

  claim if 0 <= offset <= limit { is_nearest(result, offset, limit, step) }
  claim if 0 <= offset <= limit { -max(step, 1) <= 2 * (result - offset) < max(step, 1) }
  claim if is_stop(offset, limit, step) { result == offset }

  below = stop_below_of(offset, limit, step)
  above = min(below + step, limit)
  if step > 1 and 2 * offset > below + above { above } else { below }
}

// Where a jump goes: to the multiple of the step at or below it, unless it's the limit.
pub spec fn stop_below_of(offset: Int, limit: Int, step: Int) -> Int {
  opaque

  claim if 0 <= offset <= limit { is_stop(result, limit, step) }

  if step > 1 and offset != limit { offset / step * step } else { offset }
}

// Each region that isn't a duplicate has stored that offset, with any part of a step that it has.
pub spec fn stores_offsets(
  layout: Layout,
  controls: [Placed],
  before: Memory<Scroll>,
  after: Memory<Scroll>,
) -> Bool {
  opaque

  layout.areas.size == controls.size
    and every index, it in controls { has_stored(layout.areas[index], it.inside, before, after) }
}

pub spec fn has_stored(
  area: Area,
  declared: Inside?,
  before: Memory<Scroll>,
  after: Memory<Scroll>,
) -> Bool {
  inside = declared else return true
  id = area.owner else return true
  kept = kept_offset(area.rect, inside, before.get(id))
  after.get(id)?.x.offset == kept.x and after.get(id)?.y.offset == kept.y
}

pub spec fn limit_of(viewport: Int, content: Int) -> Int {
  max(max(content, 0) - max(viewport, 0), 0)
}

// Frames that declare the same controls from the same offsets have the same one on top.
pub proof fn find_alike(one: Layout, other: Layout, controls: [Placed], stored: Memory<Scroll>) {
  require is_layout_of(one, controls) and is_layout_of(other, controls)

  claim if shows_offsets(one, controls, stored) and shows_offsets(other, controls, stored) {
    one.areas == other.areas
      and every point: Point { one.control_at(point) == other.control_at(point) }
  }
}
