// Which control is on top at a point of the window, and which parts of it no viewport hides.
import ../geometry { Offset, Point }
import ../id { Id }
import ../layout { Area, Layout }

// Where the content of this region has its corner, or the window for none.
pub spec data Corner { x: Int, y: Int }

pub spec fn corner_of(areas: [Area], region: Int) -> Corner {
  decreases max(region + 1, 0)

  if not 0 <= region < areas.size { return Corner { x: 0, y: 0 } }
  area = areas[region]
  outer = corner_of(areas, parent_of(areas, region))
  offset = if area.kind is :region(it) { it } else { Offset { x: 0, y: 0 } }
  Corner { x: outer.x + area.rect.x - offset.x, y: outer.y + area.rect.y - offset.y }
}

// The innermost region around an area, where -1 stands for the window.
pub spec fn parent_of(areas: [Area], index: Int) -> Int {
  if 0 <= index < areas.size and areas[index].parent is some(it) and it < index { it } else { -1 }
}

// The area's rectangle has this point of the window, whether or not it's hidden there.
pub spec fn covers(areas: [Area], index: Int, point: Point) -> Bool {
  corner = corner_of(areas, parent_of(areas, index))
  0 <= index < areas.size
    and 0 <= point.x - corner.x - areas[index].rect.x < areas[index].rect.width
    and 0 <= point.y - corner.y - areas[index].rect.y < areas[index].rect.height
}

// It covers the point, and any neighbor that does is beneath it.
pub spec fn leads(areas: [Area], top: Int, point: Point) -> Bool {
  covers(areas, top, point) and every index, other in areas {
    if parent_of(areas, index) == parent_of(areas, top) and covers(areas, index, point) {
      other.layer < areas[top].layer or (other.layer == areas[top].layer and index <= top)
    }
  }
}

// It leads its neighbors, and so does each region around it.
pub spec fn is_reached(areas: [Area], index: Int, point: Point) -> Bool {
  decreases max(index + 1, 0)

  if index < 0 { return index == -1 }
  leads(areas, index, point) and is_reached(areas, parent_of(areas, index), point)
}

// It's reached, and none of its own contents lie above it there.
pub spec fn is_top(areas: [Area], top: Int, point: Point) -> Bool {
  is_reached(areas, top, point) and every index in 0..areas.size {
    not (parent_of(areas, index) == top and covers(areas, index, point))
  }
}

pub spec fn is_on_top(layout: Layout, id: Id, point: Point) -> Bool {
  any top, area in layout.areas { area.owner == id and is_top(layout.areas, top, point) }
}

// The area has this point of the window, and so does every viewport around it, whatever their
// ranks.
pub spec fn is_visible(areas: [Area], index: Int, point: Point) -> Bool {
  decreases max(index + 1, 0)

  index < 0 or (covers(areas, index, point) and is_visible(areas, parent_of(areas, index), point))
}

pub proof fn reached_is_visible(areas: [Area], index: Int, point: Point) {
  decreases max(index + 1, 0)

  claim if is_reached(areas, index, point) { is_visible(areas, index, point) }

  if index >= 0 { reached_is_visible(areas, parent_of(areas, index), point) }
}

// Later declarations neither move an area nor change what viewports hide of it.
pub proof fn stays_in_place(early: [Area], all: [Area], index: Int) {
  require early.is_prefix_of(all) and index < early.size
  decreases max(index + 1, 0)

  claim corner_of(all, index) == corner_of(early, index)
  claim every point: Point {
    is_visible(all, index, point) == is_visible(early, index, point)
  }

  if index >= 0 { stays_in_place(early, all, parent_of(early, index)) }
}

// The areas that are reached make one chain, each directly inside the one before.
proof fn no_branches(areas: [Area], first: Int, second: Int, point: Point) {
  require is_reached(areas, first, point) and is_reached(areas, second, point) and first < second
  decreases first + second + 2

  claim parent_of(areas, second) >= first

  (around_first, around_second) = (parent_of(areas, first), parent_of(areas, second))
  if around_second < first {
    if around_first < around_second { no_branches(areas, around_second, first, point) }
    if around_second < around_first { no_branches(areas, around_first, second, point) }
  }
}

proof fn top_is_last(areas: [Area], top: Int, other: Int, point: Point) {
  require is_top(areas, top, point) and is_reached(areas, other, point)
  decreases other + 1

  claim other <= top

  if other > top {
    no_branches(areas, top, other, point)
    top_is_last(areas, top, parent_of(areas, other), point)
  }
}

pub proof fn one_top(areas: [Area], found: Int, point: Point) {
  require is_top(areas, found, point)

  claim every top in 0..areas.size {
    if is_top(areas, top, point) { top == found }
  } by {
    top_is_last(areas, top, found, point)
    top_is_last(areas, found, top, point)
  }
}

pub proof fn finds_the_top(layout: Layout, id: Id, point: Point) {
  claim (layout.control_at(point) == id) == is_on_top(layout, id, point)
}
