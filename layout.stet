// Where one frame put its controls, which the next frame uses to resolve overlaps.

import ./geometry { Point, Rect, RegionOffset }
import ./id { Id }
import ./proofs/overlaps { corner_of, is_reached, is_top, one_top }

// A region has the offset that it's shown at.
pub type Kind = control | region(RegionOffset)

// A duplicate's area has no owner. It covers what's beneath it, but nobody responds for it.
pub data Area {
  owner: Id?,

  // This is in the coordinates of the content of `parent`, the innermost region around it.
  rect: Rect,
  parent: Size?,
  layer: Int,
  kind: Kind,
} where stays_in_range(rect, kind)

// Each point of a viewport is over a point of the content that fits in 32 bits.
pub fn stays_in_range(rect: Rect, kind: Kind) -> Bool {
  :region(offset) = kind else return true
  (x, y) = (offset.x, offset.y)
  x >= 0 and y >= 0 and rect.width <= 0x7fff_ffff - x and rect.height <= 0x7fff_ffff - y
}

// The areas are in the order of their declarations, so a region comes before its contents.
pub type Layout {
  internal readonly areas: List<Area> = [],
  declared: Set<Id> = Set(),

  // The region whose contents are being declared.
  internal readonly open_region: Size? = none,
}
  claim if @open_region is some(index) { index < @areas.size and @areas[index].kind is :region(_) }
  claim every index, area in @areas {
    if area.parent is some(parent) { parent < index and @areas[parent].kind is :region(_) }
  }

pub fn Layout.new() -> Layout { Layout {} }

pub fn Layout.has(self, id: Id) -> Bool { @declared.has(id) }

// Adds an area, and returns false if its identity was already declared. The areas that follow a
// region are its contents, until it's closed.
pub fn Layout.add(edit self, take id: Id, rect: Rect, layer: Int, kind: Kind) -> Bool {
  require stays_in_range(rect, kind)

  spec owner = if (old self).has(old id) { none } else { some(old id) }
  claim result == not (old self).has(old id)
  claim every other: Id { @has(other) == (other == old id or (old self).has(other)) }
  claim @areas == old @areas + [Area { owner, rect, parent: old @open_region, layer, kind }]
  claim @open_region == if kind is :control { old @open_region } else { some(old @areas.size) }

  is_first = @declared.add(id)
  parent = @open_region
  index = @areas.size
  @areas.push(Area { owner: if is_first { id } else { none }, rect, parent, layer, kind })
  if kind is :region(_) { @open_region = index }
  is_first
}

pub fn Layout.close_region(edit self) {
  @open_region = @areas[@open_region else panic("only an open region is closed")].parent
}

// The control that a pointer at this point would touch.
pub fn Layout.control_at(self, point: Point) -> Id? {
  claim every index in 0..@areas.size {
    if is_top(@areas, index, point) { result == @areas[index].owner }
  }

  claim if result is not none {
    any index in 0..@areas.size { is_top(@areas, index, point) }
  }

  found = @area_at(point)
  proof one_top(@areas, found else -1, point)
  @areas[try found].owner
}

// This only looks inside a region that's on top at the point. That's what clips its contents, and
// ranks them all as one control.
pub fn Layout.area_at(self, point: Point) -> Size? {
  claim terminates
  claim is_top(@areas, result else -1, point)

  var found: Size? = none, inner = point
  while find_top(@areas, found, inner) is some(index) {
    decreases @areas.size - (found else -1)

    // What's found so far is on top, and `inner` is the same point in its content's coordinates.
    invariant is_reached(@areas, found else -1, point)
    invariant inner.x == point.x - corner_of(@areas, found else -1).x
    invariant inner.y == point.y - corner_of(@areas, found else -1).y

    found = index
    area = @areas[index]
    :region(offset) = area.kind else break
    inner = Point { x: inner.x - area.rect.x + offset.x, y: inner.y - area.rect.y + offset.y }
  }

  found
}

// The highest layer is on top, and within a layer the latest declaration, since it's drawn last.
fn find_top(areas: [Area], parent: Size?, point: Point) -> Size? {
  claim match result {
    some(index) => is_highest_under(areas, parent, index, point)
    none => every area in areas { not area.is_under(parent, point) }
  }

  var top: Size? = none
  for index, area in areas {
    if not area.is_under(parent, point) { continue }
    if top is some(best) and areas[best].layer > area.layer { continue }
    top = index
  }

  top
}

fn Area.is_under(self, parent: Size?, point: Point) -> Bool {
  @parent == parent and @rect.contains(point)
}

// Whether this area contains the point, and every neighbor that does is beneath it.
spec fn is_highest_under(areas: [Area], parent: Size?, top: Int, point: Point) -> Bool {
  0 <= top < areas.size and areas[top].is_under(parent, point) and every index, other in areas {
    if other.is_under(parent, point) {
      other.layer < areas[top].layer or (other.layer == areas[top].layer and index <= top)
    }
  }
}
