// Where one frame put its controls, which the next frame uses to resolve overlaps.

import ./geometry { Point, Rect }
import ./id { Id }

// A duplicate's area has no owner. It covers what's beneath it, but nobody responds for it.
pub data Area { owner: Id?, rect: Rect, layer: Int }

// The areas are in the order of their declarations.
pub type Layout { internal readonly areas: List<Area> = [], declared: Set<Id> = Set() }

pub fn Layout.new() -> Layout { Layout {} }

pub fn Layout.has(self, id: Id) -> Bool { @declared.has(id) }

// Adds a control's area, and returns false if its identity was already declared.
pub fn Layout.add(edit self, take id: Id, rect: Rect, layer: Int) -> Bool {
  claim result == not (old self).has(old id)
  claim every other: Id { @has(other) == (other == old id or (old self).has(other)) }
  claim @areas == old @areas + [Area { owner: if result { old id } else { none }, rect, layer }]

  is_first = @declared.add(id)
  @areas.push(Area { owner: if is_first { id } else { none }, rect, layer })
  is_first
}

// The control that a pointer at this point would touch.
pub fn Layout.control_at(self, point: Point) -> Id? {
  claim every index in 0..@areas.size {
    if is_on_top(@areas, index, point) { result == @areas[index].owner }
  }

  claim if result is not none {
    any index in 0..@areas.size { is_on_top(@areas, index, point) }
  }

  @areas[try find_top(@areas, point)].owner
}

// The highest layer is on top, and within a layer the latest declaration, since it's drawn last.
fn find_top(areas: [Area], point: Point) -> Size? {
  claim match result {
    some(index) => is_on_top(areas, index, point)
    none => every area in areas { not area.rect.contains(point) }
  }

  var top: Size? = none
  for index, area in areas {
    if not area.rect.contains(point) { continue }
    if top is some(best) and areas[best].layer > area.layer { continue }
    top = index
  }

  top
}

// Whether this area contains the point, and every other one that does is beneath it.
spec fn is_on_top(areas: [Area], top: Int, point: Point) -> Bool {
  0 <= top < areas.size and areas[top].rect.contains(point) and every index, other in areas {
    if other.rect.contains(point) {
      other.layer < areas[top].layer or (other.layer == areas[top].layer and index <= top)
    }
  }
}
