// Where one frame put its controls, which the next frame uses to resolve overlaps.

import ./geometry { Point, Rect }
import ./id { Id }

// A duplicate's region has no owner. It covers what's beneath it, but nobody responds for it.
pub data Region { owner: Id?, rect: Rect, layer: Int }

// The regions are in the order of their declarations.
pub type Layout { internal readonly regions: List<Region> = [], declared: Set<Id> = Set() }

pub fn Layout.new() -> Layout { Layout {} }

pub fn Layout.has(self, id: Id) -> Bool { @declared.has(id) }

// Adds a control's region, and returns false if its identity was already declared.
pub fn Layout.add(edit self, take id: Id, rect: Rect, layer: Int) -> Bool {
  claim result == not (old self).has(old id)
  claim every other: Id { @has(other) == (other == old id or (old self).has(other)) }
  claim @regions
    == old @regions + [Region { owner: if result { old id } else { none }, rect, layer }]

  is_first = @declared.add(id)
  @regions.push(Region { owner: if is_first { id } else { none }, rect, layer })
  is_first
}

// The control that a pointer at this point would touch.
pub fn Layout.control_at(self, point: Point) -> Id? {
  claim every index in 0..@regions.size {
    if is_on_top(@regions, index, point) { result == @regions[index].owner }
  }

  claim if result is not none {
    any index in 0..@regions.size { is_on_top(@regions, index, point) }
  }

  @regions[try find_top(@regions, point)].owner
}

// The highest layer is on top, and within a layer the latest declaration, since it's drawn last.
fn find_top(regions: [Region], point: Point) -> Size? {
  claim match result {
    some(index) => is_on_top(regions, index, point)
    none => every region in regions { not region.rect.contains(point) }
  }

  var top: Size? = none
  for index, region in regions {
    if not region.rect.contains(point) { continue }
    if top is some(best) and regions[best].layer > region.layer { continue }
    top = index
  }

  top
}

// Whether this region contains the point, and every other one that does is beneath it.
spec fn is_on_top(regions: [Region], top: Int, point: Point) -> Bool {
  0 <= top < regions.size and regions[top].rect.contains(point) and every index, other in regions {
    if other.rect.contains(point) {
      other.layer < regions[top].layer or (other.layer == regions[top].layer and index <= top)
    }
  }
}
