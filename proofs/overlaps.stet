// Which control is on top, going by a frame's declarations alone, and that a Layout agrees.
import ../geometry { Point, Rect }
import ../id { Id }
import ../layout { Layout }

// A declaration, with the whole path of its name.
pub spec data Placed { names: List<Text>, rect: Rect, layer: Int }

// This control's first declaration contains the point, and any other that does is beneath it.
pub spec fn is_on_top(controls: [Placed], id: Id, point: Point) -> Bool {
  any top in 0..controls.size {
    is_first(controls, top, id)
      and controls[top].rect.contains(point)
      and every index, other in controls {
        if other.rect.contains(point) {
          other.layer < controls[top].layer or (other.layer == controls[top].layer and index <= top)
        }
      }
  }
}

spec fn is_first(controls: [Placed], index: Int, id: Id) -> Bool {
  0 <= index < controls.size
    and controls[index].names == id.names
    and every earlier in 0..index { controls[earlier].names != id.names }
}

// The layout has these declarations, and no others.
pub spec fn shows(layout: Layout, controls: [Placed]) -> Bool {
  opaque

  layout.areas.size == controls.size
    and (every index, it in controls {
      layout.areas[index].rect == it.rect and layout.areas[index].layer == it.layer
    })
    and (every index in 0..controls.size {
      every id: Id {
        (layout.areas[index].owner == id) == is_first(controls, index, id)
      }
    })
    and every id: Id {
      layout.has(id) == any it in controls { it.names == id.names }
    }
}

pub proof fn finds_the_top(layout: Layout, controls: [Placed], id: Id, point: Point) {
  require shows(layout, controls)

  claim (layout.control_at(point) == id) == is_on_top(controls, id, point)
}

// Frames that declare the same controls have the same one on top, since each agrees with
// `is_on_top`.
pub proof fn find_alike(one: Layout, other: Layout, controls: [Placed]) {
  require shows(one, controls) and shows(other, controls)

  claim every point: Point { one.control_at(point) == other.control_at(point) }
}
