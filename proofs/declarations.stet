// What a frame declares, and what it means for a Layout to have just those declarations.
import ../geometry { Extent, Offset, Rect }
import ../id { Id }
import ../layout { Layout }

// A declaration, with the whole path of its name, and the position of the region around it.
pub spec data Placed { names: List<Text>, rect: Rect, layer: Int, parent: Int?, inside: Inside? }

// What a region declares besides its control.
pub data Inside { content: Extent, jump_to: Offset?, step: Extent }

spec fn is_first(controls: [Placed], index: Int, id: Id) -> Bool {
  0 <= index < controls.size
    and controls[index].names == id.names
    and every earlier in 0..index { controls[earlier].names != id.names }
}

// The layout has these declarations, and no others. Only the first with an identity owns its area.
pub spec fn is_layout_of(layout: Layout, controls: [Placed]) -> Bool {
  opaque

  layout.areas.size == controls.size
    and (every index, it in controls {
      area = layout.areas[index]
      area.rect == it.rect
        and area.layer == it.layer
        and area.parent == it.parent
        and (area.kind is :control) == (it.inside is none)
    })
    and (every index in 0..controls.size {
      every id: Id {
        (layout.areas[index].owner == id) == is_first(controls, index, id)
      }
    })
    and every id: Id {
      layout.has(id) == any it in controls { it.names == id.names }
    }
}
