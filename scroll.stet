// How far a region has scrolled, and how far it may.

import ./geometry { Coordinate, Extent, Offset, Point, Viewport }

type Length = Int where 0 <= it <= 0x7fff_ffff

pub data Axis { offset: Length = 0, limit: Length = 0 } where offset <= limit

// The limits are those of the region's latest declaration.
pub data Scroll { x: Axis = Axis {}, y: Axis = Axis {} }

// The point of the content that's at the viewport's corner.
pub fn Scroll.offset(self) -> Point { Point { x: @x.offset, y: @y.offset } }

// Brings the offset, or the one to jump to, within a new declaration's limits.
pub fn Scroll.fitted(self, viewport: Viewport, content: Extent, jump_to: Offset?) -> Scroll {
  Scroll {
    x: fit(jump_to?.x else @x.offset, viewport.width, content.width),
    y: fit(jump_to?.y else @y.offset, viewport.height, content.height),
  }
}

fn fit(wanted: Int, viewport: Coordinate, content: Coordinate) -> Axis {
  limit = max(content - max(viewport, 0), 0)
  Axis { offset: wanted.clamp(0, limit), limit }
}
