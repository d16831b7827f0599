// Where a region's contents lie in the window, and what part of it they may show in.

import ./geometry { Coordinate, Offset, Point, Rect, RegionOffset, Viewport }

// Each region moves its contents by less than 2^33, so the stack ends long before this range does.
type Corner = Int where -(1 << 60) <= it <= 1 << 60
type Edge = Int where -(1 << 61) <= it <= 1 << 61

// One axis. The contents are placed from `corner`, and are visible from `low` up to `high`.
data Span { corner: Corner, low: Edge, high: Edge }

pub type Clip { x: Span, y: Span }

// Outside every region, nothing is moved or hidden.
pub fn Clip.window() -> Clip {
  everything = Span { corner: 0, low: -(1 << 61), high: 1 << 61 }
  Clip { x: everything, y: everything }
}

pub fn Clip.corner(self) -> Offset { Offset { x: @x.corner, y: @y.corner } }

pub fn Clip.visible(self) -> Rect {
  Rect { x: @x.low, y: @y.low, width: @x.high - @x.low, height: @y.high - @y.low }
}

// The clip for the contents of a region that's declared inside this one.
pub fn Clip.inner(self, viewport: Viewport, offset: RegionOffset) -> Clip {
  spec left = @x.corner + viewport.x
  spec top = @y.corner + viewport.y
  claim result.corner().x == left - offset.x and result.corner().y == top - offset.y
  claim every point: Point {
    result.visible().contains(point)
      == (@visible().contains(point)
        and 0 <= point.x - left < viewport.width
        and 0 <= point.y - top < viewport.height)
  }

  Clip {
    x: @x.inner(viewport.x, viewport.width, offset.x),
    y: @y.inner(viewport.y, viewport.height, offset.y),
  }
}

fn Span.inner(self, start: Coordinate, size: Coordinate, offset: Coordinate) -> Span {
  edge = @corner + start
  corner = Corner.of(edge - offset) else panic("regions aren't nested a hundred million deep")
  low = max(@low, edge)
  Span { corner, low, high: max(low, min(@high, edge + size)) }
}
