// Points and rectangles, in whatever whole unit the caller draws in, such as pixels or cells.

// Window systems report a pointer's position in 32 bits.
pub type Coordinate = Int where -0x8000_0000 <= it <= 0x7fff_ffff

pub data Point { x: Coordinate, y: Coordinate }

// How far one turn of the wheel scrolls. Positive distances increase a region's offset.
pub data Distance { x: Coordinate, y: Coordinate }

// The way from one place to another, which may be longer than 32 bits.
pub data Offset { x: Int, y: Int }

// A size of zero or less makes an empty rectangle, as happens when a window shrinks.
pub data Rect { x: Int, y: Int, width: Int, height: Int }

// The rectangle that a region shows its contents through.
pub type Viewport = Rect where fits(it.x) and fits(it.y) and fits(it.width) and fits(it.height)

// How far a region's content is scrolled. That's never more than its size, so it fits in 32 bits.
pub type RegionOffset = Offset where fits(it.x) and fits(it.y)

// The size of a region's content, or of its step. A negative one counts as 0.
pub data Extent { width: Coordinate, height: Coordinate }

fn fits(number: Int) -> Bool { Coordinate.of(number) is not none }

// The left and top edges are inside and the others aren't, so neighbors never share a point.
pub fn Rect.contains(self, point: Point) -> Bool {
  claim result == (0 <= point.x - @x < @width and 0 <= point.y - @y < @height)

  @x <= point.x < i128(@x) + @width and @y <= point.y < i128(@y) + @height
}

// However a rectangle is cut in two, each of its points is in exactly one part.
pub proof fn parts_share_no_point(whole: Rect, first: Rect, second: Rect, point: Point) {
  require first.width >= 0 and first.height >= 0 and second.width >= 0 and second.height >= 0
  require first.x == whole.x and first.y == whole.y
  require are_columns(whole, first, second) or are_rows(whole, first, second)

  claim whole.contains(point) == (first.contains(point) or second.contains(point))
  claim not (first.contains(point) and second.contains(point))
}

spec fn are_columns(whole: Rect, left: Rect, right: Rect) -> Bool {
  right.x == left.x + left.width
    and right.y == left.y
    and left.width + right.width == whole.width
    and left.height == whole.height
    and right.height == whole.height
}

spec fn are_rows(whole: Rect, top: Rect, bottom: Rect) -> Bool {
  bottom.y == top.y + top.height
    and bottom.x == top.x
    and top.height + bottom.height == whole.height
    and top.width == whole.width
    and bottom.width == whole.width
}
