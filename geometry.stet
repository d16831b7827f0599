// Points and rectangles, in whatever whole unit the caller draws in, such as pixels or cells.

// Window systems report a pointer's position in 32 bits.
pub type Coordinate = Int where -0x8000_0000 <= it <= 0x7fff_ffff

pub data Point { x: Coordinate, y: Coordinate }

// A size of zero or less makes an empty rectangle, as happens when a window shrinks.
pub data Rect { x: Int, y: Int, width: Int, height: Int }

// The left and top edges are inside and the others aren't, so neighbors never share a point.
pub fn Rect.contains(self, point: Point) -> Bool {
  @x <= point.x < i128(@x) + @width and @y <= point.y < i128(@y) + @height
}
