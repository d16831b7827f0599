// How far a region has scrolled, how far it may, where it's shown, and how the wheel moves it.

import ./geometry { Coordinate, Distance, Extent, Offset, RegionOffset, Viewport }
import ./input { Wheel }
import ./layout { Layout }
import ./memory { Memory }
import ./proofs/stops { Stops, limit_of }

type Length = Int where 0 <= it <= 0x7fff_ffff

pub data Axis { offset: Length = 0, limit: Length = 0 } where offset <= limit

// The limits are those of the region's latest declaration.
pub data Scroll { x: Axis = Axis {}, y: Axis = Axis {} }

// Brings the offset within a new declaration's limits, or replaces it by the stop for a jump.
// Returns what to keep, and where the region is shown. Those differ, so that wheels of less than a
// step add up.
pub fn Scroll.fitted(
  self,
  viewport: Viewport,
  content: Extent,
  jump_to: Offset?,
  step: Extent,
) -> (Scroll, RegionOffset) {
  // The next wheels stop at these, so they can't move what this declaration would take back.
  claim result.0.x.limit == limit_of(viewport.width, content.width)
  claim result.0.y.limit == limit_of(viewport.height, content.height)

  counted = step_that_counts(step, viewport)
  x = @x.fitted(viewport.width, content.width, jump_to?.x, counted.width)
  y = @y.fitted(viewport.height, content.height, jump_to?.y, counted.height)
  (Scroll { x, y }, Offset { x: x.nearest_stop(counted.width), y: y.nearest_stop(counted.height) })
}

// A step that's larger than the viewport counts as none, since its stops would skip some content.
fn step_that_counts(step: Extent, viewport: Viewport) -> Extent {
  Extent {
    width: if step.width <= viewport.width { step.width } else { 1 },
    height: if step.height <= viewport.height { step.height } else { 1 },
  }
}

fn Axis.fitted(
  self,
  viewport: Coordinate,
  content: Coordinate,
  jump_to: Int?,
  step: Coordinate,
) -> Axis {
  limit = max(content - max(viewport, 0), 0)
  wanted = Axis { offset: (jump_to else @offset).clamp(0, limit), limit }
  if jump_to is none { wanted } else { Axis { offset: wanted.stop_below(step), limit } }
}

// A region is shown at the nearest stop, so that a brush of the wheel moves it neither way. A tie
// goes to the lower.
fn Axis.nearest_stop(self, step: Coordinate) -> Length {
  claim result == Stops { limit: @limit, step }.nearest(@offset)

  if step <= 1 { return @offset }
  below = @stop_below(step)
  above = min(below + step, @limit)
  if above - @offset < @offset - below { above } else { below }
}

// The stop at or below the offset. The limit is one too, or the last row might never be seen whole.
fn Axis.stop_below(self, step: Coordinate) -> Length {
  claim result == Stops { limit: @limit, step }.at_or_below(@offset)

  if step <= 1 or @offset == @limit { @offset } else { @offset - @offset % step }
}

// Applies the wheels one by one, all by the same layout, and returns what no region used.
pub fn turn_wheels(edit scrolls: Memory<Scroll>, wheels: [Wheel], previous: Layout) -> Offset {
  claim if wheels.size == 0 { identical(scrolls, old scrolls) }
  claim total_x(scrolls) + result.x == total_x(old scrolls) + wheels.sum(it => it.distance.x)
  claim total_y(scrolls) + result.y == total_y(old scrolls) + wheels.sum(it => it.distance.y)

  var unused = Offset { x: 0, y: 0 }
  for at, wheel in wheels {
    invariant total_x(scrolls) + unused.x
      == total_x(old scrolls) + wheels[..at].sum(it => it.distance.x)
    invariant total_y(scrolls) + unused.y
      == total_y(old scrolls) + wheels[..at].sum(it => it.distance.y)

    rest = turn_wheel(edit scrolls, wheel, previous)
    unused = Offset { x: add(unused.x, rest.x), y: add(unused.y, rest.y) }
  }

  unused
}

fn add(total: Int, distance: Coordinate) -> Int {
  total.checked_add(distance) else panic("fewer than 2^32 wheels share a frame")
}

// Offers a wheel to each region around the control on top, from the inside out.
fn turn_wheel(edit scrolls: Memory<Scroll>, wheel: Wheel, previous: Layout) -> Distance {
  claim terminates
  claim total_x(scrolls) + result.x == total_x(old scrolls) + wheel.distance.x
  claim total_y(scrolls) + result.y == total_y(old scrolls) + wheel.distance.y

  point = wheel.cursor.position() else return wheel.distance
  var rest = wheel.distance, next = previous.area_at(point)
  while next is some(index) {
    decreases next else -1
    invariant total_x(scrolls) + rest.x == total_x(old scrolls) + wheel.distance.x
    invariant total_y(scrolls) + rest.y == total_y(old scrolls) + wheel.distance.y

    area = previous.areas[index]
    next = area.parent
    if area.kind is :region(_) and area.owner is some(id) {
      edit scroll = scrolls.place_of(id) else panic("the last frame's regions aren't retired yet")
      rest = Distance { x: scroll.x.move_by(rest.x), y: scroll.y.move_by(rest.y) }
    }
  }

  rest
}

// Moves as far as the limits allow, and returns the rest of the distance.
fn Axis.move_by(edit self, distance: Coordinate) -> Coordinate {
  // It never goes too far or backward, and only passes distance on once it's at an end.
  claim @offset - old @offset + result == distance and @limit == old @limit
  claim result == 0
    or (0 < result <= distance and @offset == @limit)
    or (distance <= result < 0 and @offset == 0)

  wanted = @offset + distance
  @offset = wanted.clamp(0, @limit)
  wanted - @offset
}

// The sums of all the stored offsets.
pub spec fn total_x(scrolls: Memory<Scroll>) -> Int { scrolls.sum(it => it.x.offset) }

pub spec fn total_y(scrolls: Memory<Scroll>) -> Int { scrolls.sum(it => it.y.offset) }
