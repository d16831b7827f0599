// Where a region may be shown: its limits, its stops, and which stop an offset goes to.
import ./declarations { Inside }
import ../geometry { Rect }

// The places where a region may be shown on one axis. A step of 1 or less is none.
pub spec data Stops { limit: Int, step: Int }

// A region's stops in x and in y.
pub spec fn stops_of(viewport: Rect, inside: Inside) -> (Stops, Stops) {
  (
    stops_on_axis(viewport.width, inside.content.width, inside.step.width),
    stops_on_axis(viewport.height, inside.content.height, inside.step.height),
  )
}

// A step only counts if it's more than 1, and no larger than the viewport.
spec fn stops_on_axis(viewport: Int, content: Int, step: Int) -> Stops {
  Stops { limit: limit_of(viewport, content), step: if 1 < step <= viewport { step } else { 1 } }
}

pub spec fn limit_of(viewport: Int, content: Int) -> Int {
  max(max(content, 0) - max(viewport, 0), 0)
}

// With no step, any place within the limits is a stop.
pub spec fn Stops.has(self, place: Int) -> Bool {
  0 <= place <= @limit and (@step <= 1 or place % @step == 0 or place == @limit)
}

// It's a stop, and every other is further from the offset, or as far and higher.
pub spec fn Stops.is_nearest(self, shown: Int, offset: Int) -> Bool {
  @has(shown) and every other: Int {
    if @has(other) {
      (shown - offset).abs() < (other - offset).abs()
        or ((shown - offset).abs() == (other - offset).abs() and shown <= other)
    }
  }
}

// Where an offset is shown: at the next stop once it's past halfway there, and else at the one
// below.
pub spec fn Stops.nearest(self, offset: Int) -> Int {
  opaque

  claim if 0 <= offset <= @limit { @is_nearest(result, offset) }
  claim if 0 <= offset <= @limit { -max(@step, 1) <= 2 * (result - offset) < max(@step, 1) }
  claim if @has(offset) { result == offset }

  below = @at_or_below(offset)
  above = min(below + @step, @limit)
  if @step > 1 and 2 * offset > below + above { above } else { below }
}

// Where a jump goes: to the multiple of the step at or below it, unless it's the limit.
pub spec fn Stops.at_or_below(self, offset: Int) -> Int {
  opaque

  claim if 0 <= offset <= @limit { @has(result) }

  if @step > 1 and offset != @limit { offset / @step * @step } else { offset }
}
