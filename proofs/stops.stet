// Where a region may be shown on one axis: its limit, its stops, and which stop an offset goes to.

pub spec fn limit_of(viewport: Int, content: Int) -> Int {
  max(max(content, 0) - max(viewport, 0), 0)
}

// A place where a region may be shown. With no step, that's any within its limits.
pub spec fn is_stop(place: Int, limit: Int, step: Int) -> Bool {
  0 <= place <= limit and (step <= 1 or place % step == 0 or place == limit)
}

// It's a stop, and every other is further from the offset, or as far and higher.
pub spec fn is_nearest(shown: Int, offset: Int, limit: Int, step: Int) -> Bool {
  is_stop(shown, limit, step) and every other: Int {
    if is_stop(other, limit, step) {
      (shown - offset).abs() < (other - offset).abs()
        or ((shown - offset).abs() == (other - offset).abs() and shown <= other)
    }
  }
}

// Where an offset is shown: at the next stop once it's past halfway there, and else at the one
// below.
pub spec fn stop_of(offset: Int, limit: Int, step: Int) -> Int {
  opaque

  claim if 0 <= offset <= limit { is_nearest(result, offset, limit, step) }
  claim if 0 <= offset <= limit { -max(step, 1) <= 2 * (result - offset) < max(step, 1) }
  claim if is_stop(offset, limit, step) { result == offset }

  below = stop_below_of(offset, limit, step)
  above = min(below + step, limit)
  if step > 1 and 2 * offset > below + above { above } else { below }
}

// Where a jump goes: to the multiple of the step at or below it, unless it's the limit.
pub spec fn stop_below_of(offset: Int, limit: Int, step: Int) -> Int {
  opaque

  claim if 0 <= offset <= limit { is_stop(result, limit, step) }

  if step > 1 and offset != limit { offset / step * step } else { offset }
}
