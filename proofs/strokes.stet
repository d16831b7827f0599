// What a list of events means, going by the events alone, with no queue and no frames.
import ../geometry { Point }
import ../input { Event }

pub spec type Ending = released | canceled

// A press, the last point reported since, whether the pointer then left the window, and how it
// ended, if it has.
pub spec data Stroke { origin: Point, point: Point, has_left: Bool, ending: Ending? }

// Where the pointer was at the stroke's ending, or is now if it hasn't ended.
pub spec fn Stroke.position(self) -> Point? {
  if @has_left { none } else { @point }
}

// There's a stroke for each press, in their order.
pub spec fn strokes_of(events: [Event]) -> [Stroke] {
  claim result.size == events.count(event => event is :press(_))
  claim every index in 0..result.size - 1 { result[index].ending is not none }

  event = events.last() else return []
  before = strokes_of(events[..events.size - 1])
  continued = if before.last() is some(it) {
    before.with_item_at(before.size - 1, it.after(event))
  } else {
    before
  }

  if event is :press(point) {
    continued + [Stroke { origin: point, point, has_left: false, ending: none }]
  } else {
    continued
  }
}

// A stroke follows every point up to its ending, and a second press ends it without moving it.
spec fn Stroke.after(self, event: Event) -> Stroke {
  if @ending is not none { return self }
  match event {
    :move(point) => Stroke { ..self, point, has_left: false }
    :release(point) => Stroke { ..self, point, has_left: false, ending: :released }
    :press(_) | :cancel => Stroke { ..self, ending: :canceled }
    :leave => Stroke { ..self, has_left: true }
    :wheel(_) => self
  }
}

// Where the pointer is, unless it has left the window or hasn't been seen.
pub spec fn position_of(events: [Event]) -> Point? {
  match try events.last() {
    :move(point) | :press(point) | :release(point) => point
    :leave => none
    :cancel | :wheel(_) => position_of(events[..events.size - 1])
  }
}

// Later events never change a stroke's origin, or a stroke that has ended.
pub proof fn stays_put(early: [Event], late: [Event], number: Int) {
  claim if strokes_of(early).get(number) is some(before) {
    strokes_of(early + late).get(number) is some(after)
      and after.origin == before.origin
      and (before.ending is none or after == before)
  }

  if late.size > 0 { stays_put(early, late[..late.size - 1], number) }
}
