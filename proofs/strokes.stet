// What a list of events means, going by the events alone, with no queue and no frames.
import ../geometry { Distance, Point }
import ../input { Event }

pub spec type Ending = released | canceled

// A press, the last point reported since, whether the pointer then left the window, and how it
// ended, if it has.
pub spec data Stroke { origin: Point, point: Point, has_left: Bool, ending: Ending? }

// Where the pointer was at the stroke's ending, or is now if it hasn't ended.
pub spec fn Stroke.position(self) -> Point? {
  if @has_left { none } else { @point }
}

// There's a stroke for each press, in their order.
pub spec fn strokes_of(events: [Event]) -> [Stroke] {
  claim result.size == events.count(event => event is :press(_))
  claim every index in 0..result.size - 1 { result[index].ending is not none }

  event = events.last() else return []
  before = strokes_of(events[..events.size - 1])
  continued = if before.last() is some(it) {
    before.with_item_at(before.size - 1, it.after(event))
  } else {
    before
  }

  if event is :press(point) {
    continued + [Stroke { origin: point, point, has_left: false, ending: none }]
  } else {
    continued
  }
}

// A stroke follows every point up to its ending, and a second press ends it without moving it.
spec fn Stroke.after(self, event: Event) -> Stroke {
  if @ending is not none { return self }
  match event {
    :move(point) => Stroke { ..self, point, has_left: false }
    :release(point) => Stroke { ..self, point, has_left: false, ending: :released }
    :press(_) | :cancel => Stroke { ..self, ending: :canceled }
    :leave => Stroke { ..self, has_left: true }
    :wheel(_) => self
  }
}

// Where the pointer is, unless it has left the window or hasn't been seen.
pub spec fn position_of(events: [Event]) -> Point? {
  match try events.last() {
    :move(point) | :press(point) | :release(point) => point
    :leave => none
    :cancel | :wheel(_) => position_of(events[..events.size - 1])
  }
}

// Later events never change a stroke's origin, or a stroke that has ended.
pub proof fn stays_put(early: [Event], late: [Event], number: Int) {
  claim if strokes_of(early).get(number) is some(before) {
    strokes_of(early + late).get(number) is some(after)
      and after.origin == before.origin
      and (before.ending is none or after == before)
  }

  if late.size > 0 { stays_put(early, late[..late.size - 1], number) }
}

// Each stroke changes the button twice, by its press and by its ending.
pub spec fn count_changes(events: [Event]) -> Int {
  strokes = strokes_of(events)
  2 * strokes.size - if strokes.last() is some(it) and it.ending is none { 1 } else { 0 }
}

// A wheel, and how things stood when it arrived.
pub spec data Spin { distance: Distance, position: Point?, stroke: Stroke?, changes_before: Int }

// There's a spin for each wheel, in their order.
pub spec fn spins_of(events: [Event]) -> [Spin] {
  claim result.size == events.count(event => event is :wheel(_))
  claim every spin in result {
    0 <= spin.changes_before <= count_changes(events)
      and (spin.changes_before % 2 == 1) == (spin.stroke is some(it) and it.ending is none)
  }

  event = events.last() else return []
  earlier = events[..events.size - 1]
  :wheel(distance) = event else return spins_of(earlier)
  spin = Spin {
    distance,
    position: position_of(earlier),
    stroke: strokes_of(earlier).last(),
    changes_before: count_changes(earlier),
  }

  spins_of(earlier) + [spin]
}

// How many wheels have arrived ahead of the change with this number, which may be still to come.
pub spec fn spins_ahead_of(events: [Event], change: Int) -> Int {
  claim 0 <= result <= spins_of(events).size
  claim every index, spin in spins_of(events) {
    (index < result) == (spin.changes_before <= change)
  }

  if events.size == 0 or count_changes(events) <= change { return spins_of(events).size }
  spins_ahead_of(events[..events.size - 1], change)
}

// Later events never put a wheel ahead of a change that has arrived, or take one away.
pub proof fn spins_stay_put(early: [Event], late: [Event], change: Int) {
  claim count_changes(early + late) >= count_changes(early)
  claim spins_ahead_of(early + late, change) >= spins_ahead_of(early, change)
  claim if count_changes(early) > change {
    spins_ahead_of(early + late, change) == spins_ahead_of(early, change)
  }

  if late.size > 0 { spins_stay_put(early, late[..late.size - 1], change) }
}
