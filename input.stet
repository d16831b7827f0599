// Input that has arrived, and that no frame has acted on yet.

import ./geometry { Distance, Point }
import ./proofs/strokes {
  Spin, Stroke, count_changes, position_of, spins_ahead_of, spins_of, spins_stay_put, strokes_of,
}

// `leave` says that the pointer has left the window, which doesn't end a hold. `cancel` ends one
// without a click, and is for when the window loses the focus or a touch is interrupted. A wheel
// happens wherever the pointer is when it arrives.
pub type Event = move(Point) | press(Point) | release(Point) | leave | cancel | wheel(Distance)

// The pointer keeps its last point when it leaves the window, since a drag stays there.
pub data Cursor { last_point: Point, is_in_window: Bool }

pub fn Cursor.at(point: Point) -> Cursor { Cursor { last_point: point, is_in_window: true } }

// Before any input. Only a drag reads the point, and its press has replaced this one by then.
pub fn Cursor.unseen() -> Cursor {
  Cursor { last_point: Point { x: 0, y: 0 }, is_in_window: false }
}

pub fn Cursor.position(self) -> Point? {
  if @is_in_window { @last_point } else { none }
}

// A change of the button's state, each of which gets a frame of its own.
pub type Change = press(Point) | release(Point) | cancel(Cursor)

// A wheel, where it found the pointer, and how many changes had ever been queued when it arrived.
pub data Wheel { distance: Distance, cursor: Cursor, changes_before: Int }

// Presses alternate with their endings. Moves aren't queued, since each change has its own position
// and only the newest position matters after those. Wheels wait apart from the changes, so that a
// press can see its release however many lie between them.
pub type Queue {
  changes: Deque<Change> = Deque(),
  wheels: Deque<Wheel> = Deque(),
  change_count: Int = 0,
  pub readonly newest: Cursor = Cursor.unseen(),
  ends_pressed: Bool = false,

  // Every event so far. Only proofs read this, and it isn't stored.
  pub readonly received: ProofOnly<List<Event>> = proof_only([]),
}

pub fn Queue.new() -> Queue { Queue {} }

pub fn Queue.push_all(edit self, events: [Event]) {
  claim @received == old @received + events
  claim if (old self).is_valid() { @is_valid() and @has_taken_like(old self) }

  for event in events { @push(event) }
}

fn Queue.push(edit self, event: Event) {
  claim if (old self).is_valid() { @is_valid() and @has_taken_like(old self) }

  @received = proof_only(@received + [event])
  match event {
    :move(point) => @newest = Cursor.at(point)
    :leave => @newest.is_in_window = false
    :cancel => @end_press(:cancel(@newest))
    :wheel(distance) =>
      @wheels.push_back(Wheel { distance, cursor: @newest, changes_before: @change_count })
    :press(point) => {
      // If the button is already down, its release was lost, perhaps outside the window.
      @end_press(:cancel(@newest))
      @push_change(:press(point))
      @ends_pressed = true
      @newest = Cursor.at(point)
    }
    :release(point) => {
      @end_press(:release(point))
      @newest = Cursor.at(point)
    }
  }
}

fn Queue.end_press(edit self, ending: Change) {
  if @ends_pressed { @push_change(ending) }
  @ends_pressed = false
}

fn Queue.push_change(edit self, change: Change) {
  @changes.push_back(change)
  @change_count += 1
}

// Takes the wheels that arrived before the next change.
pub fn Queue.pop_wheels(edit self) -> List<Wheel> {
  claim @received == old @received and @newest == old @newest and @taken() == (old self).taken()
  claim if (old self).is_valid() {
    @is_valid()
      and @wheels_taken() == spins_ahead_of(@received, @taken())
      and are_wheels(result, spins_of(@received)[(old self).wheels_taken()..@wheels_taken()])
  }

  var wheels = List<Wheel>()
  while @is_wheel_next() and @wheels.pop_front() is some(wheel) {
    invariant wheels + @wheels.items() == old @wheels.items()
    invariant every it in wheels { it.changes_before + @changes.size == @change_count }

    wheels.push(wheel)
  }

  wheels
}

// A wheel is next once every change before it has been taken. The queued changes are then just
// those that came after it, so the two counts add up to all of them. In an i128 that can't
// overflow.
fn Queue.is_wheel_next(self) -> Bool {
  @wheels.first() is some(wheel) and i128(wheel.changes_before) + @changes.size == @change_count
}

// Neither a change nor a wheel is waiting.
pub fn Queue.is_empty(self) -> Bool { @changes.is_empty() and @wheels.is_empty() }

// Takes the next change. Call `pop_wheels` first, or this would pass any wheels ahead of it.
pub fn Queue.pop_change(edit self) -> Change? {
  claim if (old self).is_valid()
      and (old self).wheels_taken() == spins_ahead_of(@received, (old self).taken()) {
    @is_valid()
  }

  @changes.pop_front()
}

// The next change, which may be behind some wheels.
pub fn Queue.next_change(self) -> Change? { try @changes.first() }

// The queue holds the presses and endings of the events so far, apart from those that were taken.
pub spec fn Queue.is_valid(self) -> Bool {
  strokes = strokes_of(@received)
  @newest.position() == position_of(@received)
    and @ends_pressed == (strokes.last() is some(it) and it.ending is none)
    and (not @ends_pressed or (strokes.last() is some(it) and @newest.is_at_end_of(it)))
    and @taken() >= 0
    and every index in 0..@changes.size { is_change(@changes[index], strokes, @taken() + index) }
    and @has_the_wheels()
}

// It also holds the wheels that weren't taken. None was taken ahead of its turn, or passed over.
spec fn Queue.has_the_wheels(self) -> Bool {
  spins = spins_of(@received)
  @change_count == count_changes(@received)
    and @wheels_taken() >= 0
    and (every index in 0..@wheels.size {
      is_wheel(@wheels[index], spins[@wheels_taken() + index])
    })
    and every index, spin in spins {
      if index < @wheels_taken() {
        spin.changes_before <= @taken()
      } else {
        spin.changes_before >= @taken()
      }
    }
}

pub spec fn Queue.wheels_taken(self) -> Int { spins_of(@received).size - @wheels.size }

// Whatever arrives later, the wheels that are left come after the last change that was taken.
pub proof fn wheels_keep_their_turn(queue: Queue, late: [Event]) {
  claim if queue.is_valid() {
    spins_ahead_of(queue.received + late, queue.taken() - 1)
      <= queue.wheels_taken()
      <= spins_ahead_of(queue.received + late, queue.taken())
  }

  if not queue.is_valid() { return }
  spins_stay_put(queue.received, late, queue.taken() - 1)
  spins_stay_put(queue.received, late, queue.taken())
}

spec fn Queue.has_taken_like(self, other: Queue) -> Bool {
  @taken() == other.taken() and @wheels_taken() == other.wheels_taken()
}

pub spec fn are_wheels(wheels: [Wheel], spins: [Spin]) -> Bool {
  wheels.size == spins.size and every index, wheel in wheels { is_wheel(wheel, spins[index]) }
}

spec fn is_wheel(wheel: Wheel, spin: Spin) -> Bool {
  wheel.distance == spin.distance
    and wheel.cursor.position() == spin.position
    and wheel.changes_before == spin.changes_before
    and if spin.stroke is some(it) and it.ending is none { wheel.cursor.is_at_end_of(it) }
}

// How many presses and endings have left the queue.
pub spec fn Queue.taken(self) -> Int {
  2 * strokes_of(@received).size - (if @ends_pressed { 1 } else { 0 }) - @changes.size
}

// Each stroke makes two changes, which are its press and its ending.
spec fn is_change(change: Change, strokes: [Stroke], number: Int) -> Bool {
  stroke = strokes.get(number / 2) else return false
  match change {
    :press(point) => number % 2 == 0 and point == stroke.origin
    :release(point) =>
      number % 2 == 1 and stroke.ending == :released and Cursor.at(point).is_at_end_of(stroke)
    :cancel(cursor) =>
      number % 2 == 1 and stroke.ending == :canceled and cursor.is_at_end_of(stroke)
  }
}

spec fn Cursor.is_at_end_of(self, stroke: Stroke) -> Bool {
  @last_point == stroke.point and @is_in_window != stroke.has_left
}

// No change is queued, and the last event left the button up. Wheels may be waiting.
pub spec fn Queue.is_button_at_rest(self) -> Bool { @changes.size == 0 and not @ends_pressed }
