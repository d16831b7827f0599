// The pointer's state from frame to frame: where it is, and which control holds it.

import ./geometry { Offset, Point }
import ./id { Id }
import ./input { Change, Cursor, Event, Queue, Wheel, are_wheels, wheels_keep_their_turn }
import ./layout { Layout }
import ./proofs/strokes { Spin, Stroke, position_of, spins_ahead_of, spins_of, strokes_of }

// The path of a hold. Its steps add up to the way from `origin` to `position`.
pub data Drag { origin: Point, position: Point, step: Offset }

// A hold is pressed in its first frame, and ends in one of the last three ways.
pub type Phase = pressed | held | clicked | released | canceled

pub data Activity { id: Id, phase: Phase, drag: Drag }

// What the pointer does in one frame. It's settled before any control is declared, so it can't
// depend on their order.
pub data Signals { position: Point?, hovered: Id?, activity: Activity?, wheels: List<Wheel> }

pub data Hold {
  id: Id,
  origin: Point,
  position: Point,

  // Whether the release is a click, if it was already queued when the press was acted on. The user
  // never saw the frame in between, so whatever that frame moves or covers mustn't cost them the
  // click.
  quick_verdict: Bool?,
}

pub type Pointer {
  queue: Queue = Queue.new(),
  cursor: Cursor = Cursor.unseen(),
  pub readonly is_down: Bool = false,
  pub readonly hold: Hold? = none,
  pub readonly hovered: Id? = none,

  // The frame that reports a click may be declared partly before the caller reacts to it. So a
  // press or a wheel waits for the layout of the frame after that one, and likewise for the first
  // layout of all.
  is_layout_stale: Bool = true,

  // The caller may react to this frame's input after it has drawn what that reaction changes.
  had_effect: Bool = false,
}

// The input that one frame acts on. A run of wheels has the cursor of the last of them.
type Action = wait | wheels(List<Wheel>, Cursor) | change(Change) | move

pub fn Pointer.new() -> Pointer { Pointer {} }

pub fn Pointer.holder(self) -> Id? { @hold?.id }

// Queues the new events, and acts on as much input as one frame can show.
pub fn Pointer.begin_frame(edit self, events: [Event], previous: Layout) -> Signals {
  // Only a press on a control gives it the hold, and only the holder is told anything.
  claim match result.activity {
    some(it) if it.phase is :pressed => previous.control_at(it.drag.origin) == it.id
    some(it) => (old self).holder() == it.id
    none => true
  }

  claim @holder()
    == if result.activity is some(it) and it.phase is :pressed | :held { some(it.id) } else { none }

  claim if result.hovered is some(id) {
    result.position is some(point) and previous.control_at(point) == id
  }

  // What the holder is told depends on the strokes, and not on how their events arrived.
  spec play = (old self).next_play(events, previous)
  claim @received() == (old self).received() + events
  claim if (old self).is_valid() {
    @is_valid()
      and @has_played(old self, play)
      and @hold == play.hold
      and result.activity == play.activity
      and are_wheels(
        result.wheels,
        spins_of(@received())[(old self).wheels_played()..@wheels_played()],
      )
  }

  claim result.position == @position()
  claim if (old self).is_valid() { result.position == (old self).next_position(events) }

  @queue.push_all(events)
  action = @take_action()
  @is_layout_stale = action is :change(:release(_) | :cancel(_))

  activity = match action {
    :wait => @follow(:held)
    :wheels(_, cursor) => @move_to(cursor)
    :change(:press(point)) => @press(point, previous)
    :change(:release(point)) => @release(point, previous)
    :change(:cancel(cursor)) => @cancel(cursor)
    :move => @move_to(@queue.newest)
  }

  hovered = @find_hovered(previous)
  was_dragged = activity is some(it) and it.drag.step != Offset { x: 0, y: 0 }
  @had_effect = action is :wheels(_, _) | :change(_) or was_dragged or hovered != @hovered
  @hovered = hovered
  wheels = if take action is :wheels(run, _) { run } else { List<Wheel>() }
  Signals { position: @cursor.position(), hovered, activity, wheels }
}

// Queued input waits for a fresh layout, and then goes in its order. Only when there's none does
// the pointer catch up with the newest move.
fn Pointer.take_action(edit self) -> Action {
  if @is_layout_stale and not @queue.is_empty() { return :wait }

  wheels = @queue.pop_wheels()
  if wheels.last()?.cursor is some(cursor) { return :wheels(wheels, cursor) }
  if @queue.pop_change() is some(change) { :change(change) } else { :move }
}

// Takes the hold away from a control that this frame didn't declare.
pub fn Pointer.end_frame(edit self, declared: Layout) {
  claim @holder()
    == if (old self).holder() is some(id) and declared.has(id) { some(id) } else { none }

  if @hold is some(hold) and not declared.has(hold.id) {
    @hold = none
    @had_effect = true
  }
}

// Whether another frame could look different from the one that just ended, without any new input.
pub fn Pointer.needs_frame(self, declared: Layout) -> Bool {
  @had_effect or not @queue.is_empty() or @find_hovered(declared) != @hovered
}

// While the button is down, only the holder can be hovered.
fn Pointer.find_hovered(self, layout: Layout) -> Id? {
  id = try layout.control_at(try @cursor.position())
  if @is_down and @holder() != id { none } else { id }
}

fn Pointer.move_to(edit self, cursor: Cursor) -> Activity? {
  @cursor = cursor
  @follow(:held)
}

fn Pointer.press(edit self, point: Point, previous: Layout) -> Activity? {
  @cursor = Cursor.at(point)
  @is_down = true
  next = @queue.next_change()
  @hold = previous.control_at(point).map(id => {
    quick_verdict = if next is some(:release(end)) { previous.control_at(end) == id } else { none }
    Hold { id, origin: point, position: point, quick_verdict }
  })

  @follow(:pressed)
}

fn Pointer.release(edit self, point: Point, previous: Layout) -> Activity? {
  @cursor = Cursor.at(point)
  is_click =
    @hold is some(hold) and (hold.quick_verdict else (previous.control_at(point) == hold.id))
  @end_hold(if is_click { :clicked } else { :released })
}

fn Pointer.cancel(edit self, cursor: Cursor) -> Activity? {
  @cursor = cursor
  @end_hold(:canceled)
}

fn Pointer.end_hold(edit self, ending: Phase) -> Activity? {
  activity = @follow(ending)
  @is_down = false
  @hold = none
  activity
}

// Moves the hold to the pointer's last point, even if the pointer has left the window since.
fn Pointer.follow(edit self, phase: Phase) -> Activity? {
  edit hold = try @hold
  position = @cursor.last_point
  step = Offset { x: position.x - hold.position.x, y: position.y - hold.position.y }
  hold.position = position
  Activity { id: hold.id, phase, drag: Drag { origin: hold.origin, position, step } }
}

pub spec fn Pointer.received(self) -> [Event] { @queue.received }

// How many strokes the frames have played to their ending.
pub spec fn Pointer.finished(self) -> Int { @queue.taken() / 2 }

// The stroke that the frames are playing, or else the one that they'll play next, as far as
// these further events take it.
pub spec fn Pointer.next_stroke(self, events: [Event]) -> Stroke? {
  strokes_of(@received() + events).get(@finished())
}

pub spec fn Pointer.wheels_played(self) -> Int { @queue.wheels_taken() }

// How many wheels are ahead of the next press or ending, and haven't been played.
pub spec fn Pointer.wheels_due(self, events: [Event]) -> Int {
  spins_ahead_of(@received() + events, @queue.taken()) - @wheels_played()
}

// The last of those.
spec fn Pointer.last_due(self, events: [Event]) -> Spin? {
  claim if @is_valid() {
    @wheels_due(events) >= 0
      and (result is none) == (@wheels_due(events) == 0)
      and if result is some(spin) { @is_down == (spin.stroke is some(it) and it.ending is none) }
  } by {
    wheels_keep_their_turn(@queue, events)
  }

  if @wheels_due(events) <= 0 { return none }
  spins_of(@received() + events).get(@wheels_played() + @wheels_due(events) - 1)
}

// A press, an ending or a wheel has arrived that no frame has acted on.
pub spec fn Pointer.is_behind(self) -> Bool {
  (@next_stroke([]) is some(it) and (not @is_down or it.ending is not none))
    or @wheels_played() < spins_of(@received()).size
}

// The button is down from the frame of a stroke's press to that of its ending, and so is any hold.
pub spec fn Pointer.is_valid(self) -> Bool {
  @queue.is_valid()
    and @is_down == (@queue.taken() % 2 == 1)
    and (@hold is none or @is_down)
    and not (@is_down and @is_layout_stale)
}

// All input has been acted on, and the button is up.
pub spec fn Pointer.is_at_rest(self) -> Bool { @is_button_at_rest() and not @is_behind() }

// The same, though wheels may be waiting.
pub spec fn Pointer.is_button_at_rest(self) -> Bool {
  @queue.is_button_at_rest() and not @is_down and @hold is none
}

// The next frame may act on a press or on wheels, without waiting for another layout.
pub spec fn Pointer.is_layout_fresh(self) -> Bool { not @is_layout_stale }

// Where the last frame put the pointer.
pub spec fn Pointer.position(self) -> Point? { @cursor.position() }

// The pointer trails the real one only in the frame of a press, an ending or some wheels, or
// while a press or a wheel waits.
pub spec fn Pointer.next_position(self, events: [Event]) -> Point? {
  if @last_due(events) is some(spin) {
    return if @is_layout_fresh() { spin.position } else { @position() }
  }

  newest = position_of(@received() + events)
  stroke = @next_stroke(events) else return newest
  if @is_down {
    return if stroke.ending is none { newest } else { stroke.position() }
  }

  if @is_layout_fresh() { stroke.origin } else { @position() }
}

// What a frame does with the strokes, before it finds out which controls are declared.
pub spec data Play {
  activity: Activity? = none,
  hold: Hold? = none,
  is_down: Bool = false,
  has_ended: Bool = false,
  wheel_count: Int = 0,
}

// A stroke begins only once the one before it has ended, and the layout has caught up. Wheels
// that are due come first, and take a hold only as far as the last of them.
pub spec fn Pointer.next_play(self, events: [Event], previous: Layout) -> Play {
  if @last_due(events) is some(spin) {
    if not @is_layout_fresh() { return Play {} }
    play = if @is_down and spin.stroke is some(it) {
      continued(@hold, it, previous)
    } else {
      Play {}
    }

    return Play { ..play, wheel_count: @wheels_due(events) }
  }

  stroke = @next_stroke(events) else return Play {}
  if @is_down { return continued(@hold, stroke, previous) }
  if @is_layout_fresh() { begun(stroke, previous) } else { Play {} }
}

// A stroke's first frame gives it to the control at its origin.
spec fn begun(stroke: Stroke, previous: Layout) -> Play {
  origin = stroke.origin
  id = previous.control_at(origin) else return Play { is_down: true }
  quick_verdict = if stroke.ending == :released {
    some(previous.control_at(stroke.point) == id)
  } else {
    none
  }

  drag = Drag { origin, position: origin, step: Offset { x: 0, y: 0 } }
  Play {
    activity: Activity { id, phase: :pressed, drag },
    hold: Hold { id, origin, position: origin, quick_verdict },
    is_down: true,
  }
}

// Each later frame catches up with the stroke.
spec fn continued(before: Hold?, stroke: Stroke, previous: Layout) -> Play {
  has_ended = stroke.ending is not none
  hold = before else return Play { is_down: not has_ended, has_ended }
  position = stroke.point
  is_over_holder = hold.quick_verdict else (previous.control_at(position) == hold.id)
  phase: Phase = match stroke.ending {
    none => :held
    some(:released) => if is_over_holder { :clicked } else { :released }
    some(:canceled) => :canceled
  }

  step = Offset { x: position.x - hold.position.x, y: position.y - hold.position.y }
  activity = Activity { id: hold.id, phase, drag: Drag { origin: hold.origin, position, step } }
  if has_ended {
    Play { activity, has_ended }
  } else {
    Play { activity, hold: Hold { ..hold, position }, is_down: true }
  }
}

// This has moved on from `before` by that play, apart from its hold.
pub spec fn Pointer.has_played(self, before: Pointer, play: Play) -> Bool {
  @is_down == play.is_down
    and @is_layout_fresh() != play.has_ended
    and @wheels_played() == before.wheels_played() + play.wheel_count
    and @finished() == before.finished() + if play.has_ended { 1 } else { 0 }
}
