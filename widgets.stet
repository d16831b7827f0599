// Hover, press, capture and remembered state for interfaces that declare their controls afresh on
// every frame.

pub module

// This isn't `must not panic`, since that would also bind the closures that callers pass in.
must only panic explicitly

import ./clip { Clip }
import ./geometry
import ./id as ids
import ./input
import ./layout { Kind, Layout, stays_in_range }
import ./memory { Memory }
import ./pointer { Pointer, Signals }
import ./scroll { Scroll, turn_wheels }

pub type Coordinate = geometry.Coordinate
pub type Distance = geometry.Distance
pub type Drag = pointer.Drag
pub type Event = input.Event
pub type Extent = geometry.Extent
pub type Id = ids.Id
pub type Offset = geometry.Offset
pub type Point = geometry.Point
pub type Rect = geometry.Rect
pub type Viewport = geometry.Viewport

// What the pointer is doing to one control in one frame.
pub data Interaction {
  // The pointer is over this control, and the button is either up or was pressed on it.
  is_hovered: Bool = false,

  // This control holds the pointer: from the frame of the press, up to but not in that of the
  // release.
  is_held: Bool = false,

  // Each of these is true for one frame. A click is a release over the control that was pressed.
  was_pressed: Bool = false,
  was_released: Bool = false,
  was_clicked: Bool = false,
  was_canceled: Bool = false,

  // This is set in every frame of a hold, including the one that ends it, so a slider that follows
  // it sees where the button was released.
  drag: Drag? = none,
}

// What a region is told before it declares its contents.
pub data View {
  interaction: Interaction,

  // How far the content is shown as scrolled. With a step that counts, that's a multiple of it or
  // the limit.
  offset: Offset,

  // Where the content's top left corner is in the window. Add this to a rectangle to draw it.
  corner: Offset,

  // The part of the viewport that no enclosing one hides, in the window. Clip the drawing to this.
  visible: Rect,
}

// An identity that was declared twice in one frame. A scope and a control may share a name.
pub type Duplicate = control(Id) | scope(Id)

Duplicate is Shown {
  fn text(self) -> Text {
    match self {
      :control(id) => "the control {id} is declared more than once"
      :scope(id) => "the scope {id} is declared more than once"
    }
  }
}

// What a frame leaves for its caller to act on.
pub data Report {
  // Run another frame soon, even if no input arrives. When this is false, it's safe to sleep.
  needs_frame: Bool,

  // The control that this frame found under the pointer.
  hovered: Id?,

  // The control that holds the pointer now that the frame is over.
  holder: Id?,

  // One entry for each declaration that repeated an earlier one, in order.
  duplicates: List<Duplicate>,

  // The total distance of this frame's wheels that no region could use.
  unused_wheel: Offset = Offset { x: 0, y: 0 },
}

// Everything that lasts from one frame to the next. State is the type of what controls remember.
pub type Ui<State: Owned> {
  internal readonly pointer: Pointer,

  // Where the last frame put its controls. The next frame judges its input by this.
  internal readonly layout: Layout,
  internal readonly memory: Memory<State>,
  internal readonly scrolls: Memory<Scroll>,
  internal readonly grace_frames: Size,
}
  // No press, release, cancel or wheel is lost, repeated or put out of order.
  claim @pointer.is_valid()

// State is retired at the end of the first frame that doesn't use it, unless `grace_frames` lets it
// sit out that many frames in a row.
pub fn Ui.new(grace_frames: Size = 0) -> Ui<State> {
  Ui {
    pointer: Pointer.new(),
    layout: Layout.new(),
    memory: Memory.new(),
    scrolls: Memory.new(),
    grace_frames,
  }
}

// Reads a control's state between frames. This doesn't keep it from being retired.
pub fn Ui.remembered(self, id: Id) -> read State? { @memory.get(id) }

// Runs one frame. `events` is the input since the last frame, oldest first, and `declare` declares
// every control. A frame acts on at most one press, release, cancel or run of wheels, and keeps the
// rest for later frames.
pub fn Ui.frame(edit self, events: [Event], declare: fn(edit Frame<State>)) -> Report {
  // A control that this frame didn't declare doesn't hold the pointer.
  claim result.holder == @holder()
  claim if @holder() is some(id) { @layout.has(id) }

  signals = @pointer.begin_frame(events, @layout)
  unused_wheel = turn_wheels(edit @scrolls, signals.wheels, @layout)
  var frame = Frame<State> {
    signals,
    memory: replace(edit @memory, Memory.new()),
    scrolls: replace(edit @scrolls, Memory.new()),
  }

  declare(edit frame)

  @memory = take frame.memory
  @memory.end_frame(@grace_frames)
  @scrolls = take frame.scrolls
  @scrolls.end_frame(@grace_frames)
  @layout = take frame.layout
  @pointer.end_frame(@layout)

  Report {
    needs_frame: frame.wants_another or @pointer.needs_frame(@layout),
    hovered: @pointer.hovered,
    holder: @pointer.holder(),
    duplicates: frame.duplicates,
    unused_wheel,
  }
}

// A frame that's being declared.
pub unique type Frame<State: Owned> {
  internal readonly signals: Signals,
  internal readonly memory: Memory<State>,
  internal readonly scrolls: Memory<Scroll>,
  internal readonly current_scope: Id = Id.root(),
  internal readonly clip: Clip = Clip.window(),
  internal readonly scopes: Set<Id> = Set(),
  internal readonly layout: Layout = Layout.new(),
  internal readonly duplicates: List<Duplicate> = [],
  internal readonly wants_another: Bool = false,
}

// Where the pointer is in this frame, which trails the real one while input is queued.
pub fn Frame.pointer(self) -> Point? { @signals.position }

// Asks for another frame, as an animation does until it's over.
pub fn Frame.request_frame(edit self) { @wants_another = true }

// The identity that this name has in the current scope.
pub fn Frame.id(self, name: Str) -> Id { @current_scope.child(name) }

// Runs `declare` in a nested scope, whose names are distinct from those of every other scope.
//
// This and `region` are inline so that proofs can follow a caller that recurses through them.
pub inline fn Frame.scope<State: Owned, R: Owned, E>(
  edit self,
  name: Str,
  declare: fn(edit Frame<State>) -> R fails E,
) -> ignorable R fails E {
  id = @id(name)
  if not @scopes.add(id) { @duplicates.push(:scope(id)) }

  outer = replace(edit @current_scope, id)
  answer = declare(edit self) catch e {
    @current_scope = outer
    fail e
  }

  @current_scope = outer
  answer
}

// Declares a control, and returns what the pointer is doing to it. Where controls overlap, the
// highest layer wins, and then the latest declaration.
//
// If this frame already has a control with the same identity, this one is reported and stays idle.
pub fn Frame.control(edit self, name: Str, rect: Rect, layer: Int = 0) -> ignorable Interaction {
  // A duplicate is always reported and never responds, and nothing else is reported.
  claim if (old self).has_declared(@id(name)) {
    result == Interaction {} and @duplicates == old @duplicates + [:control(@id(name))]
  } else {
    @duplicates == old @duplicates
  }

  claim @has_declared(@id(name))

  // A control is only told what the pointer did to its own identity.
  claim if result.is_hovered { @signals.hovered == @id(name) }
  claim if result.is_held or result.was_clicked { @signals.activity?.id == @id(name) }

  @add_area(@id(name), rect, layer, :control)
}

// Declares a region, and runs `declare` for its contents, which are placed from the content's top
// left corner and clipped to the viewport. A region is both a control and a scope with this name.
// It ranks among its neighbors as one control, whatever layers its contents have.
//
// Its offset is kept from frame to frame, as state is, unless `jump_to` replaces it. If this frame
// already has a control with the same identity, this one is reported and stays at (0, 0).
//
// On an axis whose `step`, such as a row's height, is more than 1 and no larger than the viewport,
// it's shown at the stop nearest its offset: a multiple of the step, or its limit. A wheel's part
// of a step is kept, so small ones add up. A jump goes to the stop at or below it, and keeps
// nothing more.
pub inline fn Frame.region<State: Owned, R: Owned, E>(
  edit self,
  name: Str,
  viewport: Viewport,
  content: Extent,
  layer: Int = 0,
  jump_to: Offset? = none,
  step: Extent = Extent { width: 1, height: 1 },
  declare: fn(edit Frame<State>, View) -> R fails E,
) -> ignorable R fails E {
  outer = @clip
  view = @open_region(name, viewport, content, layer, jump_to, step)
  answer = @scope(name, (edit inner) => declare(edit inner, view)) catch e {
    @close_region(outer)
    fail e
  }

  @close_region(outer)
  answer
}

fn Frame.open_region(
  edit self,
  name: Str,
  viewport: Viewport,
  content: Extent,
  layer: Int,
  jump_to: Offset?,
  step: Extent,
) -> View {
  id = @id(name)
  offset = if @layout.has(id) {
    // A duplicate mustn't move the offset that's stored under its name. But if the first with that
    // name is a plain control, nothing else keeps it in use, and the clash would cost a region its
    // place.
    @scrolls.touch(id)
    Offset { x: 0, y: 0 }
  } else {
    edit scroll = @scrolls.remember(id, Scroll {})
    (kept, shown) = scroll.fitted(viewport, content, jump_to, step)
    scroll = kept
    shown
  }

  interaction = @add_area(id, viewport, layer, :region(offset))
  @clip = @clip.inner(viewport, offset)
  View { interaction, offset, corner: @clip.corner(), visible: @clip.visible() }
}

fn Frame.close_region(edit self, outer: Clip) {
  @layout.close_region()
  @clip = outer
}

fn Frame.add_area(edit self, id: Id, rect: Rect, layer: Int, kind: Kind) -> Interaction {
  require stays_in_range(rect, kind)

  if not @layout.add(id, rect, layer, kind) {
    @duplicates.push(:control(id))
    return Interaction {}
  }

  @memory.touch(id)
  interaction_of(id, @signals)
}

// Returns the state that's kept under this name in the current scope, which starts as `initial`.
// Change it in place, as in `frame.remember("count", 0) += 1`.
//
// State is in use in each frame that calls this for it, or declares a control with its name.
pub fn Frame.remember(edit self, name: Str, take initial: State) -> edit State {
  id = @id(name)
  @memory.remember(id, initial)
}

fn interaction_of(id: Id, signals: Signals) -> Interaction {
  is_hovered = signals.hovered == id
  activity = signals.activity else return Interaction { is_hovered }
  if activity.id != id { return Interaction { is_hovered } }

  Interaction {
    is_hovered,
    is_held: activity.phase is :pressed | :held,
    was_pressed: activity.phase is :pressed,
    was_released: activity.phase is :clicked | :released,
    was_clicked: activity.phase is :clicked,
    was_canceled: activity.phase is :canceled,
    drag: activity.drag,
  }
}

// The claims are written in terms of these definitions.

pub spec fn Ui.holder(self) -> Id? { @pointer.holder() }

pub spec fn Frame.has_declared(self, id: Id) -> Bool { @layout.has(id) }

// All input has been acted on, and the button is up.
pub spec fn Ui.is_at_rest(self) -> Bool { @pointer.is_at_rest() }

// The next frame would give a press at this point to this control.
pub spec fn Ui.is_offering(self, id: Id, point: Point) -> Bool {
  @pointer.is_layout_fresh() and @layout.control_at(point) == id
}

pub spec fn Frame.remembered<State: Owned + Copy>(self, id: Id) -> State? { @memory.get(id) }

internal spec fn Frame.interaction(self, id: Id) -> Interaction { interaction_of(id, @signals) }
