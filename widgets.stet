// Hover, press, capture and remembered state for interfaces that declare their controls afresh on
// every frame.

pub module

import ./geometry
import ./id as ids
import ./layout { Layout }

pub type Coordinate = geometry.Coordinate
pub type Id = ids.Id
pub type Point = geometry.Point
pub type Rect = geometry.Rect

pub type Event = move(Point) | leave

// What the pointer is doing to one control in one frame.
pub data Interaction { is_hovered: Bool = false }

// An identity that was declared twice in one frame. A scope and a control may share a name.
pub type Duplicate = control(Id) | scope(Id)

Duplicate is Shown {
  fn text(self) -> Text {
    match self {
      :control(id) => "the control {id} is declared more than once"
      :scope(id) => "the scope {id} is declared more than once"
    }
  }
}

// What a frame leaves for its caller to act on.
pub data Report {
  // One entry for each declaration that repeated an earlier one, in order.
  duplicates: List<Duplicate>,
}

// Everything that lasts from one frame to the next.
pub type Ui { position: Point? = none, shown: Layout = Layout.new() }

pub fn Ui.new() -> Ui { Ui {} }

// Runs one frame. `events` is the input since the last frame, oldest first, and `declare` declares
// every control.
pub fn Ui.frame(edit self, events: [Event], declare: fn(edit Frame)) -> Report {
  if events.last() is some(event) {
    @position = if event is :move(point) { point } else { none }
  }

  var frame = Frame {
    hovered: if @position is some(point) { @shown.control_at(point) } else { none },
  }

  declare(edit frame)
  @shown = take frame.layout
  Report { duplicates: frame.duplicates }
}

// A frame that's being declared.
pub unique type Frame {
  hovered: Id?,
  current_scope: Id = Id.root(),
  scopes: Set<Id> = Set(),
  layout: Layout = Layout.new(),
  duplicates: List<Duplicate> = [],
}

// The identity that this name has in the current scope.
pub fn Frame.id(self, name: Str) -> Id { @current_scope.child(name) }

// Runs `declare` in a nested scope, whose names are distinct from those of every other scope.
pub fn Frame.scope<R: Owned, E>(
  edit self,
  name: Str,
  declare: fn(edit Frame) -> R fails E,
) -> ignorable R fails E {
  id = @id(name)
  if not @scopes.add(id) { @duplicates.push(:scope(id)) }

  outer = replace(edit @current_scope, id)
  answer = declare(edit self) catch e {
    @current_scope = outer
    fail e
  }

  @current_scope = outer
  answer
}

// Declares a control, and returns what the pointer is doing to it. Where controls overlap, the
// highest layer wins, and then the latest declaration.
//
// If this frame already has a control with the same identity, this one is reported and stays idle.
pub fn Frame.control(edit self, name: Str, rect: Rect, layer: Int = 0) -> ignorable Interaction {
  id = @id(name)
  if not @layout.add(id, rect, layer) {
    @duplicates.push(:control(id))
    return Interaction {}
  }

  Interaction { is_hovered: @hovered == id }
}
