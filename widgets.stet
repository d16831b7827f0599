// Hover, press, capture and remembered state for interfaces that declare their controls afresh on
// every frame.

pub module

import ./id as ids

pub type Id = ids.Id

// An identity that was declared twice in one frame. A scope and a control may share a name.
pub type Duplicate = control(Id) | scope(Id)

Duplicate is Shown {
  fn text(self) -> Text {
    match self {
      :control(id) => "the control {id} is declared more than once"
      :scope(id) => "the scope {id} is declared more than once"
    }
  }
}

// What a frame leaves for its caller to act on.
pub data Report {
  // One entry for each declaration that repeated an earlier one, in order.
  duplicates: List<Duplicate>,
}

// Everything that lasts from one frame to the next.
pub type Ui {}

pub fn Ui.new() -> Ui { Ui {} }

// Runs one frame, in which `declare` declares every control.
pub fn Ui.frame(edit self, declare: fn(edit Frame)) -> Report {
  var frame = Frame {}
  declare(edit frame)
  Report { duplicates: frame.duplicates }
}

// A frame that's being declared.
pub unique type Frame {
  current_scope: Id = Id.root(),
  scopes: Set<Id> = Set(),
  controls: Set<Id> = Set(),
  duplicates: List<Duplicate> = [],
}

// The identity that this name has in the current scope.
pub fn Frame.id(self, name: Str) -> Id { @current_scope.child(name) }

// Runs `declare` in a nested scope, whose names are distinct from those of every other scope.
pub fn Frame.scope<R: Owned, E>(edit self, name: Str, declare: fn(edit Frame) -> R fails E) -> R
    fails E {
  id = @id(name)
  if not @scopes.add(id) { @duplicates.push(:scope(id)) }

  outer = replace(edit @current_scope, id)
  answer = declare(edit self) catch e {
    @current_scope = outer
    fail e
  }

  @current_scope = outer
  answer
}

// Declares a control.
pub fn Frame.control(edit self, name: Str) {
  id = @id(name)
  if not @controls.add(id) { @duplicates.push(:control(id)) }
}
