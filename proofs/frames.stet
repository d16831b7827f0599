// Runs a frame that makes any calls, in scopes of any depth, and proves what it tells them. The
// rules in proved.stet are about frames that are run this way.
import ./overlaps { Placed, shows }
import ../layout { Layout }
import ../widgets { Drag, Event, Frame, Id, Interaction, Offset, Point, Rect, Report, Ui }

pub data Control { name: Text, rect: Rect, layer: Int }

// If it fails, it does so after all of its calls, and the failure is caught just outside it.
pub data Scope { name: Text, calls: List<Call>, does_fail: Bool }

// Remembers a name, and stores a value under it.
pub data Store { name: Text, value: Int }

pub type Call = control(Control) | scope(Scope) | store(Store) | request_frame

// One frame's input, and the calls that it makes.
pub data Turn { events: List<Event>, calls: List<Call> }

// A call, with the whole path of its name.
pub spec type Act = control(Placed) | scope(List<Text>) | store(List<Text>, Int) | request_frame

pub spec fn acts_of(path: [Text], calls: [Call]) -> [Act] {
  calls.flat_map(call => match call {
    :control(it) => [
      Act.control(Placed { names: path + [it.name], rect: it.rect, layer: it.layer }),
    ]
    :scope(it) => [Act.scope(path + [it.name])] + acts_of(path + [it.name], it.calls)
    :store(it) => [Act.store(path + [it.name], it.value)]
    :request_frame => [Act.request_frame]
  })
}

pub spec fn controls_of(acts: [Act]) -> [Placed] {
  acts.filter_map(act => if act is :control(it) { some(it) } else { none })
}

spec fn has_control(acts: [Act], id: Id) -> Bool {
  any act in acts { act is :control(it) and it.names == id.names }
}

// Whether a frame that makes these calls declares this control.
pub spec fn declares(calls: [Call], id: Id) -> Bool { has_control(acts_of([], calls), id) }

pub spec fn has_request(calls: [Call]) -> Bool { acts_of([], calls).has(:request_frame) }

spec fn last_stored(acts: [Act], id: Id) -> Int? {
  acts
    .filter_map(act => if act is :store(names, value) and names == id.names {
      some(value)
    } else {
      none
    })
    .last()
}

// The value that a frame that makes these calls last stores under this identity.
pub spec fn stored(calls: [Call], id: Id) -> Int? { last_stored(acts_of([], calls), id) }

pub data Told { id: Id, interaction: Interaction }

// The controls that were hovered, and those that were told anything else.
pub data Answers { hovered: List<Id> = [], active: List<Told> = [] }

pub data Outcome { pointer: Point?, answers: Answers, report: Report }

pub fn Outcome.clicked(self) -> List<Id> {
  @answers.active.filter(it => it.interaction.was_clicked).map(it => it.id)
}

pub fn Outcome.drag_of(self, id: Id) -> Drag? {
  (try @answers.active.first_where(it => it.id == id)).interaction.drag
}

// Runs a frame. Its claims say all that the rules need, so that their proofs needn't look inside.
pub fn run(edit ui: Ui<Int>, events: [Event], calls: [Call]) -> Outcome {
  spec play = (old ui).pointer.next_play(events, old ui.shown)
  spec told = if play.activity is some(it) and declares(calls, it.id) { some(it) } else { none }

  claim ui.pointer.received() == (old ui).pointer.received() + events
  claim ui.pointer.has_played(old ui.pointer, play)
  claim ui.pointer.hold == if told is none { none } else { play.hold }
  claim result.report.holder == ui.pointer.hold?.id
  claim result.clicked() == if told is some(it) and it.phase is :clicked { [it.id] } else { [] }
  claim every id: Id {
    result.drag_of(id) == if told?.id == id { told?.drag } else { none }
  }

  claim shows(ui.shown, controls_of(acts_of([], calls)))

  spec under = control_under(result.pointer, old ui.shown)
  claim result.report.hovered == hover_of(under, play.is_down, play.hold?.id)
  claim result.report.hovered == ui.pointer.hovered
  claim result.answers.hovered
    == if result.report.hovered is some(id) and declares(calls, id) { [id] } else { [] }
  claim every it in result.answers.active {
    if it.interaction.was_pressed { under == it.id }
  }

  claim result.pointer == (old ui).pointer.next_position(events)
  claim result.pointer == ui.pointer.position()

  // These are all the reasons for another frame.
  spec has_changed = play.is_down != old ui.pointer.is_down
  claim result.report.needs_frame
    == (has_request(calls)
      or ui.pointer.is_behind()
      or has_changed
      or (play.activity is some(it) and it.drag.step != Offset { x: 0, y: 0 })
      or ui.pointer.hold != play.hold
      or result.report.hovered != old ui.pointer.hovered
      or result.report.hovered
        != hover_of(control_under(result.pointer, ui.shown), play.is_down, ui.holder()))

  var pointer: Point? = none, answers = Answers {}
  report = ui.frame(events, (edit frame) => {
    pointer = frame.pointer()
    make_calls(edit frame, calls, edit answers)
  })

  Outcome { pointer, answers, report }
}

spec fn control_under(pointer: Point?, layout: Layout) -> Id? { layout.control_at(try pointer) }

spec fn hover_of(under: Id?, is_down: Bool, holder: Id?) -> Id? {
  if is_down and holder != under { none } else { under }
}

data Broken {}

spec fn are_right(answers: Answers, frame: Frame<Int>) -> Bool {
  answers.hovered
      == (if frame.signals.hovered is some(id) and frame.has_declared(id) { [id] } else { [] })
    and answers.active
      == if frame.signals.activity is some(it) and frame.has_declared(it.id) {
        [Told { id: it.id, interaction: frame.interaction(it.id) }]
      } else {
        []
      }
}

// A store changes its own state alone, and a control only counts as using its own.
spec fn has_kept(before: Frame<Int>, after: Frame<Int>, acts: [Act], id: Id) -> Bool {
  if last_stored(acts, id) is some(value) {
    return after.remembered(id) == value and after.memory.age(id) == 0
  }

  is_used =
    has_control(acts, id) and not before.has_declared(id) and before.remembered(id) is not none
  after.remembered(id) == before.remembered(id)
    and after.memory.age(id) == if is_used { some(0) } else { before.memory.age(id) }
}

pub spec fn count_controls(acts: [Act], id: Id) -> Int {
  acts.count(act => act is :control(it) and it.names == id.names)
}

pub spec fn count_scopes(acts: [Act], id: Id) -> Int {
  acts.count(act => act is :scope(names) and names == id.names)
}

// Each declaration is either the first of its identity or is reported.
spec fn has_reported(before: Frame<Int>, after: Frame<Int>, acts: [Act], id: Id) -> Bool {
  controls_seen(after, id) == controls_seen(before, id) + count_controls(acts, id)
    and scopes_seen(after, id) == scopes_seen(before, id) + count_scopes(acts, id)
    and after.scopes.has(id) == (before.scopes.has(id) or count_scopes(acts, id) > 0)
}

spec fn controls_seen(frame: Frame<Int>, id: Id) -> Int {
  frame.duplicates.count_of(:control(id)) + if frame.has_declared(id) { 1 } else { 0 }
}

spec fn scopes_seen(frame: Frame<Int>, id: Id) -> Int {
  frame.duplicates.count_of(:scope(id)) + if frame.scopes.has(id) { 1 } else { 0 }
}

// What these acts do to a frame.
spec fn has_made(before: Frame<Int>, after: Frame<Int>, acts: [Act]) -> Bool {
  after.current_scope == before.current_scope
    and after.signals == before.signals
    and after.wants_another == (before.wants_another or acts.has(:request_frame))
    and (every id: Id {
      after.has_declared(id) == (before.has_declared(id) or has_control(acts, id))
    })
    and (every id: Id { has_kept(before, after, acts, id) })
    and (every id: Id { has_reported(before, after, acts, id) })
    and (every earlier: List<Placed> {
      if shows(before.layout, earlier) { shows(after.layout, earlier + controls_of(acts)) }
    })
}

fn make_calls(edit frame: Frame<Int>, calls: [Call], edit answers: Answers) {
  spec path = (old frame).current_scope.names
  claim has_made(old frame, frame, acts_of(path, calls))
  claim if are_right(old answers, old frame) { are_right(answers, frame) }

  for at, call in calls {
    invariant has_made(old frame, frame, acts_of(path, calls[..at]))
    invariant if are_right(old answers, old frame) { are_right(answers, frame) }

    prove acts_of(path, calls[..at + 1]) == acts_of(path, calls[..at]) + acts_of(path, [call])
    make_call(edit frame, call, edit answers)
  }
}

fn make_call(edit frame: Frame<Int>, call: Call, edit answers: Answers) {
  claim has_made(old frame, frame, acts_of((old frame).current_scope.names, [call]))
  claim if are_right(old answers, old frame) { are_right(answers, frame) }

  match call {
    :control(it) => {
      id = frame.id(it.name)
      interaction = frame.control(it.name, it.rect, it.layer)
      if interaction.is_hovered { answers.hovered.push(id) }
      if interaction != Interaction { is_hovered: interaction.is_hovered } {
        answers.active.push(Told { id, interaction })
      }
    }
    :scope(it) => frame.scope(it.name, (edit inner) => {
      make_calls(edit inner, it.calls, edit answers)
      if it.does_fail { fail Broken {} }
    }) catch _ {}
    :store(it) => frame.remember(it.name, 0) = it.value
    :request_frame => frame.request_frame()
  }
}
