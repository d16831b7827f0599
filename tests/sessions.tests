// Makes random sessions, in which controls come, go, overlap and clash while input arrives in
// bursts. The world is tiny, so that all of those happen often.
import widgets {
  Distance, Event, Extent, Frame, Id, Interaction, Offset, Point, Rect, Report, Ui, View,
}

pub type Name = a | b | c
type Bit = Int where 0 <= it <= 1

data Spot { x: Bit, y: Bit }

table Shape | width: Int | height: Int {
  large     | 2          | 2
  wide      | 2          | 1
  tall      | 1          | 2
  small     | 1          | 1
  flat      | 2          | 0
}

pub data Widget { name: Name, corner: Spot, shape: Shape, layer: Int }

// A failure is caught just outside the scope, after all of its calls.
pub data Scope { name: Name, calls: List<Call>, does_fail: Bool }

// Less than a cell, a whole one or several, either way.
table Amount | distance: Int {
  still      | 0
  little     | 3
  cell       | 10
  far        | 45
  back       | -7
  far_back   | -45
}

pub data Spin { x: Amount, y: Amount }

pub table Content | width: Int | height: Int {
  roomy           | 40         | 28
  long            | 10         | 21
  negative        | -1         | -1
}

// Steps that divide a limit, that don't, and that are beyond it. `pages` counts only in the
// larger viewports, and `huge` in none.
pub table Step | width: Int | height: Int {
  free         | 1          | 1
  rows         | 0          | 7
  columns      | 4          | -3
  cells        | 6          | 4
  pages        | 20         | 14
  huge         | 99         | 99
}

// The widget is its own control, and the scope's name is the widget's.
pub data Region {
  widget: Widget,
  content: Content,
  jump_to: Spin?,
  step: Step,
  calls: List<Call>,
  does_fail: Bool,
}

pub fn Region.jump(self) -> Offset? {
  @jump_to.map(it => Offset { x: it.x.distance, y: it.y.distance })
}

// `count` adds one to the state under its name.
pub type Call = control(Widget) | count(Name) | request_frame | scope(Scope) | region(Region)

type Input =
  | move(Spot)
  | press(Spot)
  | release(Spot)
  | click(Spot)
  | leave
  | cancel
  | wheel(Spin)
  | wheel_at(Spot, Spin)

// Each frame makes the calls of the one before, unless one of these changes them.
type Change =
  | show(List<Call>)
  | add(Widget)
  | drop_first
  | flip
  | nest(Name)
  | enclose(Widget)
  | toggle_counts
  | set_step(Step)
  | set_jump(Spin?)

// One thing that happens in a session.
pub type Action = send(Input) | send_two(Input, Input) | change(Change) | frame | two_frames

pub data Turn { events: List<Event>, calls: List<Call> }

// The cells aren't square, so that a step in x can't pass for one in y.
fn Spot.point(self) -> Point { Point { x: @x * 10, y: @y * 7 } }

pub fn Widget.rect(self) -> Rect {
  Point { x, y } = @corner.point()
  Rect { x, y, width: @shape.width * 10, height: @shape.height * 7 }
}

fn events_of(input: Input) -> List<Event> {
  match input {
    :move(spot) => [:move(spot.point())]
    :press(spot) => [:press(spot.point())]
    :release(spot) => [:release(spot.point())]
    :click(spot) => events_of(:press(spot)) + events_of(:release(spot))
    :leave => [:leave]
    :cancel => [:cancel]
    :wheel(spin) => [:wheel(Distance { x: spin.x.distance, y: spin.y.distance })]
    :wheel_at(spot, spin) => events_of(:move(spot)) + events_of(:wheel(spin))
  }
}

fn scope(name: Name, calls: [Call]) -> Call { :scope(Scope { name, calls, does_fail: false }) }

// One control at each depth from two to none, of which two overlap.
fn first_calls() -> List<Call> {
  deep = Widget { name: :a, corner: Spot { x: 0, y: 0 }, shape: :wide, layer: 0 }
  nested = Widget { name: :a, corner: Spot { x: 1, y: 0 }, shape: :tall, layer: 0 }
  plain = Widget { name: :a, corner: Spot { x: 0, y: 1 }, shape: :small, layer: 0 }
  [scope(:a, [scope(:b, [:control(deep)]), :control(nested)]), :control(plain)]
}

fn region(widget: Widget, calls: [Call]) -> Call {
  :region(Region { widget, content: :roomy, jump_to: none, step: :free, calls, does_fail: false })
}

// The same controls in two regions, one inside the other, and again beneath the inner one.
fn first_regions() -> List<Call> {
  outer = Widget { name: :c, corner: Spot { x: 0, y: 0 }, shape: :large, layer: 0 }
  inner = Widget { name: :b, corner: Spot { x: 1, y: 0 }, shape: :large, layer: 1 }
  [region(outer, [region(inner, first_calls())] + first_calls())]
}

fn changed(calls: [Call], change: Change) -> List<Call> {
  match change {
    :show(others) => others.first_items(4)
    :add(widget) => calls + [:control(widget)]
    :drop_first => calls[min(1, calls.size)..]
    :flip => calls.reversed()
    :nest(name) => [scope(name, calls)]
    :enclose(widget) => [region(widget, calls)]
    :toggle_counts => toggle_counts(calls)
    :set_step(step) => with_step(calls, step)
    :set_jump(jump_to) => with_jump(calls, jump_to)
  }
}

// Turns each control into a count of the same name, and back, so that both meet the same state.
fn toggle_counts(calls: [Call]) -> List<Call> {
  calls.map(call => match call {
    :control(it) => Call.count(it.name)
    :count(name) => :control(Widget { name, corner: Spot { x: 0, y: 0 }, shape: :large, layer: 0 })
    :request_frame => call
    :scope(it) => :scope(Scope { ..it, calls: toggle_counts(it.calls) })
    :region(it) => :region(Region { ..it, calls: toggle_counts(it.calls) })
  })
}

fn with_step(calls: [Call], step: Step) -> List<Call> {
  calls.map(call => match call {
    :scope(it) => Call.scope(Scope { ..it, calls: with_step(it.calls, step) })
    :region(it) => :region(Region { ..it, step, calls: with_step(it.calls, step) })
    else => call
  })
}

fn with_jump(calls: [Call], jump_to: Spin?) -> List<Call> {
  calls.map(call => match call {
    :scope(it) => Call.scope(Scope { ..it, calls: with_jump(it.calls, jump_to) })
    :region(it) => :region(Region { ..it, jump_to, calls: with_jump(it.calls, jump_to) })
    else => call
  })
}

// The frames that some actions describe. Idle ones at the end let the queued input play out. A test
// that calls this runs three times, beginning with no regions, with free ones and with a step.
pub fn turns_of(actions: [Action]) -> List<Turn> {
  var turns = List<Turn>(), events = List<Event>()
  var calls = each(first_calls(), first_regions(), with_step(first_regions(), :cells))
  for action in actions {
    match action {
      :send(input) => events.append(events_of(input))
      :send_two(first, second) => events.append(events_of(first) + events_of(second))
      :change(change) => calls = changed(calls, change)
      :frame | :two_frames => turns.push(Turn { events: replace(edit events, []), calls })
    }

    if action is :two_frames { turns.push(Turn { events: [], calls }) }
  }

  for _ in 0..8 { turns.push(Turn { events: replace(edit events, []), calls }) }

  turns
}

pub data Told { id: Id, interaction: Interaction }

// What a frame's calls returned, in their order.
pub data Answers {
  pointer: Point?,
  controls: List<Told> = [],
  counts: List<Int> = [],
  views: List<View> = [],
}

data Broken {}

pub fn run_turn(edit ui: Ui<Int>, turn: Turn) -> (Answers, Report) {
  var answers = Answers { pointer: none }
  report = ui.frame(turn.events, (edit frame) => {
    answers.pointer = frame.pointer()
    make_calls(edit frame, turn.calls, edit answers)
  })

  (answers, report)
}

fn make_calls(edit frame: Frame<Int>, calls: [Call], edit answers: Answers) {
  for call in calls {
    match call {
      :control(it) => {
        interaction = frame.control(it.name.name, it.rect(), it.layer)
        answers.controls.push(Told { id: frame.id(it.name.name), interaction })
      }
      :count(name) => {
        edit count = frame.remember(name.name, 0)
        count += 1
        answers.counts.push(count)
      }
      :request_frame => frame.request_frame()
      :scope(it) => frame.scope(it.name.name, (edit inner) => {
        make_calls(edit inner, it.calls, edit answers)
        if it.does_fail { fail Broken {} }
      }) catch _ {}
      :region(it) => {
        Widget { name, layer, .. } = it.widget
        id = frame.id(name.name)
        content = Extent { width: it.content.width, height: it.content.height }
        step = Extent { width: it.step.width, height: it.step.height }
        viewport = it.widget.rect()
        frame.region(name.name, viewport, content, layer, it.jump(), step, (edit inner, view) => {
          answers.controls.push(Told { id, interaction: view.interaction })
          answers.views.push(view)
          make_calls(edit inner, it.calls, edit answers)
          if it.does_fail { fail Broken {} }
        }) catch _ {}
      }
    }
  }
}
