// Runs a frame that makes any calls, in scopes and regions of any depth, and proves what it tells
// them. The rules in proved.stet are about frames that are run this way.
import ./declarations { Inside, Placed, is_layout_of }
import ./offsets { shows_offsets, stores_offsets }
import ./strokes { spins_of }
import ../layout { Area, Layout }
import ../memory { Memory }
import ../scroll { Scroll, total_x, total_y }
import ../widgets { Drag, Event, Frame, Id, Interaction, Offset, Point, Rect, Report, Ui, Viewport }

pub data Control { name: Text, rect: Rect, layer: Int }

// If it fails, it does so after all of its calls, and the failure is caught just outside it.
pub data Scope { name: Text, calls: List<Call>, does_fail: Bool }

// It fails as a scope does.
pub data Region {
  name: Text,
  viewport: Viewport,
  layer: Int,
  inside: Inside,
  calls: List<Call>,
  does_fail: Bool,
}

// Remembers a name, and stores a value under it.
pub data Store { name: Text, value: Int }

pub type Call = control(Control) | scope(Scope) | region(Region) | store(Store) | request_frame

// One frame's input, and the calls that it makes.
pub data Turn { events: List<Event>, calls: List<Call> }

// A call, with the whole path of its name.
pub spec type Act = control(List<Text>) | scope(List<Text>) | store(List<Text>, Int) | request_frame

pub spec fn acts_of(path: [Text], calls: [Call]) -> [Act] {
  calls.flat_map(call => match call {
    :control(it) => [Act.control(path + [it.name])]
    :region(it) => [Act.control(path + [it.name]), Act.scope(path + [it.name])]
      + acts_of(path + [it.name], it.calls)
    :scope(it) => [Act.scope(path + [it.name])] + acts_of(path + [it.name], it.calls)
    :store(it) => [Act.store(path + [it.name], it.value)]
    :request_frame => [Act.request_frame]
  })
}

// The controls and regions that a frame declares, in their order.
pub spec fn controls_of(calls: [Call]) -> [Placed] { controls_in([], none, 0, calls) }

// The same for calls inside the region at `parent`, which follow `start` other declarations.
spec fn controls_in(path: [Text], parent: Int?, start: Int, calls: [Call]) -> [Placed] {
  if calls.size == 0 { return [] }
  earlier = controls_in(path, parent, start, calls[..calls.size - 1])
  earlier + controls_by(path, parent, start + earlier.size, calls[calls.size - 1])
}

spec fn controls_by(path: [Text], parent: Int?, start: Int, call: Call) -> [Placed] {
  match call {
    :control(it) => [
      Placed { names: path + [it.name], rect: it.rect, layer: it.layer, parent, inside: none },
    ]
    :scope(it) => controls_in(path + [it.name], parent, start, it.calls)
    :region(it) =>
      [it.placed(path, parent)] + controls_in(path + [it.name], start, start + 1, it.calls)
    :store(_) | :request_frame => []
  }
}

spec fn Region.placed(self, path: [Text], parent: Int?) -> Placed {
  Placed { names: path + [@name], rect: @viewport, layer: @layer, parent, inside: @inside }
}

spec fn has_control(acts: [Act], id: Id) -> Bool {
  any act in acts { act is :control(names) and names == id.names }
}

// Whether a frame that makes these calls declares this control.
pub spec fn declares(calls: [Call], id: Id) -> Bool { has_control(acts_of([], calls), id) }

pub spec fn has_request(calls: [Call]) -> Bool { acts_of([], calls).has(:request_frame) }

spec fn last_stored(acts: [Act], id: Id) -> Int? {
  acts
    .filter_map(act => if act is :store(names, value) and names == id.names {
      some(value)
    } else {
      none
    })
    .last()
}

// The value that a frame that makes these calls last stores under this identity.
pub spec fn stored(calls: [Call], id: Id) -> Int? { last_stored(acts_of([], calls), id) }

pub data Told { id: Id, interaction: Interaction }

// The controls that were hovered, and those that were told anything else.
pub data Answers { hovered: List<Id> = [], active: List<Told> = [] }

// `turned` has the offsets once the wheels have moved them, before anything is declared.
pub data Outcome { pointer: Point?, turned: Memory<Scroll>, answers: Answers, report: Report }

pub fn Outcome.clicked(self) -> List<Id> {
  @answers.active.filter(it => it.interaction.was_clicked).map(it => it.id)
}

pub fn Outcome.drag_of(self, id: Id) -> Drag? {
  (try @answers.active.first_where(it => it.id == id)).interaction.drag
}

// Runs a frame. Its claims say all that the rules need, so that their proofs needn't look inside.
pub fn run(edit ui: Ui<Int>, events: [Event], calls: [Call]) -> Outcome {
  spec play = (old ui).pointer.next_play(events, old ui.layout)
  spec told = if play.activity is some(it) and declares(calls, it.id) { some(it) } else { none }

  claim ui.pointer.received() == (old ui).pointer.received() + events
  claim ui.pointer.has_played(old ui.pointer, play)
  claim ui.pointer.hold == if told is none { none } else { play.hold }
  claim result.report.holder == ui.pointer.hold?.id
  claim result.clicked() == if told is some(it) and it.phase is :clicked { [it.id] } else { [] }
  claim every id: Id {
    result.drag_of(id) == if told?.id == id { told?.drag } else { none }
  }

  claim is_layout_of(ui.layout, controls_of(calls))
  claim every id: Id { ui.layout.has(id) == declares(calls, id) }
  claim shows_offsets(ui.layout, controls_of(calls), result.turned)
  claim shows_offsets(ui.layout, controls_of(calls), ui.scrolls)
  claim stores_offsets(ui.layout, controls_of(calls), result.turned, ui.scrolls)
  claim if play.wheel_count == 0 { identical(result.turned, old ui.scrolls) }

  spec played = (old ui).pointer.wheels_played()
  spec spins = spins_of((old ui).pointer.received() + events)[played..played + play.wheel_count]
  claim total_x(result.turned) + result.report.unused_wheel.x
    == total_x(old ui.scrolls) + spins.sum(it => it.distance.x)
  claim total_y(result.turned) + result.report.unused_wheel.y
    == total_y(old ui.scrolls) + spins.sum(it => it.distance.y)

  spec under = control_under(result.pointer, old ui.layout)
  claim result.report.hovered == hover_of(under, play.is_down, play.hold?.id)
  claim result.report.hovered == ui.pointer.hovered
  claim result.answers.hovered
    == if result.report.hovered is some(id) and declares(calls, id) { [id] } else { [] }
  claim every it in result.answers.active {
    if it.interaction.was_pressed { under == it.id }
  }

  claim result.pointer == (old ui).pointer.next_position(events)
  claim result.pointer == ui.pointer.position()

  // These are all the reasons for another frame.
  spec has_changed = play.is_down != old ui.pointer.is_down
  claim result.report.needs_frame
    == (has_request(calls)
      or ui.pointer.is_behind()
      or has_changed
      or play.wheel_count > 0
      or (play.activity is some(it) and it.drag.step != Offset { x: 0, y: 0 })
      or ui.pointer.hold != play.hold
      or result.report.hovered != old ui.pointer.hovered
      or result.report.hovered
        != hover_of(control_under(result.pointer, ui.layout), play.is_down, ui.holder()))

  var pointer: Point? = none, turned = Memory<Scroll>.new(), answers = Answers {}
  report = ui.frame(events, (edit frame) => {
    pointer = frame.pointer()
    turned = frame.scrolls
    spec start = frame
    prove is_scrolled(start, [], turned) and is_layout_of(start.layout, [])
    make_calls(edit frame, calls, turned, edit answers)
    prove is_scrolled(frame, controls_of(calls), turned)
    proof keeps_offsets(frame, controls_of(calls), turned)
  })

  Outcome { pointer, turned, answers, report }
}

spec fn control_under(pointer: Point?, layout: Layout) -> Id? { layout.control_at(try pointer) }

spec fn hover_of(under: Id?, is_down: Bool, holder: Id?) -> Id? {
  if is_down and holder != under { none } else { under }
}

data Broken {}

spec fn are_right(answers: Answers, frame: Frame<Int>) -> Bool {
  answers.hovered
      == (if frame.signals.hovered is some(id) and frame.has_declared(id) { [id] } else { [] })
    and answers.active
      == if frame.signals.activity is some(it) and frame.has_declared(it.id) {
        [Told { id: it.id, interaction: frame.interaction(it.id) }]
      } else {
        []
      }
}

// A store changes its own state alone, and a control only counts as using its own.
spec fn has_kept(before: Frame<Int>, after: Frame<Int>, acts: [Act], id: Id) -> Bool {
  if last_stored(acts, id) is some(value) {
    return after.remembered(id) == value and after.memory.age(id) == 0
  }

  is_used =
    has_control(acts, id) and not before.has_declared(id) and before.remembered(id) is not none
  after.remembered(id) == before.remembered(id)
    and after.memory.age(id) == if is_used { some(0) } else { before.memory.age(id) }
}

pub spec fn count_controls(acts: [Act], id: Id) -> Int {
  acts.count(act => act is :control(names) and names == id.names)
}

pub spec fn count_scopes(acts: [Act], id: Id) -> Int {
  acts.count(act => act is :scope(names) and names == id.names)
}

// Each declaration is either the first of its identity or is reported.
spec fn has_reported(before: Frame<Int>, after: Frame<Int>, acts: [Act], id: Id) -> Bool {
  controls_seen(after, id) == controls_seen(before, id) + count_controls(acts, id)
    and scopes_seen(after, id) == scopes_seen(before, id) + count_scopes(acts, id)
    and after.scopes.has(id) == (before.scopes.has(id) or count_scopes(acts, id) > 0)
}

spec fn controls_seen(frame: Frame<Int>, id: Id) -> Int {
  frame.duplicates.count_of(:control(id)) + if frame.has_declared(id) { 1 } else { 0 }
}

spec fn scopes_seen(frame: Frame<Int>, id: Id) -> Int {
  frame.duplicates.count_of(:scope(id)) + if frame.scopes.has(id) { 1 } else { 0 }
}

// What these acts do to a frame.
spec fn has_made(before: Frame<Int>, after: Frame<Int>, acts: [Act]) -> Bool {
  after.signals == before.signals
    and after.wants_another == (before.wants_another or acts.has(:request_frame))
    and (every id: Id {
      after.has_declared(id) == (before.has_declared(id) or has_control(acts, id))
    })
    and (every id: Id { has_kept(before, after, acts, id) })
    and (every id: Id { has_reported(before, after, acts, id) })
}

// Every scope and region that was opened has been closed.
spec fn is_back(before: Frame<Int>, after: Frame<Int>) -> Bool {
  after.current_scope == before.current_scope
    and after.layout.open_region == before.layout.open_region
}

// These declarations were added to the layout.
spec fn has_placed(before: Layout, after: Layout, added: [Placed]) -> Bool {
  after.areas.size == before.areas.size + added.size
    and before.areas.is_prefix_of(after.areas)
    and every earlier: List<Placed> {
      if is_layout_of(before, earlier) { is_layout_of(after, earlier + added) }
    }
}

// A declared control's offset is left alone, and so is any that's not been declared yet.
spec fn has_scrolled(
  before: Frame<Int>,
  after: Frame<Int>,
  added: [Placed],
  turned: Memory<Scroll>,
) -> Bool {
  every earlier: List<Placed> {
    if is_scrolled(before, earlier, turned) { is_scrolled(after, earlier + added, turned) }
  }
}

// Each region so far has its offset from `turned`, and has stored that one. The others are as they
// were.
spec fn is_scrolled(frame: Frame<Int>, controls: [Placed], turned: Memory<Scroll>) -> Bool {
  shows_offsets(frame.layout, controls, turned)
    and stores_offsets(frame.layout, controls, turned, frame.scrolls)
    and (every area in frame.layout.areas {
      if area.owner is some(id) {
        frame.has_declared(id) and (area.kind is :control or frame.scrolls.age(id) == 0)
      }
    })
    and every id: Id {
      frame.has_declared(id) or frame.scrolls.get(id) == turned.get(id)
    }
}

// Declaring the same regions again, from the offsets that they stored, would move none of them.
proof fn keeps_offsets(frame: Frame<Int>, controls: [Placed], turned: Memory<Scroll>) {
  require is_scrolled(frame, controls, turned)

  claim every kept: Memory<Scroll> {
    if every id: Id {
      frame.scrolls.age(id) != 0 or kept.get(id) == frame.scrolls.get(id)
    } {
      shows_offsets(frame.layout, controls, kept)
        and stores_offsets(frame.layout, controls, turned, kept)
    }
  }
}

spec fn added_by(frame: Frame<Int>, calls: [Call]) -> [Placed] {
  controls_in(frame.current_scope.names, frame.layout.open_region, frame.layout.areas.size, calls)
}

fn make_calls(
  edit frame: Frame<Int>,
  calls: [Call],
  turned: Memory<Scroll>,
  edit answers: Answers,
) {
  spec path = (old frame).current_scope.names
  claim is_back(old frame, frame)
  claim has_made(old frame, frame, acts_of(path, calls))
  claim has_placed(old frame.layout, frame.layout, added_by(old frame, calls))
  claim has_scrolled(old frame, frame, added_by(old frame, calls), turned)
  claim if are_right(old answers, old frame) { are_right(answers, frame) }

  for at, call in calls {
    invariant is_back(old frame, frame)
    invariant has_made(old frame, frame, acts_of(path, calls[..at]))
    invariant has_placed(old frame.layout, frame.layout, added_by(old frame, calls[..at]))
    invariant has_scrolled(old frame, frame, added_by(old frame, calls[..at]), turned)
    invariant if are_right(old answers, old frame) { are_right(answers, frame) }

    prove acts_of(path, calls[..at + 1]) == acts_of(path, calls[..at]) + acts_of(path, [call])
    prove added_by(old frame, calls[..at + 1])
      == added_by(old frame, calls[..at]) + added_by(frame, [call])
    make_call(edit frame, call, turned, edit answers)
  }
}

fn make_call(edit frame: Frame<Int>, call: Call, turned: Memory<Scroll>, edit answers: Answers) {
  claim is_back(old frame, frame)
  claim has_made(old frame, frame, acts_of((old frame).current_scope.names, [call]))
  claim has_placed(old frame.layout, frame.layout, added_by(old frame, [call]))
  claim has_scrolled(old frame, frame, added_by(old frame, [call]), turned)
  claim if are_right(old answers, old frame) { are_right(answers, frame) }

  match call {
    :control(it) => answers.add(frame.id(it.name), frame.control(it.name, it.rect, it.layer))
    :scope(it) => frame.scope(it.name, (edit inner) => {
      make_calls(edit inner, it.calls, turned, edit answers)
      if it.does_fail { fail Broken {} }
    }) catch _ {}
    :region(it) => make_region(edit frame, it, turned, edit answers)
    :store(it) => frame.remember(it.name, 0) = it.value
    :request_frame => frame.request_frame()
  }
}

fn make_region(
  edit frame: Frame<Int>,
  region: Region,
  turned: Memory<Scroll>,
  edit answers: Answers,
) {
  claim is_back(old frame, frame)
  claim has_made(old frame, frame, acts_of((old frame).current_scope.names, [:region(region)]))
  claim has_placed(old frame.layout, frame.layout, added_by(old frame, [:region(region)]))
  claim has_scrolled(old frame, frame, added_by(old frame, [:region(region)]), turned)
  claim if are_right(old answers, old frame) { are_right(answers, frame) }

  spec start = frame
  spec names = frame.current_scope.names + [region.name]
  spec opening = [Act.control(names), Act.scope(names)]
  spec own = [region.placed(frame.current_scope.names, frame.layout.open_region)]
  spec added = added_by(frame, [:region(region)])
  prove added
    == own + controls_in(names, frame.layout.areas.size, frame.layout.areas.size + 1, region.calls)

  id = frame.id(region.name)
  Region { name, viewport, layer, .. } = region
  Inside { content, jump_to, step } = region.inside
  frame.region(name, viewport, content, layer, jump_to, step, (edit inner, view) => {
    answers.add(id, view.interaction)
    spec opened = inner
    prove opened.current_scope.names == names
      and opened.layout.open_region == start.layout.areas.size
    prove opened.layout.areas.last()?.parent == start.layout.open_region
    prove has_made(start, opened, opening)
    prove has_placed(start.layout, opened.layout, own)
    prove has_scrolled(start, opened, own, turned)

    make_calls(edit inner, region.calls, turned, edit answers)
    proof made_in_turn(start, opened, inner, opening, acts_of(names, region.calls))
    prove has_placed(start.layout, inner.layout, added)
    if region.does_fail { fail Broken {} }
  }) catch _ {}
}

proof fn made_in_turn(
  start: Frame<Int>,
  middle: Frame<Int>,
  end: Frame<Int>,
  early: [Act],
  late: [Act],
) {
  require has_made(start, middle, early) and has_made(middle, end, late)

  claim has_made(start, end, early + late)
}

fn Answers.add(edit self, id: Id, interaction: Interaction) {
  if interaction.is_hovered { @hovered.push(id) }
  if interaction != Interaction { is_hovered: interaction.is_hovered } {
    @active.push(Told { id, interaction })
  }
}
