// Rules about several calls, each stated on a function that makes those calls. This file is only
// here for its proofs, and the package's users can't import it.
//
// The sections have the headings of "What's proved" in README.md, in the same order. Two have no
// section: Identities is claimed in id.stet, and Panics by the `must` line of widgets.stet.
import ./layout { Layout }
import ./proofs/declarations { Placed, is_layout_of }
import ./proofs/frames {
  Call, Control, Outcome, Scope, Turn, acts_of, controls_of, count_controls, count_scopes, declares,
  has_request, run, stored,
}
import ./proofs/offsets { find_alike, shows_offsets, stores_offsets }
import ./proofs/overlaps { finds_the_top, is_on_top, is_top, is_visible, reached_is_visible }
import ./proofs/stops { limit_of, stops_of }
import ./proofs/strokes {
  Stroke, Ending, position_of, spins_ahead_of, spins_of, spins_stay_put, stays_put, strokes_of,
}
import ./proofs/views { Drawn, are_true, draw }
import ./scroll { total_x, total_y }
import ./widgets { Drag, Duplicate, Event, Frame, Id, Offset, Point, Rect, Report, Ui }

// ---- Holds ----

// Whatever a frame declares, at most one control has the pointer, and at most one is hovered.
pub fn one_at_a_time(edit ui: Ui<Int>, turn: Turn) -> Outcome {
  claim result.answers.active.size <= 1 and result.answers.hovered.size <= 1

  run(edit ui, turn.events, turn.calls)
}

// A hold begins with a press on its control, and that control is told of it in each frame until it
// ends. A frame that leaves the control out takes the hold away, and only a new press brings it
// back.
pub fn life_of_a_hold(edit ui: Ui<Int>, turn: Turn, id: Id) -> Outcome {
  spec was_holder = (old ui).holder() == id
  spec is_pressed = is_pressed_next(old ui, id, turn.events)
  spec has_wheels = (old ui).pointer.wheels_due(turn.events) > 0
  spec ending = if has_wheels { none } else { (old ui).pointer.next_stroke(turn.events)?.ending }
  spec is_told = (is_pressed or was_holder) and declares(turn.calls, id)
  claim (result.report.holder == id) == (is_told and (is_pressed or ending is none))
  claim result.answers.active.any(told => told.id == id) == is_told
  claim every told in result.answers.active {
    if told.id == id {
      it = told.interaction
      it.is_held == (result.report.holder == id)
        and it.was_pressed == is_pressed
        and it.was_released == (was_holder and ending == :released)
        and it.was_canceled == (was_holder and ending == :canceled)
    }
  }

  run(edit ui, turn.events, turn.calls)
}

// ---- Overlaps ----
// A rectangle's edges are claimed on `Rect.contains`, in geometry.stet.

// After a frame, the pointer finds a control just where that frame's declarations put it on top.
pub fn control_after(edit ui: Ui<Int>, turn: Turn, point: Point) -> Id? {
  claim is_layout_of(ui.layout, controls_of(turn.calls))
  claim every id: Id { (result == id) == is_on_top(ui.layout, id, point) }

  _ = run(edit ui, turn.events, turn.calls)

  ui.layout.control_at(point)
}

// Only the control that the previous frame put on top is hovered or pressed.
pub fn only_the_top(edit ui: Ui<Int>, turn: Turn, id: Id) -> Outcome {
  spec is_under_pointer = result.pointer is some(point) and is_on_top(old ui.layout, id, point)
  claim if result.report.hovered == id { is_under_pointer }
  claim if is_under_pointer and (not ui.pointer.is_down or result.report.holder == id) {
    result.report.hovered == id
  }

  claim result.answers.hovered.has(id) == (result.report.hovered == id and declares(turn.calls, id))
  claim every told in result.answers.active {
    if told.id == id and told.interaction.was_pressed { is_under_pointer }
  }

  run(edit ui, turn.events, turn.calls)
}

// ---- Clipping ----

// No part of a control that a region hides is hovered or pressed, by the previous frame's layout.
pub fn nothing_hidden(edit ui: Ui<Int>, turn: Turn, id: Id) -> Outcome {
  spec areas = old ui.layout.areas
  spec was_pressed = result.answers.active.any(it => it.id == id and it.interaction.was_pressed)
  claim if result.report.hovered == id or result.answers.hovered.has(id) or was_pressed {
    result.pointer is some(point)
      and any index, area in areas { area.owner == id and is_visible(areas, index, point) }
  }

  outcome = only_the_top(edit ui, turn, id)
  prove every index in 0..areas.size {
    if outcome.pointer is some(point) and is_top(areas, index, point) {
      is_visible(areas, index, point)
    }
  } by {
    if outcome.pointer is some(point) { reached_is_visible(areas, index, point) }
  }

  outcome
}

// The offset, the corner and the visible part that a region is told are the ones that the next
// frame goes by. So what's drawn by them is just what isn't hidden from the pointer.
pub fn views_drawn(edit ui: Ui<Int>, turn: Turn) -> List<Drawn> {
  claim are_true(result, ui.layout.areas)

  var views = List<Drawn>()
  _ = ui.frame(turn.events, (edit frame) => {
    var drawn = List<Drawn>()
    draw(edit frame, turn.calls, edit drawn)
    views = drawn
  })

  views
}

// ---- Offsets ----

// A frame shows each region at the stop for where its own wheels left it, or where it jumps to, and
// never beyond its limits. The next frame's wheels go on from that offset, which only a jump
// rounds.
pub fn offsets_shown(edit ui: Ui<Int>, turn: Turn) -> Outcome {
  spec controls = controls_of(turn.calls)
  claim is_layout_of(ui.layout, controls)
  claim shows_offsets(ui.layout, controls, result.turned)
  claim shows_offsets(ui.layout, controls, ui.scrolls)
  claim stores_offsets(ui.layout, controls, result.turned, ui.scrolls)
  claim every index, it in controls {
    if it.inside is some(inside) {
      (x, y) = stops_of(it.rect, inside)
      ui.layout.areas[index].kind is :region(offset)
        and 0 <= offset.x <= x.limit
        and 0 <= offset.y <= y.limit
    }
  }

  run(edit ui, turn.events, turn.calls)
}

// ---- Steps ----

// No stop is nearer a region's offset than the one that it's shown at, and no lower one is as near.
pub fn nearest_stop(edit ui: Ui<Int>, turn: Turn) -> Outcome {
  claim every index, it in controls_of(turn.calls) {
    area = ui.layout.areas[index]
    if it.inside is some(inside) and area.owner is some(id) {
      (x, y) = stops_of(it.rect, inside)
      area.kind is :region(shown)
        and ui.scrolls.get(id) is some(kept)
        and x.is_nearest(shown.x, kept.x.offset)
        and y.is_nearest(shown.y, kept.y.offset)
    }
  }

  run(edit ui, turn.events, turn.calls)
}

// A region that jumps keeps just the offset that it's shown at. So no later frame can tell that
// jump from any other that was shown there.
pub fn nothing_left_behind(edit ui: Ui<Int>, turn: Turn) -> Outcome {
  claim every index, it in controls_of(turn.calls) {
    area = ui.layout.areas[index]
    if it.inside?.jump_to is not none and area.owner is some(id) {
      area.kind is :region(shown)
        and ui.scrolls.get(id) is some(kept)
        and kept.x.offset == shown.x
        and kept.y.offset == shown.y
    }
  }

  run(edit ui, turn.events, turn.calls)
}

// Whatever a region's step, each point of its content has an offset that puts it in the viewport:
// the one that would center it, or come closest to that within the limits.
pub fn nothing_out_of_reach(edit ui: Ui<Int>, turn: Turn, point: Point) -> Outcome {
  claim every index, it in controls_of(turn.calls) {
    area = ui.layout.areas[index]
    if it.inside is some(inside) and area.owner is some(id) {
      area.kind is :region(shown)
        and ui.scrolls.get(id) is some(kept)
        and shows_if_centered(point.x, shown.x, kept.x.offset, it.rect.width, inside.content.width)
        and shows_if_centered(
          point.y, shown.y, kept.y.offset, it.rect.height, inside.content.height,
        )
    }
  }

  run(edit ui, turn.events, turn.calls)
}

spec fn shows_if_centered(place: Int, shown: Int, kept: Int, viewport: Int, content: Int) -> Bool {
  if viewport <= 0 or not 0 <= place < content { return true }
  centered = min(max(place - (viewport - 1) / 2, 0), limit_of(viewport, content))
  kept != centered or shown <= place < shown + viewport
}

// ---- Wheels ----

// A frame plays all the wheels up to the next press or ending, unless they have to wait for a
// layout. What those move regions by, plus what's reported unused, is the distance that they
// brought.
pub fn no_distance_lost(edit ui: Ui<Int>, turn: Turn) -> Outcome {
  spec start = (old ui).pointer.wheels_played()
  spec count = if (old ui).pointer.is_layout_fresh() {
    (old ui).pointer.wheels_due(turn.events)
  } else {
    0
  }

  spec spins = spins_of((old ui).pointer.received() + turn.events)[start..start + count]
  spec unused = result.report.unused_wheel
  claim ui.pointer.wheels_played() == start + count
  claim total_x(result.turned) - total_x(old ui.scrolls) + unused.x
    == spins.sum(it => it.distance.x)
  claim total_y(result.turned) - total_y(old ui.scrolls) + unused.y
    == spins.sum(it => it.distance.y)
  claim if count == 0 {
    identical(result.turned, old ui.scrolls)
  } else {
    result.report.needs_frame
  }

  run(edit ui, turn.events, turn.calls)
}

// When a press is acted on, earlier frames have played every wheel that arrived before it, and no
// frame has played a later one. `early` and `late` are all the events on either side of that press.
pub fn press_among_wheels(
  edit ui: Ui<Int>,
  turn: Turn,
  early: [Event],
  point: Point,
  late: [Event],
) -> Outcome {
  proved require ui.pointer.received() + turn.events == early + [Event.press(point)] + late
  proved require early.count(event => event is :press(_)) == ui.pointer.finished()
  claim if ui.pointer.is_down and not old ui.pointer.is_down {
    (old ui).pointer.wheels_played() == early.count(event => event is :wheel(_))
      and ui.pointer.wheels_played() == (old ui).pointer.wheels_played()
      and result.pointer == point
  }

  spec number = ui.pointer.finished()
  prove spins_ahead_of(early, 2 * number) == spins_of(early).size
  proof spins_stay_put(early + [Event.press(point)], late, 2 * number)
  proof stays_put(early + [Event.press(point)], late, number)
  run(edit ui, turn.events, turn.calls)
}

// ---- The pointer ----
// Its position in every kind of frame is claimed on `run`, in proofs/frames.stet.

// A control that's pressed or released finds the pointer at that very point, whatever input has
// arrived since. So it can use `frame.pointer()` to tell where it was clicked.
pub fn pointer_of_a_click(edit ui: Ui<Int>, turn: Turn) -> Outcome {
  spec stroke = (old ui).pointer.next_stroke(turn.events)
  claim every told in result.answers.active {
    stroke is some(it)
      and (not told.interaction.was_pressed or result.pointer == it.origin)
      and (not told.interaction.was_released or result.pointer == it.point)
  }

  run(edit ui, turn.events, turn.calls)
}

// ---- One click ----

// A press on a control that stays declared makes one click if it's released over that control, and
// otherwise none, however many frames the hold lasts. The last is any frame up to that of its
// ending, and this also returns the layout from before that one.
pub fn any_click(edit ui: Ui<Int>, id: Id, first: Turn, later: [Turn]) -> (List<Id>, Layout) {
  proved require is_pressed_next(ui, id, first.events) and later.size > 0
  proved require every count in 1..later.size { ending_played(ui, first, later[..count]) is none }
  proved require declares(first.calls, id) and every turn in later { declares(turn.calls, id) }

  // A release that came in time for the frame of its press is judged by the same layout, and any
  // other by the previous frame's.
  claim is_layout_of(result.1, controls_of((later.get(later.size - 2) else first).calls))
  claim (old ui).pointer.next_stroke(first.events + events_of(later)) is some(stroke) and {
    ending = ending_played(old ui, first, later)
    is_over_control = if (old ui).pointer.next_stroke(first.events)?.ending is not none {
      (old ui).is_offering(id, stroke.point)
    } else {
      is_on_top(result.1, id, stroke.point)
    }

    result.0 == (if ending == :released and is_over_control { [id] } else { [] })
      and ui.holder() == if ending is none { some(id) } else { none }
  }

  spec number = ui.pointer.finished()
  proof stays_put(ui.pointer.received() + first.events, events_of(later), number)
  var clicked = run(edit ui, first.events, first.calls).clicked()
  spec verdict = ui.pointer.hold?.quick_verdict
  for at, turn in later[..later.size - 1] {
    invariant ui.pointer.received()
      == (old ui).pointer.received() + first.events + events_of(later[..at])
    invariant ui.pointer.finished() == number and clicked == []
    invariant ui.pointer.wheels_played() == wheels_played(old ui, first, later[..at])
    invariant ui.pointer.hold is some(hold) and hold.id == id and hold.quick_verdict == verdict

    prove ui.pointer.received() + turn.events
      == (old ui).pointer.received() + first.events + events_of(later[..at + 1])
    prove ending_played(old ui, first, later[..at + 1]) is none
    clicked.append(run(edit ui, turn.events, turn.calls).clicked())
  }

  last = later[later.size - 1]
  previous = ui.layout
  prove ui.pointer.received() + last.events
    == (old ui).pointer.received() + first.events + events_of(later)
  proof if ui.pointer.next_stroke(last.events) is some(stroke) {
    finds_the_top(previous, id, stroke.point)
  }

  (clicked + run(edit ui, last.events, last.calls).clicked(), previous)
}

// A press and a release on a control that arrive together click that control once and no other,
// wherever the next two frames put it and whatever else they declare.
pub fn quick_click(
  edit ui: Ui<Int>,
  id: Id,
  press: Point,
  release: Point,
  first: [Call],
  second: [Call],
) -> List<Id> {
  proved require ui.is_at_rest() and ui.is_offering(id, press) and ui.is_offering(id, release)
  proved require declares(first, id) and declares(second, id)
  claim result == [id] and ui.is_at_rest()

  early = run(edit ui, [:press(press), :release(release)], first)
  if not early.report.needs_frame { return early.clicked() }
  early.clicked() + run(edit ui, [], second).clicked()
}

// A new interface meets those conditions after one frame, so that rule isn't an empty one.
pub fn first_click() -> List<Id> {
  claim result.size == 1

  button = Control { name: "ok", rect: Rect { x: 0, y: 0, width: 9, height: 9 }, layer: 0 }
  calls: List<Call> = [:scope(Scope { name: "panel", calls: [:control(button)], does_fail: false })]
  point = Point { x: 4, y: 4 }
  var ui = Ui<Int>.new()
  _ = ui.frame([], (edit frame) => frame.scope("panel", (edit inner) => {
    inner.control(button.name, button.rect)
  }))

  quick_click(edit ui, Id.root().child("panel").child("ok"), point, point, calls, calls)
}

// After a click, nothing is clicked until there's another press.
pub fn no_press(edit ui: Ui<Int>, event: Event?, calls: [Call]) -> List<Id> {
  proved require ui.pointer.is_button_at_rest() and event is not some(:press(_))
  claim result == [] and ui.pointer.is_button_at_rest()
  claim if (old ui).is_at_rest() and event is not some(:wheel(_)) { ui.is_at_rest() }

  run(edit ui, if event is some(it) { [it] } else { [] }, calls).clicked()
}

// ---- Bursts ----
// That no change of the button is lost is claimed on `Ui`, in widgets.stet.

// While the controls stay where they are, each press and release on one is a click on it, once and
// in order, and nothing else is. The events may arrive in any batches, and after those this only
// runs the frames that it's asked for.
pub fn every_click(edit ui: Ui<Int>, calls: [Call], batches: [List<Event>]) -> List<Id> {
  spec controls = controls_of(calls)
  spec strokes = strokes_of((old ui).pointer.received() + batches.flat_map(it => it))
  spec start = (old ui).pointer.finished()
  spec layout = old ui.layout
  proved require not ui.pointer.is_down and is_layout_of(ui.layout, controls)
  proved require shows_offsets(ui.layout, controls, ui.scrolls)
  proved require stays_still(
    controls,
    ui.pointer.wheels_played(),
    ui.pointer.received() + batches.flat_map(it => it),
  )
  claim result == clicks_of(strokes[start..], layout)

  var clicked = List<Id>(), sent = 0
  loop {
    invariant 0 <= sent <= batches.size
    invariant ui.pointer.received()
      == (old ui).pointer.received() + batches[..sent].flat_map(it => it)
    invariant is_layout_of(ui.layout, controls) and start <= ui.pointer.finished() <= strokes.size
    invariant shows_offsets(ui.layout, controls, ui.scrolls) and ui.layout.areas == layout.areas
    invariant ui.pointer.wheels_played() >= (old ui).pointer.wheels_played()
    invariant is_following(ui, strokes, layout)
    invariant clicked == clicks_of(strokes[start..ui.pointer.finished()], layout)

    events = if sent < batches.size { batches[sent] } else { [] }
    sent = min(sent + 1, batches.size)
    spec number = ui.pointer.finished()
    proof stays_put(ui.pointer.received() + events, batches[sent..].flat_map(it => it), number)
    prove every point: Point { ui.layout.control_at(point) == layout.control_at(point) }
    proof if strokes.get(number) is some(it) and layout.control_at(it.origin) is some(id) {
      finds_the_top(layout, id, it.origin)
      prove layout.has(id)
    }

    spec previous = ui.layout
    spec played = ui.pointer.wheels_played()
    prove ui.pointer.received() + events + batches[sent..].flat_map(it => it)
      == (old ui).pointer.received() + batches.flat_map(it => it)
    outcome = run(edit ui, events, calls)
    prove (every it in controls { it.inside is none }) or ui.pointer.wheels_played() == played
    prove shows_offsets(previous, controls, outcome.turned)
    proof find_alike(ui.layout, previous, controls, outcome.turned)
    prove every id: Id { layout.has(id) == declares(calls, id) }
    prove outcome.clicked() == clicks_of(strokes[number..ui.pointer.finished()], layout)
    clicked.append(outcome.clicked())
    if sent == batches.size and not outcome.report.needs_frame { return clicked }
  }
}

// A new interface meets those conditions after one frame, and keeps that frame's input too.
pub fn every_click_from_new(
  calls: [Call],
  first: [Event],
  later: [List<Event>],
) -> (List<Id>, Layout) {
  proved require stays_still(controls_of(calls), 0, first + later.flat_map(it => it))
  claim is_layout_of(result.1, controls_of(calls))
  claim result.0 == clicks_of(strokes_of(first + later.flat_map(it => it)), result.1)

  var ui = Ui<Int>.new()
  early = run(edit ui, first, calls).clicked()
  layout = ui.layout
  (early + every_click(edit ui, calls, later), layout)
}

// Either there are no regions, or none of these events is a wheel that's still to be played.
spec fn stays_still(controls: [Placed], played: Int, events: [Event]) -> Bool {
  (every it in controls { it.inside is none })
    or events.count(event => event is :wheel(_)) <= played
}

spec fn clicks_of(strokes: [Stroke], layout: Layout) -> [Id] {
  strokes.filter_map(it => {
    pressed = layout.control_at(it.origin)
    if it.ending == :released and layout.control_at(it.point) == pressed { pressed } else { none }
  })
}

// While a stroke is played, the control at its origin has the hold, and any verdict on it is right.
spec fn is_following(ui: Ui<Int>, strokes: [Stroke], layout: Layout) -> Bool {
  if not ui.pointer.is_down { return true }
  stroke = strokes.get(ui.pointer.finished()) else return false
  ui.holder() == layout.control_at(stroke.origin)
    and if ui.pointer.hold?.quick_verdict is some(verdict) {
      verdict == (layout.control_at(stroke.point) == ui.holder())
    }
}

// ---- Drags ----

// However a drag's events are split among frames, it gets to the last point that they report up to
// its ending, and its steps add up to the way there. This returns it with the sum of those steps.
// - If the last frame goes to wheels, the drag is only as far as those, until the next.
pub fn whole_drag(edit ui: Ui<Int>, id: Id, first: Turn, later: [Turn]) -> Drag? {
  proved require is_pressed_next(ui, id, first.events) and later.size > 0
  proved require declares(first.calls, id) and every turn in later { declares(turn.calls, id) }

  claim (old ui).pointer.next_stroke(first.events + events_of(later)) is some(stroke)
    and result is some(it)
    and it.origin == stroke.origin
    and (it.position == stroke.point or plays_wheels(old ui, first, later))
    and is_way_between(it.step, stroke.origin, it.position)

  spec number = ui.pointer.finished()
  var whole = try run(edit ui, first.events, first.calls).drag_of(id)
  for at, turn in later {
    invariant ui.pointer.received()
      == (old ui).pointer.received() + first.events + events_of(later[..at])
    invariant ui.pointer.finished() == number
    invariant ui.pointer.hold is some(hold)
      and hold.id == id
      and hold.origin == whole.origin
      and hold.position == whole.position
    invariant ui.pointer.next_stroke([]) is some(stroke)
      and stroke.origin == whole.origin
      and (at == 0 or stroke.point == whole.position or plays_wheels(old ui, first, later[..at]))
    invariant ui.pointer.wheels_played() == wheels_played(old ui, first, later[..at])
    invariant is_way_between(whole.step, whole.origin, whole.position)

    proof stays_put(ui.pointer.received(), turn.events, number)
    prove ui.pointer.received() + turn.events
      == (old ui).pointer.received() + first.events + events_of(later[..at + 1])
    outcome = run(edit ui, turn.events, turn.calls)
    proof stays_put(ui.pointer.received(), events_of(later[at + 1..]), number)

    drag = try outcome.drag_of(id)
    step = Offset { x: whole.step.x + drag.step.x, y: whole.step.y + drag.step.y }
    whole = Drag { ..drag, step }
    if outcome.report.holder is none { break }
  }

  whole
}

spec fn is_way_between(step: Offset, from: Point, to: Point) -> Bool {
  from.x + step.x == to.x and from.y + step.y == to.y
}

// ---- Sleep ----
// All the reasons for another frame are claimed on `run`, in proofs/frames.stet.

// A frame that needs no other has shown all the input so far, and the hover that its own controls
// call for.
pub fn safe_to_sleep(edit ui: Ui<Int>, turn: Turn, id: Id) -> Report {
  spec events = (old ui).pointer.received() + turn.events
  spec strokes = strokes_of(events)
  spec is_down = strokes.last() is some(it) and it.ending is none
  claim if not result.needs_frame {
    not has_request(turn.calls)
      and ui.pointer.is_down == is_down
      and ui.pointer.wheels_played() == events.count(event => event is :wheel(_))
      and ui.pointer.finished() == strokes.size - (if is_down { 1 } else { 0 })
      and (ui.pointer.hold is none or ui.pointer.hold?.position == strokes.last()?.point)
      and (result.hovered == id)
        == (position_of(events) is some(point)
          and is_on_top(ui.layout, id, point)
          and (not is_down or result.holder == id))
  }

  report = run(edit ui, turn.events, turn.calls).report
  proof if position_of(ui.pointer.received()) is some(point) { finds_the_top(ui.layout, id, point) }

  report
}

// Once the input stops and the calls stay the same, three frames for each press that's still to be
// played, two for each wheel and three more are enough. The last of them needs no other.
pub fn gets_to_sleep(edit ui: Ui<Int>, calls: [Call], frame_count: Size) -> Report {
  proved require not has_request(calls)
    and frame_count >= 3 * strokes_left(ui) + 2 * wheels_left(ui)
  claim not result.needs_frame

  for done in 0..frame_count {
    invariant not ui.pointer.is_behind() or frames_left(ui) <= frame_count - done

    _ = run(edit ui, [], calls)
  }

  _ = run(edit ui, [], calls)
  spec settled = ui.layout
  second = run(edit ui, [], calls)
  proof find_alike(settled, ui.layout, controls_of(calls), second.turned)
  spec again = ui.layout
  third = run(edit ui, [], calls)
  proof find_alike(again, ui.layout, controls_of(calls), third.turned)
  third.report
}

spec fn strokes_left(ui: Ui<Int>) -> Int {
  strokes_of(ui.pointer.received()).size - ui.pointer.finished()
}

spec fn wheels_left(ui: Ui<Int>) -> Int {
  spins_of(ui.pointer.received()).size - ui.pointer.wheels_played()
}

// Each stroke takes a frame to wait for the layout, one for its press and one for its ending. A
// wheel may take one to wait, and one of its own.
spec fn frames_left(ui: Ui<Int>) -> Int {
  3 * strokes_left(ui)
    + 2 * wheels_left(ui)
    - if ui.pointer.is_down { 2 } else if ui.pointer.is_layout_fresh() { 1 } else { 0 }
}

// ---- Duplicates ----
// That a duplicate stays idle is claimed on `Frame.control`, in widgets.stet.

// A control or a scope is reported each time that a frame repeats it, and nothing else is.
pub fn duplicates(edit ui: Ui<Int>, turn: Turn) -> List<Duplicate> {
  spec acts = acts_of([], turn.calls)
  claim every id: Id {
    result.count_of(:control(id)) == max(count_controls(acts, id) - 1, 0)
  }

  claim every id: Id {
    result.count_of(:scope(id)) == max(count_scopes(acts, id) - 1, 0)
  }

  run(edit ui, turn.events, turn.calls).report.duplicates
}

// ---- State ----

// Changing the state under one name changes no other state, so their order can't matter.
pub fn remember(edit frame: Frame<Int>, name: Str, initial: Int, value: Int) -> Int {
  claim result == ((old frame).remembered(frame.id(name)) else initial)
  claim every id: Id {
    frame.remembered(id)
      == if id == frame.id(name) { some(value) } else { (old frame).remembered(id) }
  }

  edit state = frame.remember(name, initial)
  replace(edit state, value)
}

// In any session, an identity has the value that was last stored under it, until it has gone unused
// for more than `grace_frames` frames in a row. Input, other state and order make no difference.
pub fn state_at_end(grace_frames: Size, turns: [Turn], id: Id) -> Int? {
  claim result == expected_state(grace_frames, turns, id)

  var ui = Ui<Int>.new(grace_frames)
  for at, turn in turns {
    invariant ui.grace_frames == grace_frames
    invariant ui.remembered(id) == expected_state(grace_frames, turns[..at], id)
    invariant ui.remembered(id) is none or ui.memory.age(id) == unused_for(turns[..at], id) + 1

    _ = run(edit ui, turn.events, turn.calls)
  }

  ui.remembered(id)
}

spec fn expected_state(grace_frames: Int, turns: [Turn], id: Id) -> Int? {
  turn = turns.last() else return none
  if unused_for(turns, id) > grace_frames { return none }
  stored(turn.calls, id) else expected_state(grace_frames, turns[..turns.size - 1], id)
}

// How many of the last frames neither remembered this identity nor declared a control with it.
spec fn unused_for(turns: [Turn], id: Id) -> Int {
  turn = turns.last() else return 0
  if stored(turn.calls, id) is not none or declares(turn.calls, id) { return 0 }
  unused_for(turns[..turns.size - 1], id) + 1
}

// ---- Terms that Holds, One click and Drags share ----

// A frame with these events would act on a press on this control. That press may have arrived long
// before, behind any other input.
spec fn is_pressed_next(ui: Ui<Int>, id: Id, events: [Event]) -> Bool {
  not ui.pointer.is_down
    and ui.pointer.wheels_due(events) <= 0
    and ui.pointer.next_stroke(events) is some(it)
    and ui.is_offering(id, it.origin)
}

// A press on an idle interface is one such press, so the rules that start from one aren't empty.
pub proof fn idle_press_is_next(ui: Ui<Int>, id: Id, origin: Point, rest: [Event]) {
  require ui.is_at_rest() and ui.is_offering(id, origin)

  claim is_pressed_next(ui, id, [Event.press(origin)] + rest)

  spins_stay_put(ui.pointer.received() + [Event.press(origin)], rest, 2 * ui.pointer.finished())
  stays_put(ui.pointer.received() + [Event.press(origin)], rest, ui.pointer.finished())
  prove ui.pointer.received() + ([Event.press(origin)] + rest)
    == ui.pointer.received() + [Event.press(origin)] + rest
}

spec fn events_of(turns: [Turn]) -> [Event] { turns.flat_map(turn => turn.events) }

// How many wheels are ahead of the next stroke's ending, once these turns have brought their
// events.
spec fn wheels_in_hold(ui: Ui<Int>, first: Turn, later: [Turn]) -> Int {
  spins_ahead_of(
    ui.pointer.received() + first.events + events_of(later),
    2 * ui.pointer.finished() + 1,
  )
}

// How many wheels have been played after the frame of that stroke's press, and these later ones.
spec fn wheels_played(ui: Ui<Int>, first: Turn, later: [Turn]) -> Int {
  if later.size == 0 { ui.pointer.wheels_played() } else { wheels_in_hold(ui, first, later) }
}

// The last of these frames goes to wheels, since some ahead of the ending haven't been played.
spec fn plays_wheels(ui: Ui<Int>, first: Turn, later: [Turn]) -> Bool {
  later.size > 0
    and wheels_in_hold(ui, first, later) > wheels_played(ui, first, later[..later.size - 1])
}

// Otherwise it plays the ending, if that has arrived.
spec fn ending_played(ui: Ui<Int>, first: Turn, later: [Turn]) -> Ending? {
  if plays_wheels(ui, first, later) { return none }
  ui.pointer.next_stroke(first.events + events_of(later))?.ending
}
