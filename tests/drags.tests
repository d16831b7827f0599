import widgets { Drag, Event, Interaction, Offset, Point, Rect }
import ./helpers { Arrival, Control, Outcome, at, control, deliver, run, run_until_idle, showing }

fn slider() -> List<Control> { [control("slider", 0)] }

// Shows the slider, and then runs a frame for each list of events.
fn play(frames: [List<Event>]) -> List<Outcome> {
  var ui = showing(slider())
  frames.map(events => run(edit ui, events, slider()))
}

// A drag that began at (5, 5).
fn drag_to(position: Point, step_x: Int, step_y: Int = 0) -> Drag {
  Drag { origin: at(5), position, step: Offset { x: step_x, y: step_y } }
}

fn pressed_at(point: Point) -> Interaction {
  drag = Drag { origin: point, position: point, step: Offset { x: 0, y: 0 } }
  Interaction { is_hovered: true, is_held: true, was_pressed: true, drag }
}

test "a drag keeps a move that arrives together with a leave" {
  frames = play([[:press(at(5))], [:move(at(80)), :leave], []])
  expect frames[1].interactions == [Interaction { is_held: true, drag: drag_to(at(80), 75) }]
  expect frames[1].pointer is none and frames[1].report.needs_frame
  expect frames[2].interactions == [Interaction { is_held: true, drag: drag_to(at(80), 0) }]
  expect not frames[2].report.needs_frame
}

test "a drag keeps the moves that arrive together with its press and a leave" {
  end = Point { x: 80, y: 30 }
  frames = play([[:press(at(5)), :move(Point { x: 40, y: 9 }), :move(end), :leave], []])
  expect frames[0].interactions == [pressed_at(at(5))]
  expect frames[1].interactions == [Interaction { is_held: true, drag: drag_to(end, 75, 25) }]
}

test "a canceled drag and its pointer are where the cancel found them" {
  frames = play([[:press(at(5))], [:move(at(80)), :cancel, :move(at(20))], []])
  expect frames[1].interactions == [Interaction { was_canceled: true, drag: drag_to(at(80), 75) }]
  expect frames[1].pointer == at(80)
  expect frames[2].interactions == [Interaction {}]
  expect frames[2].pointer == at(20)
}

test "a second press cancels a drag where it left the window" {
  again = Point { x: 3, y: 3 }
  frames = play([[:press(at(5))], [:move(at(80)), :leave, :press(again)], [], []])
  expect frames[1].interactions == [Interaction { was_canceled: true, drag: drag_to(at(80), 75) }]
  expect frames[1].pointer is none
  expect frames[2].interactions == [Interaction {}]
  expect frames[3].interactions == [pressed_at(again)]
}

test "a move before the press is no part of the drag" {
  frames = play([[:move(at(80)), :press(at(5)), :leave], []])
  expect frames[1].interactions == [Interaction { is_held: true, drag: drag_to(at(5), 0) }]
}

test "a move after the release is no part of the drag" {
  frames = play([[:press(at(5)), :release(at(6)), :move(at(80)), :leave], [], []])
  expect frames[1].interactions[0].was_clicked
  expect frames[1].interactions[0].drag == drag_to(at(6), 1)
  expect frames[2].interactions == [Interaction {}]
  expect frames[2].pointer is none
}

test "a release outside the window steps on from where the drag left it" {
  frames = play([[:press(at(5))], [:move(at(80)), :leave], [:release(at(120))]])
  expect frames[2].interactions == [Interaction { was_released: true, drag: drag_to(at(120), 40) }]
}

test "a cancel while the button is up doesn't hold back the moves after it" {
  frames = play([[:move(at(5)), :cancel, :move(at(20))]])
  expect frames[0].pointer == at(20) and not frames[0].report.needs_frame
}

data Ending { origin: Point, position: Point }

// Where each press's drag ends, going by the events alone.
fn endings_of(events: [Event]) -> List<Ending> {
  var endings = List<Ending>()
  for index, event in events {
    :press(origin) = event else continue
    var position = origin
    for later in events[index + 1..] {
      if later is :move(point) | :release(point) { position = point }
      if later is :press(_) | :release(_) | :cancel { break }
    }

    endings.push(Ending { origin, position })
  }

  endings
}

test "a drag ends at its last point, however its events are split" (
  arrivals: List<Arrival<Event>>,
) {
  // This contains every point, so each press begins a drag.
  rect = Rect { x: -(1 << 31), y: -(1 << 31), width: 1 << 32, height: 1 << 32 }
  canvas = [Control { name: "canvas", rect }]

  var ui = showing(canvas), outcomes = List<Outcome>()
  deliver(edit ui, arrivals, (edit running, events) => {
    outcome = run(edit running, events, canvas)
    outcomes.push(outcome)
    outcome.report
  })

  var endings = List<Ending>(), x = 0, y = 0
  for outcome in outcomes {
    drag = outcome.interactions[0].drag else continue
    if outcome.interactions[0].was_pressed {
      (x, y) = (drag.origin.x, drag.origin.y)
    } else {
      _ = endings.pop()
    }

    endings.push(Ending { origin: drag.origin, position: drag.position })
    x += drag.step.x
    y += drag.step.y
    expect x == drag.position.x and y == drag.position.y
    if drag.step != Offset { x: 0, y: 0 } { expect outcome.report.needs_frame }
  }

  expect endings == endings_of(arrivals.map(arrival => arrival.input))
}
