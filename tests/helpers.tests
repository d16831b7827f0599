import widgets { Distance, Duplicate, Event, Extent, Interaction, Offset, Point, Rect, Report, Ui }

// A square of 10 by 10, whose left edge is at x.
pub fn square(x: Int) -> Rect { Rect { x, y: 0, width: 10, height: 10 } }

// A point halfway down the row of squares.
pub fn at(x: Int) -> Point { Point { x, y: 5 } }

pub data Control { name: Text, rect: Rect, layer: Int = 0 }

pub fn control(name: Str, x: Int, layer: Int = 0) -> Control {
  Control { name, rect: square(x), layer }
}

pub data Outcome { interactions: List<Interaction>, pointer: Point?, report: Report }

// Runs a frame that declares these controls.
pub fn run(edit ui: Ui<Int>, events: [Event], controls: [Control]) -> Outcome {
  var interactions = List<Interaction>(), pointer: Point? = none
  report = ui.frame(events, (edit frame) => {
    pointer = frame.pointer()
    for each in controls {
      interactions.push(frame.control(each.name, each.rect, each.layer))
    }
  })

  Outcome { interactions, pointer, report }
}

// An interface that has shown these controls once.
pub fn showing(controls: [Control]) -> Ui<Int> {
  var ui = Ui<Int>.new()
  _ = run(edit ui, [], controls)
  ui
}

pub fn hovers(outcome: Outcome) -> List<Bool> { outcome.interactions.map(each => each.is_hovered) }

// Runs a frame, and says what happened in it, as in "a: hovered held pressed".
pub fn story(edit ui: Ui<Int>, events: [Event], controls: [Control]) -> Text {
  var parts = List<Text>()
  for index, it in run(edit ui, events, controls).interactions {
    words = [
      (it.is_hovered, "hovered"),
      (it.is_held, "held"),
      (it.was_pressed, "pressed"),
      (it.was_released, "released"),
      (it.was_clicked, "clicked"),
      (it.was_canceled, "canceled"),
    ]
      .filter(pair => pair.0)
      .map(pair => pair.1)

    if not words.is_empty() { parts.push("{controls[index].name}: {words.join(" ")}") }
  }

  parts.join(", ")
}

// Runs a frame, and then more until none is needed.
pub fn run_until_idle(edit ui: Ui<Int>, events: [Event], controls: [Control]) -> List<Outcome> {
  var outcomes: List<Outcome> = [run(edit ui, events, controls)]
  while outcomes[outcomes.size - 1].report.needs_frame { outcomes.push(run(edit ui, [], controls)) }
  outcomes
}

pub fn rect(x: Int, y: Int, width: Int, height: Int) -> Rect { Rect { x, y, width, height } }

pub fn point(x: Int, y: Int) -> Point { Point { x, y } }

pub fn extent(width: Int, height: Int) -> Extent { Extent { width, height } }

pub fn offset(x: Int, y: Int) -> Offset { Offset { x, y } }

pub fn wheel(x: Int, y: Int) -> Event { :wheel(Distance { x, y }) }

pub fn click(here: Point) -> List<Event> { [:press(here), :release(here)] }

pub type FrameCount = Int where 0 <= it <= 2

// Some input, and how many frames run before the next arrives. A test that needs its events to come
// close together generates a narrower type than Event, and converts it.
pub data Arrival<Input> { input: Input, frames_after: FrameCount }

// Sends the events to an interface, and then runs only the frames that it asks for.
pub fn deliver(
  edit ui: Ui<Int>,
  arrivals: [Arrival<Event>],
  run_frame: fn(edit Ui<Int>, [Event]) -> Report,
) {
  var events = List<Event>()
  for arrival in arrivals {
    events.push(arrival.input)
    for _ in 0..arrival.frames_after { _ = run_frame(edit ui, replace(edit events, [])) }
  }

  while run_frame(edit ui, replace(edit events, [])).needs_frame {}
}
