// The harms that scrolling must never do, tested without the model.
import widgets { Event, Extent, Offset, Rect, Ui }
import ./helpers { Arrival, Control, deliver, extent, offset, point, rect, wheel }
import ./scenes { Part, Region, Seen, list, show }

type Small = Int where -40 <= it <= 40
type Place = Int where 0 <= it <= 11
type Input = move(Place) | press(Place) | release(Place) | wheel(Small, Small) | leave | cancel

fn Input.event(self) -> Event {
  match self {
    :move(y) => :move(point(5, y))
    :press(y) => :press(point(5, y))
    :release(y) => :release(point(5, y))
    :wheel(x, y) => wheel(x, y)
    :leave => :leave
    :cancel => :cancel
  }
}

// Delivers the input to a new interface that declares this scene in every frame.
fn frames_of(arrivals: [Arrival<Input>], scene: [Part]) -> List<Seen> {
  var ui = Ui<Int>.new(), frames = List<Seen>()
  converted = arrivals.map(it => Arrival { input: it.input.event(), frames_after: it.frames_after })
  deliver(edit ui, converted, (edit running, events) => {
    seen = show(edit running, events, scene)
    frames.push(seen)
    seen.report
  })

  frames
}

test "a press lands on the row that the wheels before it scrolled to" (
  arrivals: List<Arrival<Input>>,
) {
  step = each(1, 7)
  var expected = List<Int>(), scrolled = 0, pointer: Int? = none
  for arrival in arrivals {
    if arrival.input is :move(y) | :press(y) | :release(y) { pointer = y }
    if arrival.input is :leave { pointer = none }
    if pointer is some(y) and y < 10 {
      if arrival.input is :wheel(_, distance) { scrolled = (scrolled + distance).clamp(0, 40) }

      // With a step of 7, the last two stops are 35 and the limit.
      top_row = if step == 7 and scrolled >= 38 { 40 } else { (scrolled + step / 2) / step * step }
      if arrival.input is :press(_) { expected.push(top_row + y) }
    }
  }

  rows = List.filled_by(50, n => Part.control(Control { name: "{n}", rect: rect(0, n, 10, 1) }))
  scene = [list(rect(0, 0, 10, 10), extent(10, 50), extent(1, step), parts: rows)]
  var pressed = List<Int>()
  for seen in frames_of(arrivals, scene) {
    for index, row in seen.controls {
      if row.was_pressed { pressed.push(index) }
    }
  }

  expect pressed == expected
}

// A region whose limit is (21, 21), partly hidden by a page whose limit is (3, 8).
fn nested(step: Extent, parts: [Part] = []) -> List<Part> {
  inner = list(rect(2, 4, 9, 9), extent(30, 30), step, parts: parts)
  viewport = rect(0, 1, 10, 10)
  [:region(Region { name: "page", viewport, content: extent(13, 18), parts: [inner] })]
}

fn plus(a: Offset, b: Offset) -> Offset { offset(a.x + b.x, a.y + b.y) }

test "no distance is lost or doubled, and nothing hidden responds" (
  arrivals: List<Arrival<Input>>,
) {
  // This fills the content and more, so only the viewports limit it.
  canvas = Part.control(Control { name: "canvas", rect: rect(-99, -99, 999, 999) })

  var moved = offset(0, 0), unused = offset(0, 0), drawn = List<Rect>()
  for seen in frames_of(arrivals, nested(extent(1, 1), [canvas])) {
    (outer, inner) = (seen.views[0], seen.views[1])
    expect 0 <= outer.offset.x <= 3 and 0 <= outer.offset.y <= 8
    expect 0 <= inner.offset.x <= 21 and 0 <= inner.offset.y <= 21
    if seen.controls[0].is_hovered or seen.controls[0].was_pressed {
      expect seen.pointer is some(here) and drawn.all(each => each.contains(here))
    }

    moved = plus(outer.offset, inner.offset)
    unused = plus(unused, seen.report.unused_wheel)
    drawn = [rect(0, 1, 10, 10), rect(outer.corner.x + 2, outer.corner.y + 4, 9, 9)]
  }

  var came_in = offset(0, 0)
  for arrival in arrivals {
    if arrival.input is :wheel(x, y) { came_in = plus(came_in, offset(x, y)) }
  }

  expect plus(moved, unused) == came_in
}

test "a step cuts no row, and loses no distance, however small the wheels" (
  step: (Small, Small),
  arrivals: List<Arrival<Input>>,
) {
  stepped = frames_of(arrivals, nested(extent(step.0, step.1)))
  free = frames_of(arrivals, nested(extent(1, 1)))
  expect stepped.size == free.size
  for at, it in stepped {
    expect it.views[0].offset == free[at].views[0].offset
    expect it.report.unused_wheel == free[at].report.unused_wheel

    (inner, unrounded) = (it.views[1].offset, free[at].views[1].offset)
    axes = [(inner.x, unrounded.x, step.0), (inner.y, unrounded.y, step.1)]
    for (shown, exact, declared) in axes {
      size = if 1 < declared <= 9 { declared } else { 1 }
      expect shown == 21 or shown % size == 0

      // The stops on either side are further from where the wheels left it, or as far and higher.
      before = (shown - 1) / size * size
      after = min(shown + size, 21)
      expect shown == 0 or shown - exact < exact - before
      expect shown == 21 or exact - shown <= after - exact
    }
  }
}
