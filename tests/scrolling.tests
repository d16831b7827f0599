// The harms that scrolling must never do, tested without the model.
import widgets { Event, Extent, Offset, Point, Rect, Ui }
import ./helpers { Arrival, deliver, extent, offset, point, rect, wheel }

type Small = Int where -40 <= it <= 40
type Place = Int where 0 <= it <= 11
type Input = move(Place) | press(Place) | release(Place) | wheel(Small, Small) | leave | cancel

fn Input.event(self) -> Event {
  match self {
    :move(y) => :move(point(5, y))
    :press(y) => :press(point(5, y))
    :release(y) => :release(point(5, y))
    :wheel(x, y) => wheel(x, y)
    :leave => :leave
    :cancel => :cancel
  }
}

fn as_events(arrivals: [Arrival<Input>]) -> List<Arrival<Event>> {
  arrivals.map(it => Arrival { input: it.input.event(), frames_after: it.frames_after })
}

test "a press lands on the row that the wheels before it scrolled to" (
  arrivals: List<Arrival<Input>>,
) {
  step = each(1, 7)
  var expected = List<Int>(), scrolled = 0, pointer: Int? = none
  for arrival in arrivals {
    if arrival.input is :move(y) | :press(y) | :release(y) { pointer = y }
    if arrival.input is :leave { pointer = none }
    if pointer is some(y) and y < 10 {
      if arrival.input is :wheel(_, distance) { scrolled = (scrolled + distance).clamp(0, 40) }

      // With a step of 7, the last two stops are 35 and the limit.
      top_row = if step == 7 and scrolled >= 38 { 40 } else { (scrolled + step / 2) / step * step }
      if arrival.input is :press(_) { expected.push(top_row + y) }
    }
  }

  var pressed = List<Int>()
  var ui = Ui<Int>.new()
  deliver(edit ui, as_events(arrivals), (edit running, events) => {
    running.frame(events, (edit frame) => {
      frame.region(
        "list",
        rect(0, 0, 10, 10),
        extent(10, 50),
        step: extent(1, step),
        (edit list, _) => {
          for row in 0..50 {
            if list.control("{row}", rect(0, row, 10, 1)).was_pressed { pressed.push(row) }
          }
        },
      )
    })
  })

  expect pressed == expected
}

fn plus(a: Offset, b: Offset) -> Offset { offset(a.x + b.x, a.y + b.y) }

test "no distance is lost or doubled, and nothing hidden responds" (
  arrivals: List<Arrival<Input>>,
) {
  var moved = offset(0, 0), unused = offset(0, 0), drawn = List<Rect>()
  var ui = Ui<Int>.new()
  deliver(edit ui, as_events(arrivals), (edit running, events) => {
    report = running.frame(events, (edit frame) => {
      frame.region("page", rect(0, 1, 10, 10), extent(13, 18), (edit page, outer) => {
        page.region("inner", rect(2, 4, 9, 9), extent(30, 30), (edit inner, view) => {
          expect 0 <= outer.offset.x <= 3 and 0 <= outer.offset.y <= 8
          expect 0 <= view.offset.x <= 21 and 0 <= view.offset.y <= 21
          moved = plus(outer.offset, view.offset)

          // This fills the content and more, so only the viewports limit it.
          it = inner.control("canvas", rect(-99, -99, 999, 999))
          if it.is_hovered or it.was_pressed {
            expect inner.pointer() is some(here) and drawn.all(each => each.contains(here))
          }

          drawn = [rect(0, 1, 10, 10), rect(outer.corner.x + 2, outer.corner.y + 4, 9, 9)]
        })
      })
    })

    unused = plus(unused, report.unused_wheel)
    report
  })

  var came_in = offset(0, 0)
  for arrival in arrivals {
    if arrival.input is :wheel(x, y) { came_in = plus(came_in, offset(x, y)) }
  }

  expect plus(moved, unused) == came_in
}

// What a frame showed of an inner region with this step, and what it passed outward.
data Passed { inner: Offset, page: Offset, unused: Offset }

fn frames_with(step: Extent, arrivals: [Arrival<Input>]) -> List<Passed> {
  var frames = List<Passed>()
  var ui = Ui<Int>.new()
  deliver(edit ui, as_events(arrivals), (edit running, events) => {
    var offsets = (offset(0, 0), offset(0, 0))
    report = running.frame(events, (edit frame) => {
      frame.region("page", rect(0, 1, 10, 10), extent(13, 18), (edit page, outer) => {
        page.region("inner", rect(2, 4, 9, 9), extent(30, 30), step: step, (edit _, view) => {
          offsets = (view.offset, outer.offset)
        })
      })
    })

    frames.push(Passed { inner: offsets.0, page: offsets.1, unused: report.unused_wheel })
    report
  })

  frames
}

test "a step cuts no row, and loses no distance, however small the wheels" (
  step: (Small, Small),
  arrivals: List<Arrival<Input>>,
) {
  stepped = frames_with(extent(step.0, step.1), arrivals)
  free = frames_with(extent(1, 1), arrivals)
  expect stepped.size == free.size
  for at, it in stepped {
    expect it.page == free[at].page and it.unused == free[at].unused
    axes = [(it.inner.x, free[at].inner.x, step.0), (it.inner.y, free[at].inner.y, step.1)]
    for (shown, exact, declared) in axes {
      size = if 1 < declared <= 9 { declared } else { 1 }
      expect shown == 21 or shown % size == 0

      // The stops on either side are further from where the wheels left it, or as far and higher.
      before = (shown - 1) / size * size
      after = min(shown + size, 21)
      expect shown == 0 or shown - exact < exact - before
      expect shown == 21 or exact - shown <= after - exact
    }
  }
}
