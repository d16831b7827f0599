// Where a wheel's distance goes: to which region, then outward, and at last into `unused_wheel`.
import widgets { Event, Id, Offset, Rect }
import ../helpers { Arrival, Control, extent, offset, point, rect, wheel }
import ./generated { Input, frames_of, nested }
import ./scenes { Part, Region, free_list, list, page, play }

test "the wheel scrolls the region under the pointer, and the rest is reported" {
  batches: List<List<Event>> = [
    [:move(point(5, 5)), wheel(0, 25)],
    [],
    [],
    [wheel(0, 100), wheel(0, -10)],
    [:move(point(5, 35)), wheel(0, 7)],
  ]

  frames = play(batches, [free_list()])
  expect frames.map(it => it.offset().y) == [25, 25, 25, 60, 60]
  expect frames[0].views[0].corner == offset(0, -25)
  expect frames.map(it => it.hovered()) == ["list/r0", "list/r3", "list/r3", "list/r3", ""]
  expect frames.map(it => it.report.needs_frame) == [true, true, false, true, true]
  expect frames.map(it => it.report.unused_wheel.y) == [0, 0, 0, 55, 7]
}

test "what an inner region can't use passes outward, on each axis" {
  inner = Region { name: "inner", viewport: rect(0, 20, 50, 40), content: extent(50, 60) }
  outer = Region {
    name: "page",
    viewport: rect(10, 10, 100, 50),
    content: extent(130, 200),
    parts: [:region(inner)],
  }

  frames = play([[], [:move(point(15, 35)), wheel(40, 45)]], [:region(outer)])
  expect frames[0].views[1].corner == offset(10, 30)
  expect frames[0].views[1].visible == rect(10, 30, 50, 30)
  expect frames[1].offsets() == [offset(30, 25), offset(0, 20)]
  expect frames[1].report.unused_wheel == offset(10, 0)
  expect frames[1].views.all(view => view.corner == offset(-20, -15))
  expect frames[1].views[1].visible == rect(10, 10, 20, 35)
}

test "what a list with a step can't use passes outward" {
  seen = play([[:move(point(5, 5)), wheel(0, 80)]], [page(list())])[0]
  expect seen.offsets() == [offset(0, 15), offset(0, 65)]
  expect seen.report.unused_wheel == offset(0, 0)
  expect seen.views[1].corner == offset(0, -80) and seen.views[1].visible == rect(0, 0, 100, 20)
}

test "a list that's shown at 0 uses up its part of a row before it reports any distance" {
  frames = play([[:move(point(5, 5)), wheel(0, 5)], [wheel(0, -8)]])
  expect frames.all(it => it.offset() == offset(0, 0))
  expect frames.map(it => it.report.unused_wheel.y) == [0, -3]
}

test "a control that covers a region keeps the wheel from it" {
  parts: List<Part> = [
    :control(Control { name: "high", rect: rect(0, 0, 40, 100), layer: 9 }),
    :control(Control { name: "low", rect: rect(0, 0, 60, 100), layer: -9 }),
  ]

  scene: List<Part> = [
    :control(Control { name: "dialog", rect: rect(0, 0, 20, 20), layer: 2 }),
    :region(Region {
      name: "list",
      viewport: rect(0, 0, 100, 30),
      content: extent(100, 100),
      layer: 1,
      parts,
    }),
    :control(Control { name: "behind", rect: rect(0, 0, 100, 100) }),
  ]

  moves =
    [point(30, 5), point(50, 5), point(90, 5), point(30, 35)].map(to => copy [Event.move(to)][..])
  frames = play([[Event.move(point(5, 5)), wheel(0, 10)]] + moves, scene)
  expect frames.map(it => it.hovered()) == ["dialog", "list/high", "list/low", "list", "behind"]
  expect frames[0].offsets() == [offset(0, 0)] and frames[0].report.unused_wheel == offset(0, 10)
}

test "a duplicate region is reported twice, and doesn't take the wheel" {
  twins = [free_list(), list(rect(0, 50, 100, 30), step: extent(1, 1), parts: [])]
  frames = play([[:move(point(5, 5)), wheel(0, 10)], [:move(point(5, 55)), wheel(0, 10)]], twins)
  id = Id.of(["list"])
  expect frames.all(it => it.report.duplicates == [:control(id), :scope(id)])
  expect frames.all(it => it.offsets() == [offset(0, 10), offset(0, 0)])
  expect frames[1].hovered() == "" and frames[1].report.unused_wheel == offset(0, 10)
}

test "the unused distance may be more than 32 bits" {
  (least, most) = (-(1 << 31), (1 << 31) - 1)
  frames = play([[Event.move(point(5, 5))] + List.filled(1_000, wheel(least, most))], [free_list()])
  expect frames[0].report.unused_wheel == offset(1_000 * least, 1_000 * most - 70)
}

fn plus(a: Offset, b: Offset) -> Offset { offset(a.x + b.x, a.y + b.y) }

test "no distance is lost or doubled, and nothing hidden responds" (
  arrivals: List<Arrival<Input>>,
) {
  // This fills the content and more, so only the viewports limit it.
  canvas = Part.control(Control { name: "canvas", rect: rect(-99, -99, 999, 999) })

  var moved = offset(0, 0), unused = offset(0, 0), drawn = List<Rect>()
  for seen in frames_of(arrivals, nested(extent(1, 1), [canvas])) {
    (outer, inner) = (seen.views[0], seen.views[1])
    expect 0 <= outer.offset.x <= 3 and 0 <= outer.offset.y <= 8
    expect 0 <= inner.offset.x <= 21 and 0 <= inner.offset.y <= 21
    if seen.controls[0].is_hovered or seen.controls[0].was_pressed {
      expect seen.pointer is some(here) and drawn.all(each => each.contains(here))
    }

    moved = plus(outer.offset, inner.offset)
    unused = plus(unused, seen.report.unused_wheel)
    drawn = [rect(0, 1, 10, 10), rect(outer.corner.x + 2, outer.corner.y + 4, 9, 9)]
  }

  var came_in = offset(0, 0)
  for arrival in arrivals {
    if arrival.input is :wheel(x, y) { came_in = plus(came_in, offset(x, y)) }
  }

  expect plus(moved, unused) == came_in
}
