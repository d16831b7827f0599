import widgets { Drag, Event, Id, Ui }
import ./helpers { Control, click, extent, offset, point, rect, wheel }
import ./scenes { Part, Region, free_list, list, play, show }

test "the wheel scrolls the region under the pointer, and the rest is reported" {
  batches: List<List<Event>> = [
    [:move(point(5, 5)), wheel(0, 25)],
    [],
    [],
    [wheel(0, 100), wheel(0, -10)],
    [:move(point(5, 35)), wheel(0, 7)],
  ]

  frames = play(batches, [free_list()])
  expect frames.map(it => it.offset().y) == [25, 25, 25, 60, 60]
  expect frames[0].views[0].corner == offset(0, -25)
  expect frames.map(it => it.hovered()) == ["list/r0", "list/r3", "list/r3", "list/r3", ""]
  expect frames.map(it => it.report.needs_frame) == [true, true, false, true, true]
  expect frames.map(it => it.report.unused_wheel.y) == [0, 0, 0, 55, 7]
}

test "wheels keep their place among clicks" {
  burst = click(point(5, 5)) + click(point(5, 15)) + [wheel(0, 20)] + click(point(5, 15))
  frames = play([burst] + List.filled(9, List<Event>()), [free_list()])
  expect frames.map(it => it.controls.find_where(row => row.was_pressed))
    == [0, none, none, 1, none, none, none, 3, none, none]
  expect frames.map(it => it.controls.find_where(row => row.was_clicked))
    == [none, 0, none, none, 1, none, none, none, 3, none]
  expect frames.map(it => it.offset().y) == [0, 0, 0, 0, 0, 0, 20, 20, 20, 20]
  expect frames.find_where(it => not it.report.needs_frame) == 9
}

test "what an inner region can't use passes outward, on each axis" {
  inner = Region { name: "inner", viewport: rect(0, 20, 50, 40), content: extent(50, 60) }
  outer = Region {
    name: "page",
    viewport: rect(10, 10, 100, 50),
    content: extent(130, 200),
    parts: [:region(inner)],
  }

  frames = play([[], [:move(point(15, 35)), wheel(40, 45)]], [:region(outer)])
  expect frames[0].views[1].corner == offset(10, 30)
  expect frames[0].views[1].visible == rect(10, 30, 50, 30)
  expect frames[1].offsets() == [offset(30, 25), offset(0, 20)]
  expect frames[1].report.unused_wheel == offset(10, 0)
  expect frames[1].views.all(view => view.corner == offset(-20, -15))
  expect frames[1].views[1].visible == rect(10, 10, 20, 35)
}

test "a control that covers a region keeps the wheel from it" {
  parts: List<Part> = [
    :control(Control { name: "high", rect: rect(0, 0, 40, 100), layer: 9 }),
    :control(Control { name: "low", rect: rect(0, 0, 60, 100), layer: -9 }),
  ]

  scene: List<Part> = [
    :control(Control { name: "dialog", rect: rect(0, 0, 20, 20), layer: 2 }),
    :region(Region {
      name: "list",
      viewport: rect(0, 0, 100, 30),
      content: extent(100, 100),
      layer: 1,
      parts,
    }),
    :control(Control { name: "behind", rect: rect(0, 0, 100, 100) }),
  ]

  moves =
    [point(30, 5), point(50, 5), point(90, 5), point(30, 35)].map(to => copy [Event.move(to)][..])
  frames = play([[Event.move(point(5, 5)), wheel(0, 10)]] + moves, scene)
  expect frames.map(it => it.hovered()) == ["dialog", "list/high", "list/low", "list", "behind"]
  expect frames[0].offsets() == [offset(0, 0)] and frames[0].report.unused_wheel == offset(0, 10)
}

test "the wheel scrolls during a hold, and a slow release is judged by what it showed" {
  here = point(5, 5)
  frames = play([[:press(here)], [wheel(0, 40)], [:release(here)]], [free_list()])
  expect frames[1].offsets() == [offset(0, 40)] and frames[1].controls[0].is_held
  expect frames[1].controls[0].drag == Drag { origin: here, position: here, step: offset(0, 0) }
  expect frames[2].controls[0].was_released and not frames[2].controls[0].was_clicked
  expect frames[2].hovered() == "list/r4"
}

test "a quick release is judged by the press's layout, even behind a wheel" {
  here = point(5, 5)
  frames = play([[:press(here), wheel(0, 40), :release(here)], [], []], [free_list()])
  expect frames.map(it => it.controls[0].was_pressed) == [true, false, false]
  expect frames.map(it => it.offset().y) == [0, 40, 40]
  expect frames.map(it => it.controls[0].was_clicked) == [false, false, true]
}

test "a duplicate region is reported twice, and doesn't take the wheel" {
  twins = [free_list(), list(rect(0, 50, 100, 30), step: extent(1, 1), parts: [])]
  frames = play([[:move(point(5, 5)), wheel(0, 10)], [:move(point(5, 55)), wheel(0, 10)]], twins)
  id = Id.of(["list"])
  expect frames.all(it => it.report.duplicates == [:control(id), :scope(id)])
  expect frames.all(it => it.offsets() == [offset(0, 10), offset(0, 0)])
  expect frames[1].hovered() == "" and frames[1].report.unused_wheel == offset(0, 10)
}

test "wheels share a frame across whatever gets none, and each happens where it arrived" {
  early: List<Event> = [wheel(0, 1), :move(point(5, 5)), wheel(0, 2), :leave, wheel(0, 4), :cancel]
  late: List<Event> = [:release(point(6, 6)), wheel(0, 8), :move(point(7, 7))]
  frames = play([early + late, []], [free_list()])
  expect frames[0].offsets() == [offset(0, 10)] and frames[0].report.unused_wheel == offset(0, 5)
  expect frames.map(it => it.pointer) == [point(6, 6), point(7, 7)]
}

test "a wheel waits for the first layout" {
  var ui = Ui<Int>.new()
  first = show(edit ui, [:move(point(5, 5)), wheel(0, 10)], [free_list()])
  expect first.offsets() == [offset(0, 0)] and first.report.unused_wheel == offset(0, 0)
  expect first.report.needs_frame and show(edit ui, [], [free_list()]).offsets() == [offset(0, 10)]
}

test "a jump overrides the wheel of its frame" {
  var ui = Ui<Int>.new()
  _ = show(edit ui, [:move(point(5, 5))], [free_list()])
  jumped = show(edit ui, [wheel(0, 100)], [free_list(offset(0, 3))])
  expect jumped.offsets() == [offset(0, 3)] and jumped.report.unused_wheel == offset(0, 30)
}

test "a wheel moves a region that its frame leaves out, but doesn't keep it in use" {
  (frames_away, expected) = each((1, 10), (2, 0))
  var ui = Ui<Int>.new(1)
  _ = show(edit ui, [:move(point(5, 5))], [free_list()])
  expect show(edit ui, [wheel(0, 10)], []).report.unused_wheel == offset(0, 0)
  if frames_away == 2 { _ = show(edit ui, [], []) }
  expect show(edit ui, [], [free_list()]).offsets() == [offset(0, expected)]
}

test "the unused distance may be more than 32 bits" {
  (least, most) = (-(1 << 31), (1 << 31) - 1)
  frames = play([[Event.move(point(5, 5))] + List.filled(1_000, wheel(least, most))], [free_list()])
  expect frames[0].report.unused_wheel == offset(1_000 * least, 1_000 * most - 70)
}
