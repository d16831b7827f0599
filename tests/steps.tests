import widgets { Event, Id, Ui }
import ./helpers { Control, extent, offset, point, rect, wheel }
import ./scenes { Part, Seen, jump, jumped_to, list, offsets_of, page, play, show, started }

test "three rows' distance moves three rows" {
  frames = play([[:move(point(5, 5)), wheel(0, 30)], [], [wheel(0, -20)]])
  expect frames[0].offset() == offset(0, 30) and frames[0].views[0].corner == offset(0, -30)
  expect frames[1].report.hovered == Id.of(["list", "r3"])
  expect frames[2].offset() == offset(0, 10)
}

test "the wheel reaches both ends, and the last row is seen whole" {
  frames = play([[:move(point(5, 5)), wheel(0, 100)], [:move(point(5, 34))], [wheel(0, -100)]])
  expect frames[0].offset() == offset(0, 65) and frames[0].report.unused_wheel == offset(0, 35)
  expect frames[1].report.hovered == Id.of(["list", "r9"])
  expect frames[2].offset() == offset(0, 0) and frames[2].report.unused_wheel == offset(0, -35)
}

test "a jump is shown at the multiple below, or at the limit" {
  expect offsets_of([29, 30, 64, 65, 999, -4].map(y => jump(y)))
    == [20, 30, 60, 65, 65, 0].map(y => offset(0, y))
}

test "a press goes by the offset that's shown" {
  var ui = started()
  jumped = show(edit ui, [], [jump(29)])
  pressed = show(edit ui, [:press(point(5, 5)), :release(point(5, 5))])
  clicked = show(edit ui, [])
  expect [jumped, pressed, clicked].all(it => it.offset() == offset(0, 20))
  expect pressed.controls[2].was_pressed and clicked.controls[2].was_clicked
}

test "an offset that's no longer the limit is shown at the nearest stop" {
  lists = [jump(999), list(content: extent(100, 120)), list(content: extent(100, 80))]
  expect offsets_of(lists) == [offset(0, 65), offset(0, 60), offset(0, 45)]
  expect offsets_of([jump(999), list(viewport: rect(0, 0, 100, 32))])[1] == offset(0, 68)
  expect offsets_of([jump(999), list(viewport: rect(0, 0, 100, 30))])[1] == offset(0, 60)
}

test "there's no step by default, and a new one applies at once" {
  var ui = started()
  _ = ui.frame([], (edit frame) => {
    (viewport, content) = (rect(0, 0, 100, 35), extent(100, 100))
    view = frame.region("list", viewport, content, jump_to: offset(0, 27), (edit _, it) => it)
    expect view.offset == offset(0, 27)
  })

  expect show(edit ui, []).offset() == offset(0, 30)
  expect show(edit ui, [], [list(step: extent(1, 15))]).offset() == offset(0, 30)
}

test "each axis has its own step, and one of 1 or less is none" {
  (step, jump_to, expected) = each(
    (extent(25, 0), offset(60, 27), offset(50, 27)),
    (extent(-5, 1), offset(60, 27), offset(60, 27)),
    (extent(500, 10), offset(199, 27), offset(199, 20)),
    (extent(500, 10), offset(200, 27), offset(200, 20)),
  )

  expect offsets_of([list(content: extent(300, 100), step: step, jump_to: jump_to)]) == [expected]
}

test "a step that's larger than the viewport counts as none, for that declaration" {
  buttons = List.filled_by(3, n => Part.control(Control {
    name: "b{n}",
    rect: rect(0, 50 * n + 40, 80, 10),
  }))

  turns: List<(List<Event>, Int)> = [
    ([], 35),
    ([:move(point(5, 25)), wheel(0, 20)], 35),
    ([], 35),
    ([], 50),
    ([], 49),
  ]

  var ui = Ui<Int>.new()
  frames = turns.map(((events, height)) => {
    viewport = rect(0, 0, 100, height)
    show(edit ui, events, [list(viewport, extent(100, 150), extent(1, 50), parts: buttons)])
  })

  expect frames.map(it => it.offset().y) == [0, 20, 20, 0, 20]
  expect frames[2].report.hovered == Id.of(["list", "b0"])
}

test "each axis's step is measured against its own side of the viewport, and an equal one counts" {
  (width, x) = each((101, 199), (100, 100))
  wide = list(content: extent(300, 100), step: extent(width, 10), jump_to: offset(199, 27))
  expect offsets_of([wide]) == [offset(x, 20)]
}

test "a step counts even where an enclosing viewport is smaller" {
  var ui = Ui<Int>.new()
  view = show(edit ui, [], [page(jump(29), rect(0, 0, 100, 5))]).views[1]
  expect view.offset == offset(0, 20) and view.visible.height == 5
}

test "what a list with a step can't use passes outward" {
  seen = play([[:move(point(5, 5)), wheel(0, 80)]], [page(list())])[0]
  expect seen.offsets() == [offset(0, 15), offset(0, 65)]
  expect seen.report.unused_wheel == offset(0, 0)
  expect seen.views[1].corner == offset(0, -80) and seen.views[1].visible == rect(0, 0, 100, 20)
}

test "wheels of less than a row add up, across idle frames, and none passes outward" {
  var ui = Ui<Int>.new(), shown = List<Int>()
  scene = [page(list())]
  _ = show(edit ui, [:move(point(5, 5))], scene)
  for distance in [4, 4, 4, 4, 4, -1, -9, -9, -1] {
    seen = show(edit ui, [wheel(0, distance)], scene)
    expect seen.views[0].offset == offset(0, 0) and seen.report.unused_wheel == offset(0, 0)
    expect show(edit ui, [], scene).views[1].offset == seen.views[1].offset
    shown.push(seen.views[1].offset.y)
  }

  expect shown == [0, 10, 10, 20, 20, 20, 10, 0, 0]
}

// What frames show that have one wheel each.
fn turn(edit ui: Ui<Int>, distances: [Int]) -> List<Seen> {
  distances.map(y => show(edit ui, [wheel(0, y)]))
}

test "a brush of the trackpad doesn't give a click to another row" {
  var ui = jumped_to(30)
  brushed = show(edit ui, [wheel(0, -1), :press(point(5, 5)), :release(point(5, 5))])
  pressed = show(edit ui, [])
  clicked = show(edit ui, [])
  expect [brushed, pressed, clicked].all(it => it.offset() == offset(0, 30))
  expect pressed.controls[3].was_pressed and clicked.controls[3].was_clicked
}

test "the nearest stop is shown, and the lower one in a tie" {
  var ui = jumped_to(30)
  frames = turn(edit ui, [-1, 1, -4, -1, 1, 9, 1])
  expect frames.map(it => it.offset()) == [30, 30, 30, 20, 30, 30, 40].map(y => offset(0, y))
  expect frames.all(it => it.report.unused_wheel == offset(0, 0))
}

test "the limit is a stop like any other, however near the last multiple" {
  var ui = jumped_to(999)
  frames = turn(edit ui, [0, -2, -1, 5, -10])
  expect frames.map(it => it.offset()) == [65, 65, 60, 65, 50].map(y => offset(0, y))
  expect frames.map(it => it.report.unused_wheel) == [0, 0, 0, 2, 0].map(y => offset(0, y))
}

test "the least wheels add up, even while the content grows" {
  growth = each(0, 10)
  var ui = jumped_to(0)
  for count in 1..=10 {
    shown = show(edit ui, [wheel(0, 1)], [list(content: extent(100, 100 + growth * count))])
    expect shown.offset() == offset(0, if count <= 5 { 0 } else { 10 })
  }

  var afresh = jumped_to(0)
  expect show(edit afresh, List.filled(10, wheel(0, 1))).offset() == offset(0, 10)
}

test "a list that's shown at 0 uses up its part of a row before it reports any distance" {
  frames = play([[:move(point(5, 5)), wheel(0, 5)], [wheel(0, -8)]])
  expect frames.all(it => it.offset() == offset(0, 0))
  expect frames.map(it => it.report.unused_wheel.y) == [0, -3]
}

test "a jump drops any part of a row, both a wheel's and its own" {
  var ui = started()
  _ = show(edit ui, [:move(point(5, 5)), wheel(0, 9)])
  expect show(edit ui, [], [jump(each(20, 29))]).offset() == offset(0, 20)
  expect show(edit ui, [wheel(0, 1)]).offset() == offset(0, 20)
}

test "wheels go on from where a jump was shown" {
  var ui = jumped_to(29)
  expect show(edit ui, [wheel(0, 1)]).offset() == offset(0, 20)
  expect show(edit ui, [wheel(0, 39)]).offset() == offset(0, 60)
}

test "a changed declaration goes on from where a jump was shown" {
  expect offsets_of([jump(29), list(content: extent(100, 60)), list(step: extent(1, 1))])
    == [20, 20, 20].map(y => offset(0, y))
}

test "dropping the step shows the offset that was kept" {
  var ui = jumped_to(20)
  expect show(edit ui, [wheel(0, 4)]).offset() == offset(0, 20)
  expect show(edit ui, [], [list(step: extent(0, 0))]).offset() == offset(0, 24)
}

test "the largest and the least steps work in the largest content" {
  (least, most) = (-(1 << 31), (1 << 31) - 1)
  (viewport, content, step) = (rect(0, 0, 0, 0), extent(most, most), extent(least, most))
  expect offsets_of([most - 1, most].map(to => list(viewport, content, step, offset(to, to))))
    == [offset(most - 1, most - 1), offset(most, most)]
}

test "a step as large as a viewport counts in the largest content" {
  (size, most) = ((1 << 30) - 1, (1 << 31) - 1)
  (viewport, content, step) = (rect(0, 0, size, size), extent(most, most), extent(size, size))
  scene = [list(viewport, content, step)]
  var ui = jumped_to(0)
  expect show(edit ui, [], [list(viewport, content, step, offset(most, size - 1))]).offset()
    == offset(size + 1, 0)
  expect show(edit ui, [wheel(-1, size / 2)], scene).offset() == offset(size, 0)
  expect show(edit ui, [wheel(most, 1)], scene).offset() == offset(size + 1, size)
}
