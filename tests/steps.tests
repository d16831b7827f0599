import widgets { Event, Extent, Frame, Id, Interaction, Offset, Rect, Report, Ui, View }
import ./helpers { extent, offset, point, rect, wheel }

// Ten rows, of which three and a half fit in the viewport, so the limit is (0, 65).
data Rows {
  viewport: Rect = rect(0, 0, 100, 35),
  content: Extent = extent(100, 100),
  step: Extent = extent(1, 10),
  jump_to: Offset? = none,
}

fn jump(x: Int, y: Int) -> Rows { Rows { jump_to: offset(x, y) } }

data Seen { view: View, rows: List<Interaction> }

fn declare(edit frame: Frame<Int>, it: Rows) -> Seen {
  frame.region("list", it.viewport, it.content, 0, it.jump_to, it.step, (edit list, view) => {
    var rows = List<Interaction>()
    for n in 0..10 { rows.push(list.control("r{n}", rect(0, 10 * n, 80, 10))) }
    Seen { view, rows }
  })
}

data Shown { view: View, rows: List<Interaction>, report: Report }

fn show(edit ui: Ui<Int>, events: [Event], list: Rows = Rows {}) -> Shown {
  var seen: Seen? = none
  report = ui.frame(events, (edit frame) => { seen = declare(edit frame, list) })
  Seen { view, rows } = seen else panic("a frame calls its closure")
  Shown { view, rows, report }
}

// An interface that has run one frame with no input.
fn started() -> Ui<Int> {
  var ui = Ui<Int>.new()
  _ = show(edit ui, [])
  ui
}

fn play(frames: [List<Event>]) -> List<Shown> {
  var ui = started()
  frames.map(events => show(edit ui, events))
}

// The pointer is over the list, and a frame has jumped to this offset.
fn jumped_to(y: Int) -> Ui<Int> {
  var ui = started()
  _ = show(edit ui, [:move(point(5, 5))], jump(0, y))
  ui
}

// The offsets of frames that have no input, and declare these lists in turn.
fn offsets_of(lists: [Rows]) -> List<Offset> {
  var ui = started()
  lists.map(list => show(edit ui, [], list).view.offset)
}

// Runs a frame whose list lies inside a page, and returns the views of both.
fn show_page(edit ui: Ui<Int>, events: [Event]) -> (View, View, Report) {
  var views = List<View>()
  report = ui.frame(events, (edit frame) => {
    frame.region("page", rect(0, 0, 100, 50), extent(100, 200), (edit page, view) => {
      views = [view, declare(edit page, Rows {}).view]
    })
  })

  (views[0], views[1], report)
}

test "three rows' distance moves three rows" {
  frames = play([[:move(point(5, 5)), wheel(0, 30)], [], [wheel(0, -20)]])
  expect frames[0].view.offset == offset(0, 30) and frames[0].view.corner == offset(0, -30)
  expect frames[1].report.hovered == Id.of(["list", "r3"])
  expect frames[2].view.offset == offset(0, 10)
}

test "the wheel reaches both ends, and the last row is seen whole" {
  frames = play([[:move(point(5, 5)), wheel(0, 100)], [:move(point(5, 34))], [wheel(0, -100)]])
  expect frames[0].view.offset == offset(0, 65) and frames[0].report.unused_wheel == offset(0, 35)
  expect frames[1].report.hovered == Id.of(["list", "r9"])
  expect frames[2].view.offset == offset(0, 0) and frames[2].report.unused_wheel == offset(0, -35)
}

test "a jump is shown at the multiple below, or at the limit" {
  expect offsets_of([29, 30, 64, 65, 999, -4].map(y => jump(0, y)))
    == [20, 30, 60, 65, 65, 0].map(y => offset(0, y))
}

test "a press goes by the offset that's shown" {
  var ui = started()
  jumped = show(edit ui, [], jump(0, 29))
  pressed = show(edit ui, [:press(point(5, 5)), :release(point(5, 5))])
  clicked = show(edit ui, [])
  expect [jumped, pressed, clicked].all(it => it.view.offset == offset(0, 20))
  expect pressed.rows[2].was_pressed and clicked.rows[2].was_clicked
}

test "an offset that's no longer the limit is shown at the nearest stop" {
  lists = [jump(0, 999), Rows { content: extent(100, 120) }, Rows { content: extent(100, 80) }]
  expect offsets_of(lists) == [offset(0, 65), offset(0, 60), offset(0, 45)]
  expect offsets_of([jump(0, 999), Rows { viewport: rect(0, 0, 100, 32) }])[1] == offset(0, 68)
  expect offsets_of([jump(0, 999), Rows { viewport: rect(0, 0, 100, 30) }])[1] == offset(0, 60)
}

test "there's no step by default, and a new one applies at once" {
  var ui = started()
  _ = ui.frame([], (edit frame) => {
    Rows { viewport, content, .. } = Rows {}
    view = frame.region("list", viewport, content, jump_to: offset(0, 27), (edit _, it) => it)
    expect view.offset == offset(0, 27)
  })

  expect show(edit ui, []).view.offset == offset(0, 30)
  expect show(edit ui, [], Rows { step: extent(1, 15) }).view.offset == offset(0, 30)
}

test "each axis has its own step, and one of 1 or less is none" {
  (step, jump_to, expected) = each(
    (extent(25, 0), offset(60, 27), offset(50, 27)),
    (extent(-5, 1), offset(60, 27), offset(60, 27)),
    (extent(500, 10), offset(199, 27), offset(199, 20)),
    (extent(500, 10), offset(200, 27), offset(200, 20)),
  )

  expect offsets_of([Rows { content: extent(300, 100), step, jump_to }]) == [expected]
}

test "a step that's larger than the viewport counts as none, for that declaration" {
  var ui = Ui<Int>.new(), shown = List<Int>(), hovered = List<Id?>()
  frames: List<(List<Event>, Int)> = [
    ([], 35),
    ([:move(point(5, 25)), wheel(0, 20)], 35),
    ([], 35),
    ([], 50),
    ([], 49),
  ]
  for (events, height) in frames {
    report = ui.frame(events, (edit frame) => {
      viewport = rect(0, 0, 100, height)
      frame.region("list", viewport, extent(100, 150), step: extent(1, 50), (edit list, view) => {
        shown.push(view.offset.y)
        for n in 0..3 { list.control("b{n}", rect(0, 50 * n + 40, 80, 10)) }
      })
    })

    hovered.push(report.hovered)
  }

  expect shown == [0, 20, 20, 0, 20]
  expect hovered[2] == Id.of(["list", "b0"])
}

test "each axis's step is measured against its own side of the viewport, and an equal one counts" {
  (width, x) = each((101, 199), (100, 100))
  list = Rows { content: extent(300, 100), step: extent(width, 10), jump_to: offset(199, 27) }
  expect offsets_of([list]) == [offset(x, 20)]
}

test "a step counts even where an enclosing viewport is smaller" {
  var ui = Ui<Int>.new()
  _ = ui.frame([], (edit frame) => {
    frame.region("page", rect(0, 0, 100, 5), extent(100, 200), (edit page, _) => {
      view = declare(edit page, jump(0, 29)).view
      expect view.offset == offset(0, 20) and view.visible.height == 5
    })
  })
}

test "what a list with a step can't use passes outward" {
  var ui = Ui<Int>.new()
  _ = show_page(edit ui, [])
  (page, list, report) = show_page(edit ui, [:move(point(5, 5)), wheel(0, 80)])
  expect list.offset == offset(0, 65) and page.offset == offset(0, 15)
  expect report.unused_wheel == offset(0, 0)
  expect list.corner == offset(0, -80) and list.visible == rect(0, 0, 100, 20)
}

test "wheels of less than a row add up, across idle frames, and none passes outward" {
  var ui = Ui<Int>.new(), shown = List<Int>()
  _ = show_page(edit ui, [:move(point(5, 5))])
  for distance in [4, 4, 4, 4, 4, -1, -9, -9, -1] {
    (page, list, report) = show_page(edit ui, [wheel(0, distance)])
    expect page.offset == offset(0, 0) and report.unused_wheel == offset(0, 0)
    expect show_page(edit ui, []).1.offset == list.offset
    shown.push(list.offset.y)
  }

  expect shown == [0, 10, 10, 20, 20, 20, 10, 0, 0]
}

// What frames show that have one wheel each.
fn turn(edit ui: Ui<Int>, distances: [Int]) -> List<Shown> {
  distances.map(y => show(edit ui, [wheel(0, y)]))
}

test "a brush of the trackpad doesn't give a click to another row" {
  var ui = jumped_to(30)
  brushed = show(edit ui, [wheel(0, -1), :press(point(5, 5)), :release(point(5, 5))])
  pressed = show(edit ui, [])
  clicked = show(edit ui, [])
  expect [brushed, pressed, clicked].all(it => it.view.offset == offset(0, 30))
  expect pressed.rows[3].was_pressed and clicked.rows[3].was_clicked
}

test "the nearest stop is shown, and the lower one in a tie" {
  var ui = jumped_to(30)
  frames = turn(edit ui, [-1, 1, -4, -1, 1, 9, 1])
  expect frames.map(it => it.view.offset) == [30, 30, 30, 20, 30, 30, 40].map(y => offset(0, y))
  expect frames.all(it => it.report.unused_wheel == offset(0, 0))
}

test "the limit is a stop like any other, however near the last multiple" {
  var ui = jumped_to(999)
  frames = turn(edit ui, [0, -2, -1, 5, -10])
  expect frames.map(it => it.view.offset) == [65, 65, 60, 65, 50].map(y => offset(0, y))
  expect frames.map(it => it.report.unused_wheel) == [0, 0, 0, 2, 0].map(y => offset(0, y))
}

test "the least wheels add up, even while the content grows" {
  growth = each(0, 10)
  var ui = jumped_to(0)
  for count in 1..=10 {
    shown = show(edit ui, [wheel(0, 1)], Rows { content: extent(100, 100 + growth * count) })
    expect shown.view.offset == offset(0, if count <= 5 { 0 } else { 10 })
  }

  var afresh = jumped_to(0)
  expect show(edit afresh, List.filled(10, wheel(0, 1))).view.offset == offset(0, 10)
}

test "a list that's shown at 0 uses up its part of a row before it reports any distance" {
  frames = play([[:move(point(5, 5)), wheel(0, 5)], [wheel(0, -8)]])
  expect frames.all(it => it.view.offset == offset(0, 0))
  expect frames.map(it => it.report.unused_wheel.y) == [0, -3]
}

test "a jump drops any part of a row, both a wheel's and its own" {
  var ui = started()
  _ = show(edit ui, [:move(point(5, 5)), wheel(0, 9)])
  expect show(edit ui, [], jump(0, each(20, 29))).view.offset == offset(0, 20)
  expect show(edit ui, [wheel(0, 1)]).view.offset == offset(0, 20)
}

test "wheels go on from where a jump was shown" {
  var ui = jumped_to(29)
  expect show(edit ui, [wheel(0, 1)]).view.offset == offset(0, 20)
  expect show(edit ui, [wheel(0, 39)]).view.offset == offset(0, 60)
}

test "a changed declaration goes on from where a jump was shown" {
  expect offsets_of([jump(0, 29), Rows { content: extent(100, 60) }, Rows { step: extent(1, 1) }])
    == [20, 20, 20].map(y => offset(0, y))
}

test "dropping the step shows the offset that was kept" {
  var ui = jumped_to(20)
  expect show(edit ui, [wheel(0, 4)]).view.offset == offset(0, 20)
  expect show(edit ui, [], Rows { step: extent(0, 0) }).view.offset == offset(0, 24)
}

test "the largest and the least steps work in the largest content" {
  (least, most) = (-(1 << 31), (1 << 31) - 1)
  list = Rows { viewport: rect(0, 0, 0, 0), content: extent(most, most), step: extent(least, most) }
  expect offsets_of([most - 1, most].map(to => Rows { ..list, jump_to: offset(to, to) }))
    == [offset(most - 1, most - 1), offset(most, most)]
}

test "a step as large as a viewport counts in the largest content" {
  (step, most) = ((1 << 30) - 1, (1 << 31) - 1)
  viewport = rect(0, 0, step, step)
  list = Rows { viewport, content: extent(most, most), step: extent(step, step) }
  var ui = jumped_to(0)
  expect show(edit ui, [], Rows { ..list, jump_to: offset(most, step - 1) }).view.offset
    == offset(step + 1, 0)
  expect show(edit ui, [wheel(-1, step / 2)], list).view.offset == offset(step, 0)
  expect show(edit ui, [wheel(most, 1)], list).view.offset == offset(step + 1, step)
}
