// Which steps count, by their size and the viewport's, and that no size puts content out of reach.
import widgets { Event, Id, Offset, Ui }
import ../helpers { Control, extent, offset, point, rect, wheel }
import ./generated { Declared, corner_wheel }
import ./scenes { Part, jump, jumped_to, list, offsets_of, page, show, started }

test "there's no step by default, and a new one applies at once" {
  var ui = started()
  _ = ui.frame([], (edit frame) => {
    (viewport, content) = (rect(0, 0, 100, 35), extent(100, 100))
    view = frame.region("list", viewport, content, jump_to: offset(0, 27), (edit _, it) => it)
    expect view.offset == offset(0, 27)
  })

  expect show(edit ui, []).offset() == offset(0, 30)
  expect show(edit ui, [], [list(step: extent(1, 15))]).offset() == offset(0, 30)
}

test "each axis has its own step, and one of 1 or less is none" {
  (step, jump_to, expected) = each(
    (extent(25, 0), offset(60, 27), offset(50, 27)),
    (extent(-5, 1), offset(60, 27), offset(60, 27)),
    (extent(500, 10), offset(199, 27), offset(199, 20)),
    (extent(500, 10), offset(200, 27), offset(200, 20)),
  )

  expect offsets_of([list(content: extent(300, 100), step: step, jump_to: jump_to)]) == [expected]
}

test "a step that's larger than the viewport counts as none, for that declaration" {
  buttons = List.filled_by(3, n => Part.control(Control {
    name: "b{n}",
    rect: rect(0, 50 * n + 40, 80, 10),
  }))

  turns: List<(List<Event>, Int)> = [
    ([], 35),
    ([:move(point(5, 25)), wheel(0, 20)], 35),
    ([], 35),
    ([], 50),
    ([], 49),
  ]

  var ui = Ui<Int>.new()
  frames = turns.map(((events, height)) => {
    viewport = rect(0, 0, 100, height)
    show(edit ui, events, [list(viewport, extent(100, 150), extent(1, 50), parts: buttons)])
  })

  expect frames.map(it => it.offset().y) == [0, 20, 20, 0, 20]
  expect frames[2].report.hovered == Id.of(["list", "b0"])
}

test "each axis's step is measured against its own side of the viewport, and an equal one counts" {
  (width, x) = each((101, 199), (100, 100))
  wide = list(content: extent(300, 100), step: extent(width, 10), jump_to: offset(199, 27))
  expect offsets_of([wide]) == [offset(x, 20)]
}

test "a step counts even where an enclosing viewport is smaller" {
  var ui = Ui<Int>.new()
  view = show(edit ui, [], [page(jump(29), rect(0, 0, 100, 5))]).views[1]
  expect view.offset == offset(0, 20) and view.visible.height == 5
}

test "the largest and the least steps work in the largest content" {
  (least, most) = (-(1 << 31), (1 << 31) - 1)
  (viewport, content, step) = (rect(0, 0, 0, 0), extent(most, most), extent(least, most))
  expect offsets_of([most - 1, most].map(to => list(viewport, content, step, offset(to, to))))
    == [offset(most - 1, most - 1), offset(most, most)]
}

test "a step as large as a viewport counts in the largest content" {
  (size, most) = ((1 << 30) - 1, (1 << 31) - 1)
  (viewport, content, step) = (rect(0, 0, size, size), extent(most, most), extent(size, size))
  scene = [list(viewport, content, step)]
  var ui = jumped_to(0)
  expect show(edit ui, [], [list(viewport, content, step, offset(most, size - 1))]).offset()
    == offset(size + 1, 0)
  expect show(edit ui, [wheel(-1, size / 2)], scene).offset() == offset(size, 0)
  expect show(edit ui, [wheel(most, 1)], scene).offset() == offset(size + 1, size)
}

test "the wheel brings every point of the content into a viewport that isn't empty" (it: Declared) {
  if it.x.viewport <= 0 or it.y.viewport <= 0 { return }

  // This crosses the content at each height in turn, as one reads a page.
  var ui = Ui<Int>.new(), offsets = Set<Offset>()
  offsets.add(show(edit ui, [], it.scene()).offset())
  for _ in 0..max(it.y.content, 0) {
    for _ in 0..max(it.x.content, 0) {
      offsets.add(show(edit ui, corner_wheel(1, 0), it.scene()).offset())
    }

    offsets.add(show(edit ui, corner_wheel(-40, 1), it.scene()).offset())
  }

  for x in 0..max(it.x.content, 0) {
    for y in 0..max(it.y.content, 0) {
      expect offsets.any(at => rect(at.x, at.y, it.x.viewport, it.y.viewport).contains(point(x, y)))
    }
  }
}
