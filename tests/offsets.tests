import widgets { Event, Id, Ui }
import ./helpers { Control, extent, offset, point, rect, wheel }
import ./scenes { Part, free_list, show }

test "an offset stays within each declaration's limits, and is retired as state is" {
  var ui = Ui<Int>.new(1)
  expect show(edit ui, [], [free_list()]).offset() == offset(0, 0)
  expect show(edit ui, [], [free_list(offset(0, 999))]).offset() == offset(0, 70)
  expect show(edit ui, [], [free_list(content: extent(100, 50))]).offset() == offset(0, 20)
  expect show(edit ui, [], [free_list()]).offset() == offset(0, 20)
  _ = show(edit ui, [], [])
  expect show(edit ui, [], [free_list()]).offset() == offset(0, 20)
  _ = show(edit ui, [], [])
  _ = show(edit ui, [], [])
  expect show(edit ui, [], [free_list()]).offset() == offset(0, 0)
}

// The harness passes every argument, so this is where their defaults are tried.
test "a region that's given no jump and no step is shown where the wheels left it, on both axes" {
  var ui = Ui<Int>.new()
  for count in 0..12 {
    events: List<Event> = if count == 0 { [:move(point(5, 5))] } else { [wheel(1, 3)] }
    _ = ui.frame(events, (edit frame) => {
      view = frame.region("list", rect(0, 0, 30, 30), extent(100, 100), (edit _, it) => it)
      expect view.offset == offset(count, 3 * count)
    })
  }
}

test "negative sizes count as 0" {
  (viewport, content, limit) = each((-5, 20, 20), (-5, -2, 0), (5, -20, 0), (5, 5, 0), (5, 6, 1))
  var ui = Ui<Int>.new()
  _ = ui.frame([], (edit frame) => {
    far = offset(Int.max_value(), Int.min_value())
    frame.region(
      "a",
      rect(1, 2, viewport, viewport),
      extent(content, content),
      0,
      far,
      (edit _, view) => {
        expect view.offset == offset(limit, 0) and view.corner == offset(1 - limit, 2)
        expect view.visible == rect(1, 2, max(viewport, 0), max(viewport, 0))
      },
    )
  })
}

test "the largest regions nest, and their far corners can be hovered" {
  (least, most) = (-(1 << 31), (1 << 31) - 1)
  var ui = Ui<Int>.new()
  for step in 0..2 {
    report = ui.frame([:move(point(least, least))], (edit frame) => {
      far = offset(most, most)
      frame.region("a", rect(least, least, 1, 1), extent(most, most), 0, far, (edit outer, _) => {
        outer.control("last", rect(most - 1, most - 1, Int.max_value(), Int.max_value()))
        outer.region("b", rect(least, least, 0, 0), extent(most, most), 0, far, (edit _, view) => {
          expect view.corner.x == least - (most - 1) + least - most
          expect view.visible.width == 0 and view.visible.height == 0
        })
      })
    })

    if step == 1 { expect report.hovered == Id.of(["a", "last"]) }
  }
}

// A plain control with the list's name.
fn namesake() -> Part { :control(Control { name: "list", rect: rect(0, 0, 9, 9) }) }

test "an offset is apart from the state with its name, and only a region keeps it in use" {
  var ui = Ui<Int>.new()
  _ = ui.frame([], (edit frame) => { frame.remember("list", 0) = 7 })
  expect show(edit ui, [], [free_list(offset(0, 20))]).offset() == offset(0, 20)
  expect ui.remembered(Id.of(["list"])) == 7

  _ = show(edit ui, [], [namesake()])
  expect show(edit ui, [], [free_list()]).offset() == offset(0, 0)
  expect ui.remembered(Id.of(["list"])) == 7
}

test "a region that repeats a control stays at (0, 0), and leaves the stored offset alone" {
  var ui = Ui<Int>.new()
  _ = show(edit ui, [], [free_list(offset(0, 20))])
  seen = show(edit ui, [], [namesake(), free_list(offset(0, 5), extent(100, 40))])
  expect seen.offset() == offset(0, 0)
  expect seen.report.duplicates == [:control(Id.of(["list"]))]
  expect show(edit ui, [], [free_list()]).offset() == offset(0, 20)
}

test "a region that only repeats a scope is reported, and scrolls" {
  var ui = Ui<Int>.new()
  report = ui.frame([], (edit frame) => {
    frame.scope("list", (edit _) => {})
    (viewport, content) = (rect(0, 0, 100, 30), extent(100, 100))
    view = frame.region("list", viewport, content, jump_to: offset(0, 5), (edit _, it) => it)
    expect view.offset == offset(0, 5)
  })

  expect report.duplicates == [:scope(Id.of(["list"]))]
}
