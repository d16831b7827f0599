// What offset a region keeps from frame to frame: its limits, its retirement and duplicates.
import widgets { Event, Id, Ui }
import ../helpers { Control, extent, offset, point, rect, wheel }
import ./scenes { Part, free_list, show }

test "an offset stays within each declaration's limits, and is retired as state is" {
  var ui = Ui<Int>.new(1)
  expect show(edit ui, [], [free_list()]).offset() == offset(0, 0)
  expect show(edit ui, [], [free_list(offset(0, 999))]).offset() == offset(0, 70)
  expect show(edit ui, [], [free_list(content: extent(100, 50))]).offset() == offset(0, 20)
  expect show(edit ui, [], [free_list()]).offset() == offset(0, 20)
  _ = show(edit ui, [], [])
  expect show(edit ui, [], [free_list()]).offset() == offset(0, 20)
  _ = show(edit ui, [], [])
  _ = show(edit ui, [], [])
  expect show(edit ui, [], [free_list()]).offset() == offset(0, 0)
}

// The harness passes every argument, so this is where their defaults are tried.
test "a region that's given no jump and no step is shown where the wheels left it, on both axes" {
  var ui = Ui<Int>.new()
  for count in 0..12 {
    events: List<Event> = if count == 0 { [:move(point(5, 5))] } else { [wheel(1, 3)] }
    _ = ui.frame(events, (edit frame) => {
      view = frame.region("list", rect(0, 0, 30, 30), extent(100, 100), (edit _, it) => it)
      expect view.offset == offset(count, 3 * count)
    })
  }
}

test "negative sizes count as 0" {
  (viewport, content, limit) = each((-5, 20, 20), (-5, -2, 0), (5, -20, 0), (5, 5, 0), (5, 6, 1))
  var ui = Ui<Int>.new()
  _ = ui.frame([], (edit frame) => {
    far = offset(Int.max_value(), Int.min_value())
    frame.region(
      "a",
      rect(1, 2, viewport, viewport),
      extent(content, content),
      0,
      far,
      (edit _, view) => {
        expect view.offset == offset(limit, 0) and view.corner == offset(1 - limit, 2)
        expect view.visible == rect(1, 2, max(viewport, 0), max(viewport, 0))
      },
    )
  })
}

// A plain control with the list's name.
fn namesake() -> Part { :control(Control { name: "list", rect: rect(0, 0, 9, 9) }) }

test "an offset is apart from the state with its name, and only a region keeps it in use" {
  var ui = Ui<Int>.new()
  _ = ui.frame([], (edit frame) => { frame.remember("list", 0) = 7 })
  expect show(edit ui, [], [free_list(offset(0, 20))]).offset() == offset(0, 20)
  expect ui.remembered(Id.of(["list"])) == 7

  _ = show(edit ui, [], [namesake()])
  expect show(edit ui, [], [free_list()]).offset() == offset(0, 0)
  expect ui.remembered(Id.of(["list"])) == 7
}

test "a region that repeats a control stays at (0, 0), and leaves the stored offset alone" {
  var ui = Ui<Int>.new()
  _ = show(edit ui, [], [free_list(offset(0, 20))])
  seen = show(edit ui, [], [namesake(), free_list(offset(0, 5), extent(100, 40))])
  expect seen.offset() == offset(0, 0)
  expect seen.report.duplicates == [:control(Id.of(["list"]))]
  expect show(edit ui, [], [free_list()]).offset() == offset(0, 20)
}

test "a region that only repeats a scope is reported, and scrolls" {
  var ui = Ui<Int>.new()
  report = ui.frame([], (edit frame) => {
    frame.scope("list", (edit _) => {})
    (viewport, content) = (rect(0, 0, 100, 30), extent(100, 100))
    view = frame.region("list", viewport, content, jump_to: offset(0, 5), (edit _, it) => it)
    expect view.offset == offset(0, 5)
  })

  expect report.duplicates == [:scope(Id.of(["list"]))]
}

test "a wheel moves a region that its frame leaves out, but doesn't keep it in use" {
  (frames_away, expected) = each((1, 10), (2, 0))
  var ui = Ui<Int>.new(1)
  _ = show(edit ui, [:move(point(5, 5))], [free_list()])
  expect show(edit ui, [wheel(0, 10)], []).report.unused_wheel == offset(0, 0)
  if frames_away == 2 { _ = show(edit ui, [], []) }
  expect show(edit ui, [], [free_list()]).offsets() == [offset(0, expected)]
}
