import widgets { Extent, Frame, Id, Offset, Ui, View }
import ./helpers { extent, offset, point, rect }

fn list(
  edit frame: Frame<Int>,
  jump_to: Offset? = none,
  content: Extent = extent(100, 100),
) -> Offset {
  frame.region(
    "list",
    rect(0, 0, 100, 30),
    content,
    jump_to: jump_to,
    (edit _, view) => view.offset,
  )
}

// Runs a frame that declares only the list, and returns its offset.
fn show(edit ui: Ui<Int>, jump_to: Offset? = none, content: Extent = extent(100, 100)) -> Offset? {
  var result: Offset? = none
  _ = ui.frame([], (edit frame) => { result = list(edit frame, jump_to, content) })
  result
}

fn skip_frame(edit ui: Ui<Int>) {
  _ = ui.frame([], (edit _) => {})
}

test "an offset stays within each declaration's limits, and is retired as state is" {
  var ui = Ui<Int>.new(1)
  expect show(edit ui) == offset(0, 0)
  expect show(edit ui, offset(0, 999)) == offset(0, 70)
  expect show(edit ui, content: extent(100, 50)) == offset(0, 20)
  expect show(edit ui) == offset(0, 20)
  skip_frame(edit ui)
  expect show(edit ui) == offset(0, 20)
  skip_frame(edit ui)
  skip_frame(edit ui)
  expect show(edit ui) == offset(0, 0)
}

test "negative sizes count as 0" {
  (viewport, content, limit) = each((-5, 20, 20), (-5, -2, 0), (5, -20, 0), (5, 5, 0), (5, 6, 1))
  var ui = Ui<Int>.new()
  _ = ui.frame([], (edit frame) => {
    far = offset(Int.max_value(), Int.min_value())
    frame.region(
      "a",
      rect(1, 2, viewport, viewport),
      extent(content, content),
      0,
      far,
      (edit _, view) => {
        expect view.offset == offset(limit, 0) and view.corner == offset(1 - limit, 2)
        expect view.visible == rect(1, 2, max(viewport, 0), max(viewport, 0))
      },
    )
  })
}

test "the largest regions nest, and their far corners can be hovered" {
  (least, most) = (-(1 << 31), (1 << 31) - 1)
  var ui = Ui<Int>.new()
  for step in 0..2 {
    report = ui.frame([:move(point(least, least))], (edit frame) => {
      far = offset(most, most)
      frame.region("a", rect(least, least, 1, 1), extent(most, most), 0, far, (edit outer, _) => {
        outer.control("last", rect(most - 1, most - 1, Int.max_value(), Int.max_value()))
        outer.region("b", rect(least, least, 0, 0), extent(most, most), 0, far, (edit _, view) => {
          expect view.corner.x == least - (most - 1) + least - most
          expect view.visible.width == 0 and view.visible.height == 0
        })
      })
    })

    if step == 1 { expect report.hovered == Id.of(["a", "last"]) }
  }
}

test "an offset is apart from the state with its name, and only a region keeps it in use" {
  var ui = Ui<Int>.new()
  _ = ui.frame([], (edit frame) => { frame.remember("list", 0) = 7 })
  expect show(edit ui, offset(0, 20)) == offset(0, 20)
  expect ui.remembered(Id.of(["list"])) == 7

  _ = ui.frame([], (edit frame) => { frame.control("list", rect(0, 0, 9, 9)) })
  expect show(edit ui) == offset(0, 0)
  expect ui.remembered(Id.of(["list"])) == 7
}

test "a region that repeats a control stays at (0, 0), and leaves the stored offset alone" {
  var ui = Ui<Int>.new()
  _ = show(edit ui, offset(0, 20))
  report = ui.frame([], (edit frame) => {
    frame.control("list", rect(0, 0, 9, 9))
    expect list(edit frame, offset(0, 5), extent(100, 40)) == offset(0, 0)
  })

  expect report.duplicates == [:control(Id.of(["list"]))]
  expect show(edit ui) == offset(0, 20)
}

test "a region that only repeats a scope is reported, and scrolls" {
  var ui = Ui<Int>.new()
  report = ui.frame([], (edit frame) => {
    frame.scope("list", (edit _) => {})
    expect list(edit frame, offset(0, 5)) == offset(0, 5)
  })

  expect report.duplicates == [:scope(Id.of(["list"]))]
}
