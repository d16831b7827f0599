// Where a region and its contents lie: how they rank, what's clipped, and how they nest.
import widgets { Frame, Id, Offset, Point, Ui }
import ../helpers { extent, offset, point, rect }

// What's hovered at this point, once these controls have been shown.
fn hovered_at(where_to: Point, declare: fn(edit Frame<Int>)) -> Text {
  var ui = Ui<Int>.new()
  _ = ui.frame([], declare)
  if ui.frame([:move(where_to)], declare).hovered is some(id) { "{id}" } else { "" }
}

test "a region ranks as one control, and its contents only among themselves" {
  (x, y, expected) = each(
    (5, 5, "dialog"),
    (30, 5, "list/high"),
    (50, 5, "list/low"),
    (90, 5, "list"),
    (30, 35, "behind"),
  )

  expect expected == hovered_at(point(x, y), (edit frame) => {
    frame.control("dialog", rect(0, 0, 20, 20), 2)
    frame.region("list", rect(0, 0, 100, 30), extent(100, 100), 1, (edit list, _) => {
      list.control("high", rect(0, 0, 40, 100), 9)
      list.control("low", rect(0, 0, 60, 100), -9)
    })

    frame.control("behind", rect(0, 0, 100, 100))
  })
}

test "a region with no layer is on layer 0" {
  layer = each(0, -1)
  expect (if layer == 0 { "later" } else { "list" }) == hovered_at(point(5, 5), (edit frame) => {
    frame.region("list", rect(0, 0, 10, 10), extent(100, 100), (edit _, _) => {})
    frame.control("later", rect(0, 0, 10, 10), layer)
  })
}

test "contents are placed from the corner, and clipped to every viewport around them" {
  (x, y, expected) = each(
    (12, 32, "page/inner/button"),
    (11, 32, "page/inner"),
    (59, 59, "page/inner/button"),
    (60, 59, "page"),
    (59, 60, ""),
  )

  expect expected == hovered_at(point(x, y), (edit frame) => {
    frame.region("page", rect(10, 10, 100, 50), extent(100, 100), (edit page, _) => {
      page.region("inner", rect(0, 20, 50, 40), extent(100, 100), (edit inner, view) => {
        expect view.corner == Offset { x: 10, y: 30 } and view.visible == rect(10, 30, 50, 30)
        inner.control("button", rect(2, 2, 500, 500))
      })
    })
  })
}

test "the largest regions nest, and their far corners can be hovered" {
  (least, most) = (-(1 << 31), (1 << 31) - 1)
  var ui = Ui<Int>.new()
  for step in 0..2 {
    report = ui.frame([:move(point(least, least))], (edit frame) => {
      far = offset(most, most)
      frame.region("a", rect(least, least, 1, 1), extent(most, most), 0, far, (edit outer, _) => {
        outer.control("last", rect(most - 1, most - 1, Int.max_value(), Int.max_value()))
        outer.region("b", rect(least, least, 0, 0), extent(most, most), 0, far, (edit _, view) => {
          expect view.corner.x == least - (most - 1) + least - most
          expect view.visible.width == 0 and view.visible.height == 0
        })
      })
    })

    if step == 1 { expect report.hovered == Id.of(["a", "last"]) }
  }
}

test "a hidden control still counts as declared, and its drag is in window coordinates" {
  var ui = Ui<Int>.new()
  for step in 0..3 {
    report = ui.frame(if step == 1 { [:press(point(55, 65))] } else { [] }, (edit frame) => {
      frame.region("list", rect(50, 60, 10, 10), extent(100, 100), (edit list, _) => {
        if step == 0 { list.remember("row", 0) = 7 }
        row = list.control("row", rect(0, if step == 2 { 99 } else { 0 }, 10, 10))
        if step > 0 {
          expect row.drag?.origin == point(55, 65) and list.pointer() == point(55, 65)
        }
      })
    })

    expect (report.holder == Id.of(["list", "row"])) == (step > 0)
  }

  expect ui.remembered(Id.of(["list", "row"])) == 7
}

data Broken {}

test "a region passes on what its contents return or fail with, and is closed either way" {
  expect "after" == hovered_at(point(5, 5), (edit frame) => {
    expect frame.region("fine", rect(50, 50, 9, 9), extent(100, 100), (edit _, _) => 7) == 7
    expect frame.region("broken", rect(70, 70, 9, 9), extent(100, 100), (edit _, _) => {
      fail Broken {}
    }) fails Broken {}

    frame.region("after", rect(0, 0, 9, 9), extent(100, 100), (edit _, view) => {
      expect view.corner == Offset { x: 0, y: 0 } and view.visible == rect(0, 0, 9, 9)
    })
  })
}
