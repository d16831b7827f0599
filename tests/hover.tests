import widgets { Id, Point, Rect, Ui }
import ./helpers { at, control, hovers, run, showing, square }

test "the hover follows the pointer, and ends when it leaves" {
  row = [control("a", 0), control("b", 10)]
  var ui = showing(row)
  expect hovers(run(edit ui, [:move(at(9))], row)) == [true, false]
  expect hovers(run(edit ui, [], row)) == [true, false]
  expect hovers(run(edit ui, [:move(at(0)), :move(at(10))], row)) == [false, true]
  expect hovers(run(edit ui, [:move(at(20))], row)) == [false, false]
  expect hovers(run(edit ui, [:move(at(5)), :leave], row)) == [false, false]
}

test "the highest layer wins an overlap, and then the latest declaration" {
  pile = [control("a", 0, 1), control("b", 0, 1), control("c", 0), control("d", 20, 9)]
  var ui = showing(pile)
  expect hovers(run(edit ui, [:move(at(5))], pile)) == [false, true, false, false]
}

test "any layer is above every lower one" {
  layers = [Int.min_value(), -2, -1, 0, 1, 2, 3, Int.max_value()]
  first = layers[each(0..8)]
  second = layers[each(0..8)]
  pile = [control("a", 0, first), control("b", 0, second)]
  var ui = showing(pile)
  expect hovers(run(edit ui, [:move(at(5))], pile)) == [first > second, first <= second]
}

test "a control with no layer is on layer 0" {
  layer = each(0, -1)
  var ui = Ui<Int>.new()
  _ = ui.frame([], (edit frame) => {
    frame.control("plain", square(0))
    frame.control("layered", square(0), layer)
  })

  expect run(edit ui, [:move(at(5))], []).report.hovered
    == Id.of([if layer == 0 { "layered" } else { "plain" }])
}

test "overlaps are resolved by the previous frame" {
  var ui = showing([control("button", 0)])
  covered = [control("button", 0), control("popup", 0, 1)]
  expect hovers(run(edit ui, [:move(at(5))], covered)) == [true, false]
  expect hovers(run(edit ui, [], covered)) == [false, true]
}

test "a duplicate stays idle, and covers what's beneath it" {
  row = [control("under", 10), control("twin", 0), control("twin", 10)]
  var ui = showing(row)
  expect hovers(run(edit ui, [:move(at(5))], row)) == [false, true, false]
  expect hovers(run(edit ui, [:move(at(15))], row)) == [false, false, false]
}

test "empty and enormous rectangles are both safe" {
  point = Point { x: 0, y: 0 }
  (least, most) = (Int.min_value(), Int.max_value())
  expect not Rect { x: 0, y: 0, width: each(0, -1, least), height: 1 }.contains(point)
  expect not Rect { x: most, y: most, width: most, height: most }.contains(point)
  expect not Rect { x: least, y: least, width: most, height: most }.contains(point)
  expect Rect { x: -1, y: -1, width: most, height: most }.contains(point)
}

test "a rectangle has its left and top edges, and not the others" {
  point = Point { x: each(0..5), y: each(0..7) }
  is_inside = point.x is 1 | 2 and point.y is 2 | 3 | 4
  expect Rect { x: 1, y: 2, width: 2, height: 3 }.contains(point) == is_inside
}
