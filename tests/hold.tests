import widgets { Drag, Id, Offset, Point }
import ./helpers { Control, at, control, run, showing, story }

fn row() -> List<Control> { [control("a", 0), control("b", 10)] }

test "a press and a release make a click" {
  var ui = showing(row())
  expect story(edit ui, [:press(at(5))], row()) == "a: hovered held pressed"
  expect story(edit ui, [], row()) == "a: hovered held"
  expect story(edit ui, [:release(at(6))], row()) == "a: hovered released clicked"
  expect story(edit ui, [], row()) == "a: hovered"
}

test "input that arrives at once is spread over frames" {
  var ui = showing(row())
  expect story(edit ui, [:press(at(5)), :release(at(5)), :move(at(15))], row())
    == "a: hovered held pressed"
  expect story(edit ui, [], row()) == "a: hovered released clicked"
  expect story(edit ui, [], row()) == "b: hovered"
}

test "the holder keeps the pointer wherever it goes, and a release elsewhere is no click" {
  var ui = showing(row())
  expect run(edit ui, [:press(at(5))], row()).report.holder == Id.of(["a"])
  expect story(edit ui, [:move(at(15))], row()) == "a: held"
  expect story(edit ui, [:leave], row()) == "a: held"
  expect story(edit ui, [:release(at(15))], row()) == "a: released, b: hovered"
}

test "during a hold, the report's hover is the holder while the pointer is over it" {
  var ui = showing(row())
  expect run(edit ui, [:press(at(5))], row()).report.hovered == Id.of(["a"])
  expect run(edit ui, [:move(at(15))], row()).report.hovered is none
  expect run(edit ui, [:move(at(6))], row()).report.hovered == Id.of(["a"])
}

test "a press on the background can't be dragged onto a control" {
  var ui = showing(row())
  expect story(edit ui, [:press(at(50))], row()) == ""
  expect story(edit ui, [:move(at(5))], row()) == ""
  expect story(edit ui, [:release(at(5))], row()) == "a: hovered"
}

test "a control that misses a frame loses its hold for good" {
  var ui = showing(row())
  _ = run(edit ui, [:press(at(5))], row())
  expect run(edit ui, [], []).report.holder is none
  expect story(edit ui, [], row()) == ""
  expect story(edit ui, [:release(at(5))], row()) == "a: hovered"
}

test "a hold follows its name when controls are reordered" {
  var ui = showing(row())
  _ = run(edit ui, [:press(at(5))], row())
  swapped = [control("b", 0), control("a", 10)]
  expect story(edit ui, [], swapped) == "a: hovered held"
  expect story(edit ui, [:release(at(5))], swapped) == "b: hovered, a: released"
}

test "a cancel ends a hold without a click, and a stray release does nothing" {
  var ui = showing(row())
  _ = run(edit ui, [:press(at(5))], row())
  expect story(edit ui, [:cancel], row()) == "a: hovered canceled"
  expect story(edit ui, [:release(at(5))], row()) == "a: hovered"
}

test "a second press cancels a hold whose release was lost" {
  var ui = showing(row())
  _ = run(edit ui, [:press(at(5))], row())
  expect story(edit ui, [:press(at(15))], row()) == "a: hovered canceled"
  expect story(edit ui, [], row()) == "a: hovered"
  expect story(edit ui, [], row()) == "b: hovered held pressed"
}

test "a drag reports each step, up to the release" {
  var ui = showing(row())
  origin = at(5)
  expect run(edit ui, [:press(origin), :move(at(30))], row()).interactions[0].drag
    == Drag { origin, position: origin, step: Offset { x: 0, y: 0 } }
  expect run(edit ui, [], row()).interactions[0].drag
    == Drag { origin, position: at(30), step: Offset { x: 25, y: 0 } }
  expect run(edit ui, [:leave], row()).interactions[0].drag
    == Drag { origin, position: at(30), step: Offset { x: 0, y: 0 } }

  end = Point { x: 20, y: -1 }
  expect run(edit ui, [:release(end)], row()).interactions[0].drag
    == Drag { origin, position: end, step: Offset { x: -10, y: -6 } }
  expect run(edit ui, [], row()).interactions[0].drag is none
}

test "a frame's pointer is where its own input happened" {
  var ui = showing(row())
  _ = ui.frame([:press(at(5)), :move(at(30))], (edit frame) => { expect frame.pointer() == at(5) })
  _ = ui.frame([], (edit frame) => { expect frame.pointer() == at(30) })
}
