import widgets { Event, Id, Ui }
import ./helpers { at, control, run, square }

fn remember(edit ui: Ui<Int>, name: Str, value: Int) {
  _ = ui.frame([], (edit frame) => { frame.remember(name, 0) = value })
}

test "state follows its name when controls are reordered" {
  var ui = Ui<Text>.new()
  for order in [["a", "b", "c"], ["c", "a", "b"], ["b", "c", "a"]] {
    _ = ui.frame([], (edit frame) => {
      for name in order {
        frame.scope(name, (edit row) => row.remember("log", "").add(name))
      }
    })
  }

  for name in ["a", "b", "c"] { expect ui.remembered(Id.of([name, "log"])) == name.repeat(3) }
}

test "unused state is retired when its grace runs out, and then starts afresh" {
  grace_frames = each(0, 1, 3)
  var ui = Ui<Int>.new(grace_frames)
  remember(edit ui, "a", 7)
  for _ in 0..=grace_frames {
    expect ui.remembered(Id.of(["a"])) == 7
    _ = run(edit ui, [], [])
  }

  expect ui.remembered(Id.of(["a"])) is none
  _ = ui.frame([], (edit frame) => { expect frame.remember("a", 1) == 1 })
}

test "declaring a control keeps its state" {
  var ui = Ui<Int>.new()
  remember(edit ui, "a", 7)
  for _ in 0..5 { _ = run(edit ui, [], [control("a", 0)]) }
  expect ui.remembered(Id.of(["a"])) == 7
}

test "declaring a control in a scope keeps its own state, and not a namesake's" {
  var ui = Ui<Int>.new()
  _ = ui.frame([], (edit frame) => {
    frame.remember("a", 0) = 1
    frame.scope("list", (edit list) => list.scope("row", (edit row) => {
      row.remember("a", 0) = 7
    }))
  })

  _ = ui.frame([], (edit frame) => {
    frame.scope("list", (edit list) => list.scope("row", (edit row) => row.control("a", square(0))))
  })

  expect ui.remembered(Id.of(["list", "row", "a"])) == 7
  expect ui.remembered(Id.of(["a"])) is none
}

test "each use restarts the grace" {
  var ui = Ui<Int>.new(grace_frames: 1)
  remember(edit ui, "a", 7)
  for _ in 0..5 {
    _ = run(edit ui, [], [])
    _ = ui.frame([], (edit frame) => { expect frame.remember("a", 0) == 7 })
  }
}

test "state can place the control that it belongs to" {
  var ui = Ui<Int>.new()
  for events in [List<Event>(), [:press(at(25))], [:move(at(65))]] {
    _ = ui.frame(events, (edit frame) => {
      left = frame.remember("window", 20)
      if frame.control("window", square(left)).drag is some(drag) {
        frame.remember("window", 20) += drag.step.x
      }
    })
  }

  expect ui.remembered(Id.of(["window"])) == 60
}

test "a stored none is state like any other" {
  var ui = Ui<Int?>.new()
  _ = ui.frame([], (edit frame) => { frame.remember("choice", 3) = none })
  expect ui.remembered(Id.of(["choice"])) is some(none)
  expect ui.remembered(Id.of(["other"])) is none
  _ = ui.frame([], (edit frame) => { expect frame.remember("choice", 3) is none })
}

unique type Texture { draw_count: Int = 0 }

test "state that can't be copied is kept, changed in place and retired" {
  var ui = Ui<Texture>.new()
  for _ in 0..3 {
    _ = ui.frame([], (edit frame) => { frame.remember("plot", Texture {}).draw_count += 1 })
  }

  expect ui.remembered(Id.of(["plot"]))?.draw_count == 3
  _ = ui.frame([], (edit _) => {})
  expect ui.remembered(Id.of(["plot"])) is none
}
