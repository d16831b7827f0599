import widgets { Id, Ui }
import ./helpers { square }

test "an identity is the path of names that leads to it" {
  var ui = Ui<Int>.new()
  _ = ui.frame([], (edit frame) => {
    inner =
      frame.scope("mixer", (edit mixer) => mixer.scope("left", (edit left) => left.id("mute")))
    expect inner == Id.of(["mixer", "left", "mute"])
    expect "{inner}" == "mixer/left/mute"
    expect frame.id("mute") == Id.of(["mute"])
  })
}

test "one name in different scopes isn't a duplicate, however the names are spelled" {
  var ui = Ui<Int>.new()
  report = ui.frame([], (edit frame) => {
    for name in ["a", "b", "a/b", "ab", ""] { frame.control(name, square(0)) }
    frame.scope("a", (edit inner) => inner.control("b", square(0)))
    frame.scope("", (edit inner) => inner.control("b", square(0)))
  })

  expect report.duplicates.is_empty()
}

test "each repeated control and scope is reported, in that frame alone" {
  var ui = Ui<Int>.new()
  report = ui.frame([], (edit frame) => {
    for _ in 0..2 {
      frame.scope("row", (edit row) => row.control("delete", square(0)))
    }
  })

  expect report.duplicates == [:scope(Id.of(["row"])), :control(Id.of(["row", "delete"]))]
  expect "{report.duplicates[1]}" == "the control row/delete is declared more than once"

  next =
    ui.frame([], (edit frame) => frame.scope("row", (edit row) => row.control("delete", square(0))))
  expect next.duplicates.is_empty()
}

data Broken {}

test "a scope that fails is still closed" {
  var ui = Ui<Int>.new()
  _ = ui.frame([], (edit frame) => {
    expect frame.scope("files", (edit _) => { fail Broken {} }) fails Broken {}
    expect frame.id("next") == Id.of(["next"])
  })
}

test "a nested scope gives way to its parent, whether it returns or fails" {
  does_fail = each(false, true)
  var ui = Ui<Int>.new()
  _ = ui.frame([], (edit frame) => frame.scope("window", (edit window) => {
    window.scope("list", (edit list) => {
      list.scope("row", (edit _) => {
        if does_fail { fail Broken {} }
      }) catch _ {}

      expect list.id("next") == Id.of(["window", "list", "next"])
    })

    expect window.id("next") == Id.of(["window", "next"])
  }))
}

test "a failure closes each scope that it passes through, and no other" {
  var ui = Ui<Int>.new()
  _ = ui.frame([], (edit frame) => frame.scope("window", (edit window) => {
    expect window.scope("list", (edit list) => list.scope("row", (edit _) => {
      fail Broken {}
    })) fails Broken {}

    expect window.id("next") == Id.of(["window", "next"])
  }))
}

test "a scope that's opened twice is reported at any depth" {
  var ui = Ui<Int>.new()
  report = ui.frame([], (edit frame) => frame.scope("window", (edit window) => {
    window.scope("list", (edit list) => {
      for name in ["row", "list", "row"] {
        list.scope(name, (edit _) => {})
      }
    })

    for name in ["row", "list"] {
      window.scope(name, (edit _) => {})
    }
  }))

  expect report.duplicates
    == [:scope(Id.of(["window", "list", "row"])), :scope(Id.of(["window", "list"]))]
  expect "{report.duplicates[1]}" == "the scope window/list is declared more than once"
}
