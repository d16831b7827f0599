import widgets { Id }
import ./helpers { Control, at, control, hovers, run, run_until_idle, showing }

fn button() -> List<Control> { [control("a", 0)] }

test "a move needs one more frame only if it changes the hover" {
  var ui = showing(button())
  expect run_until_idle(edit ui, [:move(at(50))], button()).size == 1
  expect run_until_idle(edit ui, [:move(at(5))], button()).size == 2
  expect run_until_idle(edit ui, [:move(at(6))], button()).size == 1
  expect run_until_idle(edit ui, [:leave], button()).size == 2
}

test "a press, a drag and a release each need a frame to show their effects" {
  var ui = showing(button())
  _ = run_until_idle(edit ui, [:move(at(5))], button())
  expect run_until_idle(edit ui, [:press(at(5))], button()).size == 2
  expect run_until_idle(edit ui, [], button()).size == 1
  expect run_until_idle(edit ui, [:move(at(6))], button()).size == 2
  expect run_until_idle(edit ui, [:release(at(6))], button()).size == 2
}

test "a control that appears under a still pointer gets its hover" {
  var ui = showing([])
  _ = run_until_idle(edit ui, [:move(at(5))], [])
  outcomes = run_until_idle(edit ui, [], button())
  expect outcomes.map(hovers) == [[false], [true], [true]]
  expect outcomes[2].report.hovered == Id.of(["a"])
}

test "losing a hold needs another frame" {
  var ui = showing(button())
  _ = run_until_idle(edit ui, [:press(at(5)), :move(at(50))], button())
  expect run_until_idle(edit ui, [], []).size == 2
}

test "a request is for one more frame" {
  var ui = showing([])
  expect ui.frame([], (edit frame) => frame.request_frame()).needs_frame
  expect not run(edit ui, [], []).report.needs_frame
}

test "a request counts from inside a scope" {
  var ui = showing([])
  report = ui.frame([], (edit frame) => {
    frame.scope("window", (edit window) => window.scope("spinner", (edit it) => it.request_frame()))
    frame.scope("status", (edit _) => {})
  })

  expect report.needs_frame
}
