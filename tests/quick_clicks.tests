import widgets { Event, Ui }
import ./helpers { Outcome, at, control, run, run_until_idle, showing, square, story }

fn click(x: Int) -> List<Event> { [:press(at(x)), :release(at(x))] }

// The positions of the controls that were clicked, in the order of the clicks.
fn clicks(outcomes: [Outcome]) -> List<Int> {
  outcomes.filter_map(outcome => outcome.interactions.find_where(it => it.was_clicked))
}

test "every click of a burst arrives once, and in order" (targets: List<Bool>) {
  row = [control("a", 0), control("b", 10)]
  var ui = showing(row)
  positions = targets.map(is_second => if is_second { 1 } else { 0 })
  events = positions.flat_map(position => click(position * 10))
  expect clicks(run_until_idle(edit ui, events, row)) == positions
}

test "a burst of thousands of clicks loses none" {
  row = [control("a", 0), control("b", 10)]
  var ui = showing(row)
  positions = List.filled_by(3_000, index => index % 3 % 2)
  events = positions.flat_map(position => click(position * 10))
  expect clicks(run_until_idle(edit ui, events, row)) == positions
}

test "a quick click survives its control moving or being covered" {
  var ui = showing([control("a", 0)])
  later = [control("a", each(0, 50)), control("b", each(0, 20))]
  expect clicks(run_until_idle(edit ui, click(5), later)) == [0]
}

test "a quick release beside the control is no click, even if the control then moves there" {
  var ui = showing([control("a", 0)])
  outcomes = run_until_idle(edit ui, [:press(at(5)), :release(at(55))], [control("a", 50)])
  expect clicks(outcomes) == []
}

test "a slow release is judged by what the user could see" {
  var ui = showing([control("a", 0)])
  covered = [control("a", 0), control("dialog", 0)]
  _ = run(edit ui, [:press(at(5))], covered)
  expect story(edit ui, [:release(at(5))], covered) == "a: released, dialog: hovered"
}

test "a click before the first frame waits for a layout" {
  var ui = Ui<Int>.new()
  expect clicks(run_until_idle(edit ui, click(5), [control("a", 0)])) == [0]
}

test "the second click of a burst lands on the dialog that the first one opened" {
  var ui = showing([control("pay", 0)]), is_open = false, log = List<Text>()
  var events = click(5) + click(5)
  loop {
    // The dialog is declared first, so the frame of the first click doesn't have it.
    report = ui.frame(events, (edit frame) => {
      if is_open and frame.control("dialog", square(0), 1).was_clicked { log.push("dialog") }
      if frame.control("pay", square(0)).was_clicked {
        log.push("pay")
        is_open = true
      }
    })

    if not report.needs_frame { break }
    events.clear()
  }

  expect log == ["pay", "dialog"]
}
