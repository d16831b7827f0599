import widgets { Event, Report, Ui }
import ./helpers {
  Arrival, FrameCount, Outcome, at, click, control, deliver, run, run_until_idle, showing, square,
  story,
}

// The positions of the controls that were clicked, in the order of the clicks.
fn clicks(outcomes: [Outcome]) -> List<Int> {
  outcomes.filter_map(outcome => outcome.interactions.find_where(it => it.was_clicked))
}

test "every click of a burst arrives once, and in order" (targets: List<Bool>) {
  row = [control("a", 0), control("b", 10)]
  var ui = showing(row)
  positions = targets.map(is_second => if is_second { 1 } else { 0 })
  events = positions.flat_map(position => click(at(position * 10)))
  expect clicks(run_until_idle(edit ui, events, row)) == positions
}

test "a burst of thousands of clicks loses none" {
  row = [control("a", 0), control("b", 10)]
  var ui = showing(row)
  positions = List.filled_by(3_000, index => index % 3 % 2)
  events = positions.flat_map(position => click(at(position * 10)))
  expect clicks(run_until_idle(edit ui, events, row)) == positions
}

test "a quick click survives its control moving or being covered" {
  var ui = showing([control("a", 0)])
  later = [control("a", each(0, 50)), control("b", each(0, 20))]
  expect clicks(run_until_idle(edit ui, click(at(5)), later)) == [0]
}

test "a quick release beside the control is no click, even if the control then moves there" {
  var ui = showing([control("a", 0)])
  outcomes = run_until_idle(edit ui, [:press(at(5)), :release(at(55))], [control("a", 50)])
  expect clicks(outcomes) == []
}

test "a slow release is judged by what the user could see" {
  var ui = showing([control("a", 0)])
  covered = [control("a", 0), control("dialog", 0)]
  _ = run(edit ui, [:press(at(5))], covered)
  expect story(edit ui, [:release(at(5))], covered) == "a: released, dialog: hovered"
}

test "a click before the first frame waits for a layout" {
  var ui = Ui<Int>.new()
  expect clicks(run_until_idle(edit ui, click(at(5)), [control("a", 0)])) == [0]
}

test "the second click of a burst lands on the dialog that the first one opened" {
  var ui = showing([control("pay", 0)]), is_open = false, log = List<Text>()
  var events = click(at(5)) + click(at(5))
  loop {
    // The dialog is declared first, so the frame of the first click doesn't have it.
    report = ui.frame(events, (edit frame) => {
      if is_open and frame.control("dialog", square(0), 1).was_clicked { log.push("dialog") }
      if frame.control("pay", square(0)).was_clicked {
        log.push("pay")
        is_open = true
      }
    })

    if not report.needs_frame { break }
    events.clear()
  }

  expect log == ["pay", "dialog"]
}

// There are three rows, so the last slot is the background.
type Slot = Int where 0 <= it <= 3

// A press and a release, and how many frames run before the next event arrives.
data Gesture { from: Slot, drifts: Bool, frames_held: FrameCount, frames_after: FrameCount }

fn Gesture.to(self) -> Int {
  if @drifts { (@from + 1) % 4 } else { @from }
}

fn Gesture.arrivals(self) -> List<Arrival<Event>> {
  [
    Arrival { input: :press(at(@from * 10)), frames_after: @frames_held },
    Arrival { input: :release(at(@to() * 10)), frames_after: @frames_after },
  ]
}

// Clicking a row deletes it. The rest move up, and a new one fills the list.
data Inbox { rows: List<Int> = [0, 1, 2], deleted: List<Int> = [] }

fn Inbox.delete(edit self, row: Int) {
  @rows.retain(other => other != row)
  @rows.push(@deleted.size + 3)
  @deleted.push(row)
}

fn Inbox.show(edit self, edit ui: Ui<Int>, events: [Event]) -> Report {
  ui.frame(events, (edit frame) => {
    for slot, row in copy @rows {
      if frame.control("{row}", square(slot * 10)).was_clicked { @delete(row) }
    }
  })
}

test "clicks that change the layout do the same at any speed" (gestures: List<Gesture>) {
  var expected = Inbox {}
  for it in gestures {
    if not it.drifts and expected.rows.get(it.from) is some(row) { expected.delete(row) }
  }

  var ui = Ui<Int>.new(), inbox = Inbox {}
  arrivals = gestures.flat_map(it => it.arrivals())
  deliver(edit ui, arrivals, (edit running, events) => inbox.show(edit running, events))
  expect inbox == expected
}
