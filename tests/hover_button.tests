// A button that shows while its row is hovered: the way that README.md gives, and the one that it
// warns of.
import system { FakeStdout }
import widgets { Event, Frame, Rect, Ui }
import ./helpers { point, rect }

// This is README.md's example, word for word.
pub fn declare_row(edit frame: Frame<Int>) {
  row = frame.control("row", Rect { x: 0, y: 0, width: 80, height: 10 })
  delete = frame.control("delete", Rect { x: 70, y: 0, width: 10, height: 10 })
  if row.is_hovered or delete.is_hovered or delete.is_held { Console.print("draw the button") }
  if row.was_clicked { Console.print("open") }
  if delete.was_clicked { Console.print("delete") }
}

// What each frame prints, up to the first that needs no other.
fn play(edit ui: Ui<Int>, events: [Event]) -> List<Text> {
  var printed = List<Text>()
  loop {
    var stdout = FakeStdout.new(), needs_frame = false
    with Console = edit stdout {
      arrived = if printed.is_empty() { events } else { [] }
      needs_frame = ui.frame(arrived, (edit frame) => declare_row(edit frame)).needs_frame
    }

    printed.push(stdout.out.utf8_lossy())
    if not needs_frame { return printed }
    expect printed.size < 20
  }
}

fn started() -> Ui<Int> {
  var ui = Ui<Int>.new()
  _ = play(edit ui, [])
  ui
}

test "the button shows while the pointer is on it or its row, and the frames stop" {
  var ui = started()
  for (x, y, does_show) in [(5, 5, true), (75, 5, true), (5, 50, false), (75, 5, true)] {
    frames = play(edit ui, [:move(point(x, y))])
    expect frames.size <= 3
    expect frames.all(printed => printed == if does_show { "draw the button\n" } else { "" })
  }
}

test "a click on the button is one click, quick or slow, and never goes to the row" {
  here = point(75, 5)
  batches: List<List<Event>> =
    each([[:press(here), :release(here)]], [[:press(here)], [:release(here)]])
  var ui = started()
  _ = play(edit ui, [:move(here)])
  printed = batches.flat_map(events => play(edit ui, events)).join("")
  expect printed.count("delete") == 1 and printed.count("open") == 0
}

test "the button stays while it's held, and the rest of the row is still the row's" {
  var ui = started()
  expect play(edit ui, [:press(point(75, 5)), :move(point(5, 50))]).last() == "draw the button\n"
  expect play(edit ui, [:release(point(5, 50))]).join("") == ""
  printed = play(edit ui, [:press(point(5, 5)), :release(point(5, 5))]).join("")
  expect printed.count("delete") == 0 and printed.count("open") == 1
}

test "a tap clicks the button, though it wasn't drawn yet" {
  var ui = started()
  expect play(edit ui, [:press(point(75, 5)), :release(point(75, 5))]).join("").count("delete") == 1
}

test "a button that's only declared while its row is hovered flickers, and always needs a frame" {
  var ui = started()
  for count in 0..20 {
    report = ui.frame(if count == 0 { [:move(point(75, 5))] } else { [] }, (edit frame) => {
      row = frame.control("row", rect(0, 0, 80, 10))
      if row.is_hovered { frame.control("delete", rect(70, 0, 10, 10)) }
      expect row.is_hovered == (count % 2 == 1)
    })

    expect report.needs_frame
  }
}
