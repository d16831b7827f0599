// When a wheel is acted on: in which frame, and in what order with presses, releases and cancels.
import widgets { Drag, Event, Ui }
import ../helpers { Arrival, Control, click, extent, offset, point, rect, wheel }
import ./generated { Input, frames_of }
import ./scenes { Part, free_list, list, page, play, show }

test "a wheel waits for the first layout" {
  var ui = Ui<Int>.new()
  first = show(edit ui, [:move(point(5, 5)), wheel(0, 10)], [free_list()])
  expect first.offsets() == [offset(0, 0)] and first.report.unused_wheel == offset(0, 0)
  expect first.report.needs_frame and show(edit ui, [], [free_list()]).offsets() == [offset(0, 10)]
}

test "wheels share a frame across whatever gets none, and each happens where it arrived" {
  early: List<Event> = [wheel(0, 1), :move(point(5, 5)), wheel(0, 2), :leave, wheel(0, 4), :cancel]
  late: List<Event> = [:release(point(6, 6)), wheel(0, 8), :move(point(7, 7))]
  frames = play([early + late, []], [free_list()])
  expect frames[0].offsets() == [offset(0, 10)] and frames[0].report.unused_wheel == offset(0, 5)
  expect frames.map(it => it.pointer) == [point(6, 6), point(7, 7)]
}

test "wheels keep their place among clicks" {
  burst = click(point(5, 5)) + click(point(5, 15)) + [wheel(0, 20)] + click(point(5, 15))
  frames = play([burst] + List.filled(9, List<Event>()), [free_list()])
  expect frames.map(it => it.controls.find_where(row => row.was_pressed))
    == [0, none, none, 1, none, none, none, 3, none, none]
  expect frames.map(it => it.controls.find_where(row => row.was_clicked))
    == [none, 0, none, none, 1, none, none, none, 3, none]
  expect frames.map(it => it.offset().y) == [0, 0, 0, 0, 0, 0, 20, 20, 20, 20]
  expect frames.find_where(it => not it.report.needs_frame) == 9
}

test "the wheel scrolls during a hold, and a slow release is judged by what it showed" {
  here = point(5, 5)
  frames = play([[:press(here)], [wheel(0, 40)], [:release(here)]], [free_list()])
  expect frames[1].offsets() == [offset(0, 40)] and frames[1].controls[0].is_held
  expect frames[1].controls[0].drag == Drag { origin: here, position: here, step: offset(0, 0) }
  expect frames[2].controls[0].was_released and not frames[2].controls[0].was_clicked
  expect frames[2].hovered() == "list/r4"
}

test "a quick release is judged by the press's layout, even behind a wheel" {
  here = point(5, 5)
  frames = play([[:press(here), wheel(0, 40), :release(here)], [], []], [free_list()])
  expect frames.map(it => it.controls[0].was_pressed) == [true, false, false]
  expect frames.map(it => it.offset().y) == [0, 40, 40]
  expect frames.map(it => it.controls[0].was_clicked) == [false, false, true]
}

test "a press lands on the row that the wheels before it scrolled to" (
  arrivals: List<Arrival<Input>>,
) {
  step = each(1, 7)
  var expected = List<Int>(), scrolled = 0, pointer: Int? = none
  for arrival in arrivals {
    if arrival.input is :move(y) | :press(y) | :release(y) { pointer = y }
    if arrival.input is :leave { pointer = none }
    if pointer is some(y) and y < 10 {
      if arrival.input is :wheel(_, distance) { scrolled = (scrolled + distance).clamp(0, 40) }

      // With a step of 7, the last two stops are 35 and the limit.
      top_row = if step == 7 and scrolled >= 38 { 40 } else { (scrolled + step / 2) / step * step }
      if arrival.input is :press(_) { expected.push(top_row + y) }
    }
  }

  rows = List.filled_by(50, n => Part.control(Control { name: "{n}", rect: rect(0, n, 10, 1) }))
  scene = [list(rect(0, 0, 10, 10), extent(10, 50), extent(1, step), parts: rows)]
  var pressed = List<Int>()
  for seen in frames_of(arrivals, scene) {
    for index, row in seen.controls {
      if row.was_pressed { pressed.push(index) }
    }
  }

  expect pressed == expected
}

test "a wheel of no distance gets a frame, and nothing more" {
  frames = play([[:move(point(5, 5))], [wheel(0, 0)], []])[1..]
  expect frames.all(it => it.offset() == offset(0, 0) and it.report.unused_wheel == offset(0, 0))
  expect frames.map(it => it.report.needs_frame) == [true, false]
}

test "a wheel behind a cancel waits for the layout after it" {
  here = point(5, 5)
  frames =
    play([[:move(here)], [:press(here)], [wheel(0, 30)], [:cancel, wheel(0, 10)], [], []])[1..]
  expect frames.map(it => it.offset()) == [0, 30, 30, 30, 40].map(y => offset(0, y))
  expect frames.map(it => it.controls[0].is_held) == [true, true, false, false, false]
  expect frames.map(it => it.controls[0].was_canceled) == [false, false, true, false, false]
  expect not frames.any(it => it.controls[0].was_clicked)
  expect frames[2..].all(it => it.controls[3].is_hovered)
}

test "wheels that share a frame go by one layout, so the split decides which region scrolls" {
  scene = [page(list(rect(0, 10, 100, 35), step: extent(1, 1)))]
  apart = play([[:move(point(5, 5))], [wheel(0, 20)], [wheel(0, 20)]], scene)
  expect apart[2].offsets() == [offset(0, 20), offset(0, 20)]
  together = play([[:move(point(5, 5))], [wheel(0, 20), wheel(0, 20)]], scene)
  expect together[1].offsets() == [offset(0, 40), offset(0, 0)]
}
