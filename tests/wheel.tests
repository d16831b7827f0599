import widgets { Drag, Event, Frame, Id, Interaction, Offset, Point, Report, Ui, View }
import ./helpers { click, extent, offset, point, rect, wheel }

// What a frame told its regions and the list's rows, each in their order.
data Seen { views: List<View> = [], rows: List<Interaction> = [], pointer: Point? = none }

data Shown { seen: Seen, report: Report }

fn Shown.offsets(self) -> List<Offset> { @seen.views.map(view => view.offset) }

fn Shown.hovered(self) -> Text {
  if @report.hovered is some(id) { "{id}" } else { "" }
}

type Scene = list | nested | covered | twins | empty

fn declare(edit frame: Frame<Int>, scene: Scene, edit seen: Seen, jump_to: Offset?) {
  match scene {
    :empty => {}
    :list | :twins => frame.region(
      "list",
      rect(0, 0, 100, 30),
      extent(100, 100),
      0,
      jump_to,
      (edit list, view) => {
        seen.views.push(view)
        for n in 0..10 {
          seen.rows.push(list.control("r{n}", rect(0, 10 * n, 80, 10)))
        }
      },
    )
    :nested => frame.region("page", rect(10, 10, 100, 50), extent(130, 200), (edit page, view) => {
      seen.views.push(view)
      seen.views.push(page.region("inner", rect(0, 20, 50, 40), extent(50, 60), (edit _, it) => it))
    })
    :covered => {
      frame.control("dialog", rect(0, 0, 20, 20), 2)
      frame.region("list", rect(0, 0, 100, 30), extent(100, 100), 1, (edit list, view) => {
        seen.views.push(view)
        list.control("high", rect(0, 0, 40, 100), 9)
        list.control("low", rect(0, 0, 60, 100), -9)
      })

      frame.control("behind", rect(0, 0, 100, 100))
    }
  }

  if scene is :twins {
    seen.views.push(
      frame.region("list", rect(0, 50, 100, 30), extent(100, 100), (edit _, it) => it)
    )
  }
}

fn show(edit ui: Ui<Int>, events: [Event], scene: Scene = :list, jump_to: Offset? = none) -> Shown {
  var seen = Seen {}
  report = ui.frame(events, (edit frame) => {
    seen.pointer = frame.pointer()
    declare(edit frame, scene, edit seen, jump_to)
  })

  Shown { seen, report }
}

// Shows the scene once, and then runs a frame for each list of events.
fn play(frames: [List<Event>], scene: Scene = :list) -> List<Shown> {
  var ui = Ui<Int>.new()
  _ = show(edit ui, [], scene)
  frames.map(events => show(edit ui, events, scene))
}

test "the wheel scrolls the region under the pointer, and the rest is reported" {
  frames = play([
    [:move(point(5, 5)), wheel(0, 25)],
    [],
    [],
    [wheel(0, 100), wheel(0, -10)],
    [:move(point(5, 35)), wheel(0, 7)],
  ])

  expect frames.map(it => it.offsets()[0].y) == [25, 25, 25, 60, 60]
  expect frames[0].seen.views[0].corner == offset(0, -25)
  expect frames.map(it => it.hovered()) == ["list/r0", "list/r3", "list/r3", "list/r3", ""]
  expect frames.map(it => it.report.needs_frame) == [true, true, false, true, true]
  expect frames.map(it => it.report.unused_wheel.y) == [0, 0, 0, 55, 7]
}

test "wheels keep their place among clicks" {
  burst = click(point(5, 5)) + click(point(5, 15)) + [wheel(0, 20)] + click(point(5, 15))
  frames = play([burst] + List.filled(9, List<Event>()))
  expect frames.map(it => it.seen.rows.find_where(row => row.was_pressed))
    == [0, none, none, 1, none, none, none, 3, none, none]
  expect frames.map(it => it.seen.rows.find_where(row => row.was_clicked))
    == [none, 0, none, none, 1, none, none, none, 3, none]
  expect frames.map(it => it.offsets()[0].y) == [0, 0, 0, 0, 0, 0, 20, 20, 20, 20]
  expect frames.find_where(it => not it.report.needs_frame) == 9
}

test "what an inner region can't use passes outward, on each axis" {
  frames = play([[], [:move(point(15, 35)), wheel(40, 45)]], :nested)
  expect frames[0].seen.views[1].corner == offset(10, 30)
  expect frames[0].seen.views[1].visible == rect(10, 30, 50, 30)
  expect frames[1].offsets() == [offset(30, 25), offset(0, 20)]
  expect frames[1].report.unused_wheel == offset(10, 0)
  expect frames[1].seen.views.all(view => view.corner == offset(-20, -15))
  expect frames[1].seen.views[1].visible == rect(10, 10, 20, 35)
}

test "a control that covers a region keeps the wheel from it" {
  moves =
    [point(30, 5), point(50, 5), point(90, 5), point(30, 35)].map(to => copy [Event.move(to)][..])
  frames = play([[Event.move(point(5, 5)), wheel(0, 10)]] + moves, :covered)
  expect frames.map(it => it.hovered()) == ["dialog", "list/high", "list/low", "list", "behind"]
  expect frames[0].offsets() == [offset(0, 0)] and frames[0].report.unused_wheel == offset(0, 10)
}

test "the wheel scrolls during a hold, and a slow release is judged by what it showed" {
  here = point(5, 5)
  frames = play([[:press(here)], [wheel(0, 40)], [:release(here)]])
  expect frames[1].offsets() == [offset(0, 40)] and frames[1].seen.rows[0].is_held
  expect frames[1].seen.rows[0].drag == Drag { origin: here, position: here, step: offset(0, 0) }
  expect frames[2].seen.rows[0].was_released and not frames[2].seen.rows[0].was_clicked
  expect frames[2].hovered() == "list/r4"
}

test "a quick release is judged by the press's layout, even behind a wheel" {
  frames = play([[:press(point(5, 5)), wheel(0, 40), :release(point(5, 5))], [], []])
  expect frames.map(it => it.seen.rows[0].was_pressed) == [true, false, false]
  expect frames.map(it => it.offsets()[0].y) == [0, 40, 40]
  expect frames.map(it => it.seen.rows[0].was_clicked) == [false, false, true]
}

test "a duplicate region is reported twice, and doesn't take the wheel" {
  frames = play([[:move(point(5, 5)), wheel(0, 10)], [:move(point(5, 55)), wheel(0, 10)]], :twins)
  list = Id.of(["list"])
  expect frames.all(it => it.report.duplicates == [:control(list), :scope(list)])
  expect frames.all(it => it.offsets() == [offset(0, 10), offset(0, 0)])
  expect frames[1].hovered() == "" and frames[1].report.unused_wheel == offset(0, 10)
}

test "wheels share a frame across whatever gets none, and each happens where it arrived" {
  frames = play([
    [wheel(0, 1), :move(point(5, 5)), wheel(0, 2), :leave, wheel(0, 4), :cancel]
      + [Event.release(point(6, 6)), wheel(0, 8), :move(point(7, 7))],
    [],
  ])

  expect frames[0].offsets() == [offset(0, 10)] and frames[0].report.unused_wheel == offset(0, 5)
  expect frames.map(it => it.seen.pointer) == [point(6, 6), point(7, 7)]
}

test "a wheel waits for the first layout" {
  var ui = Ui<Int>.new()
  first = show(edit ui, [:move(point(5, 5)), wheel(0, 10)])
  expect first.offsets() == [offset(0, 0)] and first.report.unused_wheel == offset(0, 0)
  expect first.report.needs_frame and show(edit ui, []).offsets() == [offset(0, 10)]
}

test "a jump overrides the wheel of its frame" {
  var ui = Ui<Int>.new()
  _ = show(edit ui, [:move(point(5, 5))])
  jumped = show(edit ui, [wheel(0, 100)], jump_to: offset(0, 3))
  expect jumped.offsets() == [offset(0, 3)] and jumped.report.unused_wheel == offset(0, 30)
}

test "a wheel moves a region that its frame leaves out, but doesn't keep it in use" {
  (frames_away, expected) = each((1, 10), (2, 0))
  var ui = Ui<Int>.new(1)
  _ = show(edit ui, [:move(point(5, 5))])
  expect show(edit ui, [wheel(0, 10)], :empty).report.unused_wheel == offset(0, 0)
  if frames_away == 2 { _ = show(edit ui, [], :empty) }
  expect show(edit ui, []).offsets() == [offset(0, expected)]
}

test "the unused distance may be more than 32 bits" {
  (least, most) = (-(1 << 31), (1 << 31) - 1)
  frames = play([[Event.move(point(5, 5))] + List.filled(1_000, wheel(least, most))])
  expect frames[0].report.unused_wheel == offset(1_000 * least, 1_000 * most - 70)
}
