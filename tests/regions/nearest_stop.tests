// Which stop a region is shown at once its step counts, and how parts of a step add up.
import widgets { Id, Offset, Ui }
import ../helpers { Arrival, click, extent, offset, point, rect, wheel }
import ./generated { Declared, Input, Long, Small, corner_wheel, frames_of, nested }
import ./scenes { Seen, jump, jumped_to, list, offsets_of, page, play, show, started }

test "three rows' distance moves three rows" {
  frames = play([[:move(point(5, 5)), wheel(0, 30)], [], [wheel(0, -20)]])
  expect frames[0].offset() == offset(0, 30) and frames[0].views[0].corner == offset(0, -30)
  expect frames[1].report.hovered == Id.of(["list", "r3"])
  expect frames[2].offset() == offset(0, 10)
}

test "the wheel reaches both ends, and the last row is seen whole" {
  frames = play([[:move(point(5, 5)), wheel(0, 100)], [:move(point(5, 34))], [wheel(0, -100)]])
  expect frames[0].offset() == offset(0, 65) and frames[0].report.unused_wheel == offset(0, 35)
  expect frames[1].report.hovered == Id.of(["list", "r9"])
  expect frames[2].offset() == offset(0, 0) and frames[2].report.unused_wheel == offset(0, -35)
}

// What frames show that have one wheel each.
fn turn(edit ui: Ui<Int>, distances: [Int]) -> List<Seen> {
  distances.map(y => show(edit ui, [wheel(0, y)]))
}

test "the nearest stop is shown, and the lower one in a tie" {
  var ui = jumped_to(30)
  frames = turn(edit ui, [-1, 1, -4, -1, 1, 9, 1])
  expect frames.map(it => it.offset()) == [30, 30, 30, 20, 30, 30, 40].map(y => offset(0, y))
  expect frames.all(it => it.report.unused_wheel == offset(0, 0))
}

test "the limit is a stop like any other, however near the last multiple" {
  var ui = jumped_to(999)
  frames = turn(edit ui, [0, -2, -1, 5, -10])
  expect frames.map(it => it.offset()) == [65, 65, 60, 65, 50].map(y => offset(0, y))
  expect frames.map(it => it.report.unused_wheel) == [0, 0, 0, 2, 0].map(y => offset(0, y))
}

test "an offset that's no longer the limit is shown at the nearest stop" {
  lists = [jump(999), list(content: extent(100, 120)), list(content: extent(100, 80))]
  expect offsets_of(lists) == [offset(0, 65), offset(0, 60), offset(0, 45)]
  expect offsets_of([jump(999), list(viewport: rect(0, 0, 100, 32))])[1] == offset(0, 68)
  expect offsets_of([jump(999), list(viewport: rect(0, 0, 100, 30))])[1] == offset(0, 60)
}

test "a press goes by the offset that's shown" {
  var ui = started()
  jumped = show(edit ui, [], [jump(29)])
  pressed = show(edit ui, click(point(5, 5)))
  clicked = show(edit ui, [])
  expect [jumped, pressed, clicked].all(it => it.offset() == offset(0, 20))
  expect pressed.controls[2].was_pressed and clicked.controls[2].was_clicked
}

test "a brush of the trackpad doesn't give a click to another row" {
  var ui = jumped_to(30)
  brushed = show(edit ui, [wheel(0, -1)] + click(point(5, 5)))
  pressed = show(edit ui, [])
  clicked = show(edit ui, [])
  expect [brushed, pressed, clicked].all(it => it.offset() == offset(0, 30))
  expect pressed.controls[3].was_pressed and clicked.controls[3].was_clicked
}

test "wheels of less than a row add up, across idle frames, and none passes outward" {
  var ui = Ui<Int>.new(), shown = List<Int>()
  scene = [page(list())]
  _ = show(edit ui, [:move(point(5, 5))], scene)
  for distance in [4, 4, 4, 4, 4, -1, -9, -9, -1] {
    seen = show(edit ui, [wheel(0, distance)], scene)
    expect seen.views[0].offset == offset(0, 0) and seen.report.unused_wheel == offset(0, 0)
    expect show(edit ui, [], scene).views[1].offset == seen.views[1].offset
    shown.push(seen.views[1].offset.y)
  }

  expect shown == [0, 10, 10, 20, 20, 20, 10, 0, 0]
}

test "the least wheels add up, even while the content grows" {
  growth = each(0, 10)
  var ui = jumped_to(0)
  for count in 1..=10 {
    shown = show(edit ui, [wheel(0, 1)], [list(content: extent(100, 100 + growth * count))])
    expect shown.offset() == offset(0, if count <= 5 { 0 } else { 10 })
  }

  var afresh = jumped_to(0)
  expect show(edit afresh, List.filled(10, wheel(0, 1))).offset() == offset(0, 10)
}

test "dropping the step shows the offset that was kept" {
  var ui = jumped_to(20)
  expect show(edit ui, [wheel(0, 4)]).offset() == offset(0, 20)
  expect show(edit ui, [], [list(step: extent(0, 0))]).offset() == offset(0, 24)
}

// Turns the least wheel until the region moves. Returns how far it turned, and what's then shown.
fn turn_until_moved(
  edit ui: Ui<Int>,
  it: Declared,
  from: Offset,
  x: Int,
  y: Int,
) -> (Int, Offset)? {
  for distance in 1..=40 {
    shown = show(edit ui, corner_wheel(x, y), it.scene()).offset()
    if shown != from { return (distance, shown) }
  }

  none
}

test "it takes half the way to the next stop to move a region, either way" (
  it: Declared,
  start: (Long, Long),
) {
  (x, y) = each((1, 0), (0, 1))
  var ui = Ui<Int>.new()
  low = show(edit ui, [], it.scene(offset(start.0, start.1))).offset()
  (forward, high) = turn_until_moved(edit ui, it, low, x, y) else return
  _ = show(edit ui, [], it.scene(high))
  gap = high.x - low.x + high.y - low.y
  expect forward == gap / 2 + 1
  expect turn_until_moved(edit ui, it, high, -x, -y) == (gap - gap / 2, low)
}

test "a step cuts no row, and loses no distance, however small the wheels" (
  step: (Small, Small),
  arrivals: List<Arrival<Input>>,
) {
  stepped = frames_of(arrivals, nested(extent(step.0, step.1)))
  free = frames_of(arrivals, nested(extent(1, 1)))
  expect stepped.size == free.size
  for at, it in stepped {
    expect it.views[0].offset == free[at].views[0].offset
    expect it.report.unused_wheel == free[at].report.unused_wheel

    (inner, unrounded) = (it.views[1].offset, free[at].views[1].offset)
    axes = [(inner.x, unrounded.x, step.0), (inner.y, unrounded.y, step.1)]
    for (shown, exact, declared) in axes {
      size = if 1 < declared <= 9 { declared } else { 1 }
      expect shown == 21 or shown % size == 0

      // The stops on either side are further from where the wheels left it, or as far and higher.
      before = (shown - 1) / size * size
      after = min(shown + size, 21)
      expect shown == 0 or shown - exact < exact - before
      expect shown == 21 or exact - shown <= after - exact
    }
  }
}
