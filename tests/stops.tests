// The harms that a step must never do, for a region of any sizes, tested without the model.
import widgets { Event, Offset, Ui }
import ./helpers { extent, offset, point, rect, wheel }
import ./scenes { Part, list, show }

type Short = Int where -2 <= it <= 14
type Long = Int where -2 <= it <= 40
type Small = Int where -40 <= it <= 40

// One axis of a declaration.
data Sizes { viewport: Short, content: Long, step: Short }
data Declared { x: Sizes, y: Sizes }

fn Declared.scene(self, jump_to: Offset? = none) -> List<Part> {
  viewport = rect(0, 0, @x.viewport, @y.viewport)
  [list(viewport, extent(@x.content, @y.content), extent(@x.step, @y.step), jump_to, parts: [])]
}

// A wheel with the pointer on the viewport's corner, which even the smallest viewport has.
fn corner_wheel(x: Int, y: Int) -> List<Event> { [:move(point(0, 0)), wheel(x, y)] }

// A frame makes the declaration of the one before, unless it has its own.
data Turn { wheel: (Small, Small), declared: Declared?, jump_to: (Small, Small)? }

test "a jump is just like one to where it was shown" (first: Declared, turns: List<Turn>) {
  var ui = Ui<Int>.new(), twin = Ui<Int>.new(), declared = first
  for turn in turns {
    declared = turn.declared else declared
    events = corner_wheel(turn.wheel.0, turn.wheel.1)
    seen = show(edit ui, events, declared.scene(turn.jump_to.map(((x, y)) => offset(x, y))))
    expect show(edit twin, events, declared.scene(turn.jump_to.map(_ => seen.offset()))) == seen
  }
}

// Turns the least wheel until the region moves. Returns how far it turned, and what's then shown.
fn turn_until_moved(
  edit ui: Ui<Int>,
  it: Declared,
  from: Offset,
  x: Int,
  y: Int,
) -> (Int, Offset)? {
  for distance in 1..=40 {
    shown = show(edit ui, corner_wheel(x, y), it.scene()).offset()
    if shown != from { return (distance, shown) }
  }

  none
}

test "it takes half the way to the next stop to move a region, either way" (
  it: Declared,
  start: (Long, Long),
) {
  (x, y) = each((1, 0), (0, 1))
  var ui = Ui<Int>.new()
  low = show(edit ui, [], it.scene(offset(start.0, start.1))).offset()
  (forward, high) = turn_until_moved(edit ui, it, low, x, y) else return
  _ = show(edit ui, [], it.scene(high))
  gap = high.x - low.x + high.y - low.y
  expect forward == gap / 2 + 1
  expect turn_until_moved(edit ui, it, high, -x, -y) == (gap - gap / 2, low)
}

test "the wheel brings every point of the content into a viewport that isn't empty" (it: Declared) {
  if it.x.viewport <= 0 or it.y.viewport <= 0 { return }

  // This crosses the content at each height in turn, as one reads a page.
  var ui = Ui<Int>.new(), offsets = Set<Offset>()
  offsets.add(show(edit ui, [], it.scene()).offset())
  for _ in 0..max(it.y.content, 0) {
    for _ in 0..max(it.x.content, 0) {
      offsets.add(show(edit ui, corner_wheel(1, 0), it.scene()).offset())
    }

    offsets.add(show(edit ui, corner_wheel(-40, 1), it.scene()).offset())
  }

  for x in 0..max(it.x.content, 0) {
    for y in 0..max(it.y.content, 0) {
      expect offsets.any(at => rect(at.x, at.y, it.x.viewport, it.y.viewport).contains(point(x, y)))
    }
  }
}
