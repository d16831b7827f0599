// Where `jump_to` takes a region, and what it leaves for the frames after it.
import widgets { Ui }
import ../helpers { extent, offset, point, wheel }
import ./generated { Declared, Small, corner_wheel }
import ./scenes { free_list, jump, jumped_to, list, offsets_of, page, play, show, started }

test "a jump is shown at the multiple below, or at the limit" {
  expect offsets_of([29, 30, 64, 65, 999, -4].map(y => jump(y)))
    == [20, 30, 60, 65, 65, 0].map(y => offset(0, y))
}

test "a jump overrides the wheel of its frame" {
  var ui = Ui<Int>.new()
  _ = show(edit ui, [:move(point(5, 5))], [free_list()])
  jumped = show(edit ui, [wheel(0, 100)], [free_list(offset(0, 3))])
  expect jumped.offsets() == [offset(0, 3)] and jumped.report.unused_wheel == offset(0, 30)
}

test "a jump drops any part of a row, both a wheel's and its own" {
  var ui = started()
  _ = show(edit ui, [:move(point(5, 5)), wheel(0, 9)])
  expect show(edit ui, [], [jump(each(20, 29))]).offset() == offset(0, 20)
  expect show(edit ui, [wheel(0, 1)]).offset() == offset(0, 20)
}

test "wheels go on from where a jump was shown" {
  var ui = jumped_to(29)
  expect show(edit ui, [wheel(0, 1)]).offset() == offset(0, 20)
  expect show(edit ui, [wheel(0, 39)]).offset() == offset(0, 60)
}

test "a changed declaration goes on from where a jump was shown" {
  expect offsets_of([jump(29), list(content: extent(100, 60)), list(step: extent(1, 1))])
    == [20, 20, 20].map(y => offset(0, y))
}

// A frame makes the declaration of the one before, unless it has its own.
data Turn { wheel: (Small, Small), declared: Declared?, jump_to: (Small, Small)? }

test "a jump is just like one to where it was shown" (first: Declared, turns: List<Turn>) {
  var ui = Ui<Int>.new(), twin = Ui<Int>.new(), declared = first
  for turn in turns {
    declared = turn.declared else declared
    events = corner_wheel(turn.wheel.0, turn.wheel.1)
    seen = show(edit ui, events, declared.scene(turn.jump_to.map(((x, y)) => offset(x, y))))
    expect show(edit twin, events, declared.scene(turn.jump_to.map(_ => seen.offset()))) == seen
  }
}

test "a jump that would just reveal a row leaves it cut off, unless the caller rounds up" {
  expect offsets_of([jump(15), jump(20)]) == [offset(0, 10), offset(0, 20)]
}

test "a region that jumps in every frame can't be scrolled, and still uses up the wheel" {
  frames =
    play([[:move(point(5, 5))], [wheel(0, 30)], [wheel(0, 30)], [wheel(0, 80)]], [page(jump(0))])

  expect frames[1..].map(it => it.views[0].offset) == [0, 0, 15].map(y => offset(0, y))
  expect frames.all(it => it.views[1].offset == offset(0, 0))
  expect frames.all(it => it.report.unused_wheel == offset(0, 0))
}
