// What a row loses if its list leaves it undeclared while it's out of sight.
import widgets { Id, Ui }
import ../helpers { offset, point, wheel }
import ./scenes { Part, list, rows, show, started }

fn without_first_row() -> List<Part> { [list(parts: rows()[1..])] }

fn remembering_first_row(initial: Int) -> List<Part> {
  [list(parts: rows() + [Part.remember("r0", initial)])]
}

test "a row that's left out loses its hold with no ending" {
  here = point(5, 5)
  var ui = started()
  _ = show(edit ui, [:move(here)])
  expect show(edit ui, [:press(here)]).report.holder == Id.of(["list", "r0"])

  away = show(edit ui, [wheel(0, 10)], without_first_row())
  expect away.offset() == offset(0, 10) and away.report.holder is none

  back = show(edit ui, [wheel(0, -10)]).controls[0]
  last = show(edit ui, [:release(here)]).controls[0]
  expect not [back, last].any(it => it.was_released or it.was_clicked or it.was_canceled)
  expect last.is_hovered
}

test "a row that's left out loses its state once the grace runs out" {
  (grace_frames, expected) = each((0, 0), (1, 7))
  var ui = Ui<Int>.new(grace_frames)
  _ = show(edit ui, [])
  _ = show(edit ui, [:move(point(5, 5))])

  _ = show(edit ui, [], remembering_first_row(7))
  _ = show(edit ui, [wheel(0, 10)], without_first_row())
  _ = show(edit ui, [wheel(0, -10)], remembering_first_row(0))
  expect ui.remembered(Id.of(["list", "r0"])) == expected
}
