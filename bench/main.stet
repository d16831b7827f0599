// Times frames of far more controls than a panel has. Each is three scopes deep and remembers a
// number, and a burst of clicks is queued throughout.
import widgets { Distance, Event, Extent, Point, Rect, Ui }

const frame_count = 100

fn time_frames(control_count: Int) -> Duration {
  names = List.filled_by(control_count, index => "row {index}")
  point = Point { x: 5, y: 5 }
  var ui = Ui<Int>.new(), events = List<Event>()
  for _ in 0..frame_count { events.extend([:press(point), :release(point)]) }

  start = Clock.monotonic()
  for _ in 0..frame_count {
    _ = ui.frame(events, (edit frame) => {
      frame.scope("inspector", (edit window) => window.scope("entities", (edit list) => {
        for index, name in names {
          rect = Rect { x: 0, y: index * 20, width: 200, height: 20 }
          list.scope(name, (edit row) => {
            was_clicked = row.control("select", rect).was_clicked
            row.remember("select", 0) += if was_clicked { 1 } else { 0 }
          })
        }
      }))
    })

    events.clear()
  }

  (Clock.monotonic() - start) / frame_count
}

// The rows are in a region, and each frame brings a hundred wheels.
fn time_scrolling(row_count: Int) -> Duration {
  names = List.filled_by(row_count, index => "row {index}")
  viewport = Rect { x: 0, y: 0, width: 200, height: 400 }
  content = Extent { width: 200, height: row_count * 20 }
  wheels = List.filled(100, Event.wheel(Distance { x: 0, y: 1 }))
  events = [Event.move(Point { x: 5, y: 5 })] + wheels
  var ui = Ui<Int>.new()

  start = Clock.monotonic()
  for _ in 0..frame_count {
    _ = ui.frame(events, (edit frame) => frame.region("list", viewport, content, (edit list, _) => {
      for index, name in names {
        list.control(name, Rect { x: 0, y: index * 20, width: 200, height: 20 })
      }
    }))
  }

  (Clock.monotonic() - start) / frame_count
}

fn main() {
  for count in [100, 1_000, 10_000, 100_000] {
    Console.print("{count} controls: {time_frames(count)} a frame")
    Console.print("{count} rows, scrolling: {time_scrolling(count)} a frame")
  }
}
