// The harness for the tests of regions. A scene lists what a frame declares, and `show` runs it.
import widgets { Event, Extent, Frame, Interaction, Offset, Point, Rect, Report, Ui, View }
import ../helpers { Control, extent, offset, point, rect }

// `remember` has a name, and its initial value.
pub type Part = control(Control) | region(Region) | remember(Text, Int)

pub data Region {
  name: Text,
  viewport: Rect,
  content: Extent,
  layer: Int = 0,
  jump_to: Offset? = none,
  step: Extent = extent(1, 1),
  parts: List<Part> = [],
}

// The rows r0 to r9, which are each 10 high.
pub fn rows() -> List<Part> {
  List.filled_by(10, n => Part.control(Control { name: "r{n}", rect: rect(0, 10 * n, 80, 10) }))
}

// The usual list scrolls by rows. Three and a half of them fit, so its limit is (0, 65).
pub fn list(
  viewport: Rect = rect(0, 0, 100, 35),
  content: Extent = extent(100, 100),
  step: Extent = extent(1, 10),
  jump_to: Offset? = none,
  parts: [Part] = rows(),
) -> Part {
  :region(Region { name: "list", viewport, content, jump_to, step, parts })
}

// The usual list, as it jumps to this height.
pub fn jump(y: Int) -> Part { list(jump_to: offset(0, y)) }

// A list with no step. Three rows fit, so its limit is (0, 70).
pub fn free_list(jump_to: Offset? = none, content: Extent = extent(100, 100)) -> Part {
  list(rect(0, 0, 100, 30), content, extent(1, 1), jump_to)
}

// A region with no step around another. Its limit is (0, 150), unless it's given another viewport.
pub fn page(inner: Part, viewport: Rect = rect(0, 0, 100, 50)) -> Part {
  :region(Region { name: "page", viewport, content: extent(100, 200), parts: [inner] })
}

// What a frame told its regions and its other controls, each in the order of their declarations.
pub data Seen { views: List<View>, controls: List<Interaction>, pointer: Point?, report: Report }

pub fn Seen.offsets(self) -> List<Offset> { @views.map(view => view.offset) }

pub fn Seen.offset(self) -> Offset {
  [view] = @views else panic("the scene has just one region")
  view.offset
}

pub fn Seen.hovered(self) -> Text {
  if @report.hovered is some(id) { "{id}" } else { "" }
}

// Runs a frame that declares this scene.
pub fn show(edit ui: Ui<Int>, events: [Event], scene: [Part] = [list()]) -> Seen {
  var views = List<View>(), controls = List<Interaction>(), pointer: Point? = none
  report = ui.frame(events, (edit frame) => {
    pointer = frame.pointer()
    declare(edit frame, scene, edit views, edit controls)
  })

  Seen { views, controls, pointer, report }
}

fn declare(
  edit frame: Frame<Int>,
  parts: [Part],
  edit views: List<View>,
  edit controls: List<Interaction>,
) {
  for part in parts {
    match part {
      :control(it) => controls.push(frame.control(it.name, it.rect, it.layer))
      :remember(name, initial) => _ = frame.remember(name, initial)
      :region(it) => {
        Region { name, viewport, content, layer, jump_to, step, .. } = it
        pointer = frame.pointer()
        frame.region(name, viewport, content, layer, jump_to, step, (edit inner, view) => {
          expect inner.pointer() == pointer  // So the one in Seen is what every control found.
          views.push(view)
          declare(edit inner, it.parts, edit views, edit controls)
        })
      }
    }
  }
}

// An interface that has shown this scene once, with no input.
pub fn started(scene: [Part] = [list()]) -> Ui<Int> {
  var ui = Ui<Int>.new()
  _ = show(edit ui, [], scene)
  ui
}

// The pointer is over the usual list, and a frame has jumped to this height.
pub fn jumped_to(y: Int) -> Ui<Int> {
  var ui = started()
  _ = show(edit ui, [:move(point(5, 5))], [jump(y)])
  ui
}

// Shows the scene once, and then runs a frame for each list of events.
pub fn play(frames: [List<Event>], scene: [Part] = [list()]) -> List<Seen> {
  var ui = started(scene)
  frames.map(events => show(edit ui, events, scene))
}

// Shows the usual list, and returns the offsets of frames that then declare these lists in turn.
pub fn offsets_of(lists: [Part]) -> List<Offset> {
  var ui = started()
  lists.map(it => show(edit ui, [], [it]).offset())
}
