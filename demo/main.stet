// A debug panel that's drawn in characters, and driven by a script in place of a real mouse. To
// start your own, keep the loop in `Panel.handle`, and give it your window's events and drawing.
import widgets { Event, Frame, Interaction, Point, Rect, Ui }

const panel_width = 24
const max_volume = 10

// What a control remembers for itself. The program's own data is in Panel.
data Remembered { is_open: Bool = false }

data Panel {
  volume: Int = 3,
  spawned: Int = 0,
  sections: List<Text> = ["physics", "lights"],
  lines: List<Text> = [],
}

// The rectangle of the line that's drawn next.
fn Panel.next_line(self) -> Rect { Rect { x: 0, y: @lines.size, width: panel_width, height: 1 } }

fn Panel.draw(edit self, text: Str, interaction: Interaction = Interaction {}) {
  marker = if interaction.is_held {
    "  <- held"
  } else if interaction.is_hovered {
    "  <- hovered"
  } else {
    ""
  }

  @lines.push("|{text.pad_end(panel_width)}|{marker}")
}

// A widget is a function that declares a control, reacts to it and draws it.
fn Panel.button(edit self, edit frame: Frame<Remembered>, name: Str) -> Bool {
  interaction = frame.control(name, @next_line())
  @draw("[ {name} ]", interaction)
  interaction.was_clicked
}

fn Panel.volume_slider(edit self, edit frame: Frame<Remembered>) {
  interaction = frame.control("volume", @next_line())

  // A drag may go on far outside the slider.
  if interaction.drag is some(drag) { @volume = Int(drag.position.x).clamp(0, max_volume) }
  @draw("{"=".repeat(@volume)}O{"-".repeat(max_volume - @volume)} volume {@volume}", interaction)
}

// Each section has a scope, so they can all call their control "header".
fn Panel.section(edit self, edit frame: Frame<Remembered>, name: Str) {
  frame.scope(name, (edit inner) => {
    interaction = inner.control("header", @next_line())
    edit state = inner.remember("header", Remembered {})
    if interaction.was_clicked { state.is_open = not state.is_open }

    @draw("{if state.is_open { "v" } else { ">" }} {name}", interaction)
    if state.is_open { @draw("    all is well") }
  })
}

fn Panel.declare(edit self, edit frame: Frame<Remembered>) {
  @lines.clear()
  @draw("{@spawned} spawned")
  if @button(edit frame, "spawn") { @spawned += 1 }
  @volume_slider(edit frame)
  if @button(edit frame, "sort") { @sections.sort() }
  for name in copy @sections { @section(edit frame, name) }
}

// Runs frames until the panel has nothing more to show, and returns how many that took. A real
// program shows each one, and passes each the events that arrived since the one before.
fn Panel.handle(edit self, edit ui: Ui<Remembered>, take events: List<Event>) -> Int {
  var frame_count = 0
  loop {
    report = ui.frame(events, (edit frame) => @declare(edit frame))
    events.clear()
    frame_count += 1
    for duplicate in report.duplicates { Log.line("{duplicate}") }
    if not report.needs_frame { return frame_count }
  }
}

fn click(line: Int) -> List<Event> {
  [:press(Point { x: 3, y: line }), :release(Point { x: 3, y: line })]
}

fn main() {
  script: List<(Text, List<Event>)> = [
    ("The panel opens", []),
    ("Two clicks arrive at once", click(1) + click(1)),
    (
      "The slider is dragged, and keeps the pointer",
      [:press(Point { x: 3, y: 2 }), :move(Point { x: 8, y: 5 })],
    ),
    ("It's let go, and a section is opened", [Event.release(Point { x: 8, y: 5 })] + click(4)),
    ("The sections are sorted, and the same one stays open", click(3)),
  ]

  var ui = Ui<Remembered>.new(), panel = Panel {}
  for (caption, events) in script {
    frame_count = panel.handle(edit ui, events)
    Console.print("{caption} ({frame_count.with_noun("frame", "frames")}):")
    Console.print("{panel.lines.join("\n")}\n")
  }
}
