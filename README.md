# widgets
Hover, press, capture and remembered state for interfaces that declare their controls afresh on
every frame, such as debug panels. You pass in the pointer's events and name some rectangles, and
get back what happened to each. The window, the layout and the drawing stay yours.

Add it with `stet add PATH/TO/THIS/FOLDER local/widgets`.

```stet
import local/widgets { Event, Point, Rect, Ui }

fn main() {
  var ui = Ui<Int>.new()  // Int is the type of what controls remember.

  // A whole click arrived since the last frame.
  var events: List<Event> = [:press(Point { x: 5, y: 5 }), :release(Point { x: 5, y: 5 })]

  loop {
    report = ui.frame(events, (edit frame) => {
      frame.scope("toolbar", (edit toolbar) => {
        button = toolbar.control("add", Rect { x: 0, y: 0, width: 80, height: 20 })
        edit clicks = toolbar.remember("add", 0)
        if button.was_clicked {
          clicks += 1
          Console.print("clicks: {clicks}")  // This prints once.
        }
      })
    })

    events.clear()
    for duplicate in report.duplicates { Log.line("{duplicate}") }
    if not report.needs_frame { break }  // A real program would wait for more input here.
  }
}
```

demo/main.stet is a whole panel, with buttons, a slider and sections that can be reordered.

## Calls
| Call | What it does |
|-|-|
| `Ui<State>.new(grace_frames = 0)` | Makes an interface. For several kinds of state, make State a record or a variant. |
| `ui.frame(events, declare)` | Runs a frame, and returns a Report: `needs_frame`, `hovered`, `holder` and `duplicates`. `declare` has to handle its own failures, so that every frame ends. |
| `ui.remembered(id)` | Reads state between frames. `Id.of(["toolbar", "add"])` makes an identity. |
| `frame.control(name, rect, layer = 0)` | Declares a control, and returns its Interaction: `is_hovered`, `is_held`, `was_pressed`, `was_released`, `was_clicked`, `was_canceled` and `drag`. |
| `frame.scope(name, declare)` | Nests names, and passes on what `declare` returns or fails with. Name a list's rows by their keys, and not by their positions. |
| `frame.remember(name, initial)` | Returns the state under that name, to read or change in place. |
| `frame.id(name)`, `frame.pointer()` | The identity that a name has here, and where the pointer is in this frame. |
| `frame.request_frame()` | Asks for another frame, for an animation or a change that no input caused. |

The events are `:move(point)`, `:press(point)`, `:release(point)`, `:leave` (the pointer left the
window) and `:cancel` (the window lost the focus). There's one pointer, with one button.
Coordinates are whole numbers, and a point's fit in 32 bits.

## How it behaves
- **Overlaps** are resolved by the previous frame's rectangles: the highest layer wins, and then the
  latest declaration. To block what's behind a dialog, or to notice a click outside a menu, declare a
  control as its backdrop. To clip a control, pass the part of it that's visible.
- **A press** gives the control under it the hold, until a release, a cancel or a frame that doesn't
  declare it. Nothing else is hovered meanwhile. A release over the holder is a click.
- **A drag** is at the last point reported from its press up to its ending, as far as the frames
  have got through the input. Leaving the window doesn't end it, and a second press cancels it
  without moving it.
- **Rapid input** is queued. A frame acts on one press, release or cancel, and moves are merged. A
  press waits one frame after a release or a cancel, to land on whatever that click changed, so a
  burst takes three frames for each click.
- **A duplicate** control stays idle, but still covers what's beneath it. Opening a scope twice is
  reported too. State belongs to the identity, so duplicates share it.
- **State** is in use in each frame that remembers it, or declares a control with its name. It's
  retired once it has gone unused for more than `grace_frames` frames in a row.

A frame of 1,000 controls, each with its own scope and state, took 0.4 ms in bench/main.stet, and
one of 10,000 took 7 ms.

## What's proved
- In a frame, at most one control is held, pressed, released, clicked or dragged, and at most one is
  hovered.
- A hold begins only on the control that was on top where the press was, and never passes to another.
  After a frame, a control that it didn't declare doesn't hold the pointer.
- A press and a release on a control that arrive together make one click, on that control alone,
  wherever the next two frames put it, as long as both declare it. This is for an interface that has
  caught up with its input, and isn't waiting for a layout. After that, an idle frame or an event
  other than a press clicks nothing.
- However a drag's events are split among frames, each frame after its press puts it at the last
  point reported so far, up to its ending, and its steps add up to the way there. This is for a
  control that stays declared, and a press that's the first event since the interface caught up with
  its input and stopped waiting for a layout.
- A control whose identity is already in the frame is reported and stays idle, and no other control
  is reported.
- Remembering a name returns what was stored under it, and changing that changes no other state.
- No index or sum in the package goes out of range, apart from the count of frames that a state has
  gone unused, which is checked at run time. So is a point's range, where you make one.

The rules about whole frames are proved for a `Ui<Int>` and any list of controls one scope deep
(proved.stet).

These are only tested, mostly by random sessions against a plain model: bursts of several clicks,
slow clicks, cancels and where they leave the pointer and the hover, a drag whose press arrives
behind other input, which points a rectangle contains, that a queued press keeps its position,
duplicate scopes, `needs_frame`, and that state is kept from frame to frame and retired on time.
