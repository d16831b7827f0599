# widgets
Hover, press, capture, scrolling and remembered state for interfaces that declare their controls
afresh on every frame, such as debug panels. You pass in the pointer's events and name some
rectangles, and get back what happened to each. The window, the layout and the drawing stay yours.

Add it with `stet add PATH/TO/THIS/FOLDER local/widgets`.

```stet
import local/widgets { Event, Point, Rect, Ui }

fn main() {
  var ui = Ui<Int>.new()  // Int is the type of what controls remember.

  // A whole click arrived since the last frame.
  var events: List<Event> = [:press(Point { x: 5, y: 5 }), :release(Point { x: 5, y: 5 })]

  loop {
    report = ui.frame(events, (edit frame) => {
      frame.scope("toolbar", (edit toolbar) => {
        button = toolbar.control("add", Rect { x: 0, y: 0, width: 80, height: 20 })
        edit clicks = toolbar.remember("add", 0)
        if button.was_clicked {
          clicks += 1
          Console.print("clicks: {clicks}")  // This prints once.
        }
      })
    })

    events.clear()
    for duplicate in report.duplicates { Log.line("{duplicate}") }
    if not report.needs_frame { break }  // A real program would wait for more input here.
  }
}
```

demo/main.stet is a whole panel, with buttons, a slider and sections that can be reordered.

A region scrolls and clips what's declared inside it. With a step, it scrolls by whole rows:

```stet
import local/widgets { Extent, Frame, Rect }

pub fn declare_list(edit frame: Frame<Int>, names: [Text]) {
  viewport = Rect { x: 0, y: 0, width: 100, height: 30 }
  content = Extent { width: 100, height: 10 * names.size }
  row_step = Extent { width: 1, height: 10 }
  frame.region("list", viewport, content, step: row_step, (edit list, view) => {
    for index, name in names {
      rect = Rect { x: 0, y: 10 * index, width: 80, height: 10 }
      row = list.control(name, rect)

      // A real program would draw the row there, clipped to view.visible.
      if row.is_hovered { Console.print("{name} is at {view.corner.y + rect.y}") }
    }
  })
}
```

**Don't declare a control only while what it covers is hovered.** It takes that hover away, so it
will flicker, miss its clicks and never let the caller sleep. For a button that shows while its row
is hovered, declare it in every frame, and let the hover decide only whether it's drawn:

```stet
import local/widgets { Frame, Rect }

pub fn declare_row(edit frame: Frame<Int>) {
  row = frame.control("row", Rect { x: 0, y: 0, width: 80, height: 10 })
  delete = frame.control("delete", Rect { x: 70, y: 0, width: 10, height: 10 })
  if row.is_hovered or delete.is_hovered or delete.is_held { Console.print("draw the button") }
  if row.was_clicked { Console.print("open") }
  if delete.was_clicked { Console.print("delete") }
}
```

The button is there even when it isn't drawn. So a press with no hover before it, such as a tap on a
touch screen, can click it unseen.

## Calls
| Call | What it does |
|-|-|
| `Ui<State>.new(grace_frames = 0)` | Makes an interface. For several kinds of state, make State a record or a variant. |
| `ui.frame(events, declare)` | Runs a frame, and returns a Report: `needs_frame`, `hovered`, `holder`, `duplicates` and `unused_wheel`. `declare` has to handle its own failures, so that every frame ends. |
| `ui.remembered(id)` | Reads state between frames. `Id.of(["toolbar", "add"])` makes an identity. |
| `frame.control(name, rect, layer = 0)` | Declares a control, and returns its Interaction: `is_hovered`, `is_held`, `was_pressed`, `was_released`, `was_clicked`, `was_canceled` and `drag`. |
| `frame.scope(name, declare)` | Nests names, and passes on what `declare` returns or fails with. Name a list's rows by their keys, and not by their positions. |
| `frame.region(name, viewport, content, layer = 0, jump_to = none, step = 1 by 1, declare)` | Declares a region, which is both a control and a scope, and passes on what `declare` returns or fails with. `declare` also gets a View: `interaction`, the `offset` that it's shown at, and in window coordinates the content's `corner` and the viewport's `visible` part. |
| `frame.remember(name, initial)` | Returns the state under that name, to read or change in place. |
| `frame.id(name)`, `frame.pointer()` | The identity that a name has here, and where the pointer is in this frame. |
| `frame.request_frame()` | Asks for another frame, for an animation or a change that no input caused. |

The events are `:move(point)`, `:press(point)`, `:release(point)`, `:leave` (the pointer left the
window), `:cancel` (the window lost the focus) and `:wheel(Distance { x, y })`. There's one pointer,
with one button. Coordinates are whole numbers, and those of a point, a distance, a viewport, a
content's size and a step fit in 32 bits.

## How it behaves
- **Overlaps** are resolved by the previous frame's rectangles: the highest layer wins, and then the
  latest declaration. To block what's behind a dialog, or to notice a click outside a menu, declare
  a control as its backdrop. To clip a control, put it in a region.
- **A press** gives the control under it the hold, until a release, a cancel or a frame that doesn't
  declare it. Nothing else is hovered meanwhile. A release over the holder is a click.
- **A drag** is at the last point reported from its press up to its ending, as far as the frames
  have got through the input. Leaving the window doesn't end it, and a second press cancels it
  without moving it.
- **Rapid input** is queued. A frame acts on one press, release or cancel, and moves are merged. A
  press waits one frame after a release or a cancel, to land on whatever that click changed, so a
  burst takes three frames for each click.
- **A region** ranks among its neighbors as one control. Its contents lie above it, and their layers
  rank them only among themselves. They're placed from the content's corner and clipped to every
  viewport around them, but count as declared even when hidden. The pointer and drags stay in window
  coordinates.
- **An offset** starts at (0, 0), and each declaration brings it between 0 and the content's size
  minus the viewport's. `jump_to` sets it at once, over that frame's wheel. It's kept and retired as
  state is, apart from your own. A region that repeats a control's identity stays at (0, 0).
- **A step** is an Extent, such as a column's width and a row's height. On each axis, one of 1 or
  less counts as none. So does one that's larger than the region's own viewport in that declaration,
  since it would skip content. Enclosing viewports play no part in that.
- **A stop** is a multiple of the step within the limits, or the limit itself, so the last row can
  be seen whole. The region is shown at the stop nearest its offset, and at the lower one in a tie.
  The View, hovers and presses go by what's shown. A jump goes to the stop at or below it, which
  becomes the offset. A wheel's part of a step is kept, also through a changed declaration, so a
  trackpad's small wheels add up. When they've left the offset halfway between two stops, the least
  wheel can still tip it, and a click right behind that wheel lands on the row that it brings.
- **The wheel** goes to the innermost region that is, or encloses, the control on top where it
  happened, by the previous frame's layout. Positive distances increase the offset. On each axis,
  what a region can't use passes outward, and `unused_wheel` totals what none used. Wheels are
  queued in order with clicks, wait as a press does, and scroll during a hold too. Consecutive ones
  share a frame of their own. A press doesn't wait for a caller that zooms by `unused_wheel`, so a
  click that's queued right behind such a wheel lands on the layout from before the zoom.
- **Duplicates** are reported. Each frame's first declaration responds, and the others stay idle but
  still cover what's beneath them. The hold and the state belong to the identity, so duplicates
  share them, and one can get a click that began on another. Opening a scope twice is reported too.
- **State** is in use in each frame that remembers it, or declares a control with its name. It's
  retired once it has gone unused for more than `grace_frames` frames in a row.

A frame of 1,000 controls, each with its own scope and state, took 0.4 ms in bench/main.stet, and
one of 10,000 took 7 ms. A call costs more the deeper its scope is: a frame of 100 nested scopes,
each with a control and state, took 0.6 ms, and one of 1,000 took 60 ms. Each wheel looks
through the controls once for each level of regions under it: a frame of 10,000 rows in a region,
with 100 wheels, took 5 ms.

## What's proved
The rules about whole frames are in proved.stet. They're proved for a `Ui<Int>`, any events, and any
calls in scopes and regions of any depth, which may return or fail. What a list of events means is
spelled out in proofs/strokes.stet, and which control is on top in proofs/overlaps.stet. The rules
are about frames that finish, and "Panics" below says what could stop one.

- **Holds.** In a frame, at most one control is held, pressed, released, clicked or dragged, and at
  most one is hovered. A hold begins only with a press on its control, and never passes to another
  identity. It lasts until a release, a cancel, a second press or a frame that doesn't declare the
  control, which doesn't get it back by returning.
- **Overlaps.** Only the control that the previous frame put on top is hovered or pressed, for any
  rectangles, layers and regions. It is hovered whenever the button is up or it holds the pointer. A
  rectangle has just the points from its left and top edges up to, and not on, the others.
- **Clipping.** No part of a control that a region hides is hovered or pressed, by the previous
  frame's layout. A View's `offset`, `corner` and `visible` match that layout.
- **Offsets.** A region's offset is where it jumps to, or else where the last frame and any wheels
  left it, brought within its limits. On an axis with no step that counts, it's shown at exactly
  that offset. A duplicate is shown at (0, 0).
- **Steps.** On an axis with a step that counts, a region is shown at the stop nearest its offset,
  and at the lower one in a tie. Only a jump rounds the offset itself, to the stop at or below it,
  and it keeps just the offset that's shown. Whatever the step, each point of the content has an
  offset that puts it in the viewport, unless that's empty or the region is a duplicate. That the
  wheel gets it there is only tested.
- **Wheels.** Each is acted on once, in order with presses, releases and cancels, however the events
  are split among frames. So a press comes after every earlier wheel, and before any later one. On
  each axis, what the wheels move offsets by, plus `unused_wheel`, is the distance that came in.
  That's counted before the frame declares its regions, so a step, a jump or smaller content can
  make a View move by a different amount. That a wheel moves the right regions by the right
  amounts, or moves any at all, is only tested.
- **The pointer.** In the frame of a press, a release or a cancel, `frame.pointer()` is where that
  happened, and in a frame of wheels it's where the last one did. While a press or a wheel waits, it
  stays where it was, and otherwise it's at the newest position. The hover goes by that position.
  That `frame.pointer()` stays the same all through a frame, even in a region, is only tested.
- **One click.** A press on a control that stays declared makes one click, on that control alone, if
  it's released over it, and otherwise none. That holds for a quick click or a slow one, behind any
  other input, and however the layout changes. A release that has arrived by the frame of its press
  is judged by the same layout as the press, even behind wheels, and any other by the previous
  frame's.
- **Bursts.** No press, release or cancel that changes the button is lost, repeated or put out of
  order. While each frame makes the same calls, and there are either no regions or no wheels, the
  clicks are exactly those that the events describe, in order, however they're split among frames.
  That includes input before the first frame.
- **Drags.** For a control that stays declared, each frame after the press puts the drag at the last
  point reported so far, up to its release or cancel. A frame of wheels only takes it to where the
  last of those happened. Its steps add up to the way from its origin. That holds however the events
  are split among frames, and whatever input came before them.
- **Sleep.** If `needs_frame` is false, no frame was requested, all input has been acted on, and the
  report's hover is right for the newest position and this frame's own controls. `needs_frame` is
  only true after a request, or for the reasons in NOTES.md. Once input and requests stop, and the
  calls stay the same, it's false within three frames for each unfinished press, two for each
  waiting wheel, and three more.
- **Identities.** An identity is the names of its scopes, outermost first, and then its own, whether
  a frame or `Id.of` made it.
- **Duplicates.** A control or a scope is reported once for each time that a frame repeats it, and
  nothing else is. A control's second and later declarations in a frame stay idle.
- **State.** After any session, an identity has the value that was last stored under it, until it
  has gone unused for more than `grace_frames` frames in a row, and then has none. Remembering a
  name returns what's stored under it, and changing that changes no other state.
- **Panics.** No index or sum in the package goes out of range, apart from what's checked at run
  time. A point, distance, viewport, content size or step outside 32 bits panics where you make or
  pass it, and so does a `grace_frames` outside 0 to 2^56. It would also panic with regions a
  hundred million deep, 2^32 wheels in one frame, or 2^62 presses. Last, it checks that a region is
  open when it's closed, and still has its offset when a wheel reaches it. That those two checks
  never fail is only tested.

These are also only tested, mostly by comparing random sessions with a plain model
(tests/model.tests). The sessions have nested scopes, regions, steps, wheels and any layers.
- The clicks of a whole burst while the layout changes or scrolls. Each of its presses is proved by
  itself.
- What becomes of an offset in frames that leave its region out, or declare it only as a duplicate.
- The defaults of `layer`, `jump_to`, `step` and `grace_frames`. The proofs hold for any value that
  you pass, and don't say which one you get by leaving it out.
- The order of `duplicates`, what `scope` and `region` return or fail with, and the texts of
  identities and duplicates.
- A State other than Int. The examples use a Text, an optional and a type that can't be copied.
