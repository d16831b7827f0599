# widgets
This package is for interfaces that are rebuilt on every frame, such as debug panels and small
tools. You pass in the pointer's events and name some rectangles. It tells you which one is hovered,
pressed, clicked or dragged, scrolls your lists, and remembers state for you between frames. The
window, the layout and the drawing stay yours.

To use it, run `stet add PATH/TO/THIS/FOLDER local/widgets` in your project. To see it work first,
run `stet run demo/main.stet` in this folder. That prints a whole panel, with buttons, a slider and
sections that can be reordered.

## A first button
A *frame* is one pass over your interface, which you run with `ui.frame`. You give it the events
that have arrived since the last frame, and a closure that *declares* each control. A *control* is a
rectangle with a name, and a *scope* groups names, as a folder groups files. `remember` keeps a
value from frame to frame, and `report.duplicates` lists any name that you declared twice.

To run this program, make a project with `stet new app tool empty`, and add the package to it. Then
save the program as its src/main.stet, and run `stet run`.

```stet
import local/widgets { Event, Point, Rect, Ui }

fn main() {
  var ui = Ui<Int>.new()  // Int is the type of what controls remember.

  // A whole click arrived since the last frame.
  var events: List<Event> = [:press(Point { x: 5, y: 5 }), :release(Point { x: 5, y: 5 })]

  loop {
    report = ui.frame(events, (edit frame) => {
      frame.scope("toolbar", (edit toolbar) => {
        button = toolbar.control("add", Rect { x: 0, y: 0, width: 80, height: 20 })
        edit clicks = toolbar.remember("add", 0)
        if button.was_clicked {
          clicks += 1
          Console.print("clicks: {clicks}")
        }
      })
    })

    events.clear()
    for duplicate in report.duplicates { Log.line("{duplicate}") }
    if not report.needs_frame { break }  // A real program would wait for more input here.
  }
}
```

It prints:

```text
clicks: 1
```

The loop matters. A frame finds what's under the pointer by the rectangles of the frame before it,
and it shows only one press or release. So this click takes several frames, and `needs_frame` says
whether to run another.

## A list that scrolls
A *region* is a control that scrolls and clips the controls that are declared inside it.

- Its *viewport* is the rectangle that you see it through, and its *content* is what lies behind.
- Its *offset* is how far the content has been scrolled.
- Its *limit* is the largest offset, which is the content's size minus the viewport's.
- Its *step*, if you give it one, is the size of a column and a row. The region is then only shown
  at a *stop*, which is a multiple of the step, or else the limit.
- A *jump* is when you set the offset yourself, by passing `jump_to`.

This program runs in the same way as the first. Its list has five rows of 10, of which three fit.

```stet
import local/widgets { Distance, Event, Extent, Frame, Point, Rect, Ui }

fn declare_list(edit frame: Frame<Int>, names: [Str]) {
  viewport = Rect { x: 0, y: 0, width: 100, height: 30 }
  content = Extent { width: 100, height: 10 * names.size }
  row_step = Extent { width: 1, height: 10 }
  frame.region("list", viewport, content, step: row_step, (edit list, view) => {
    for index, name in names {
      rect = Rect { x: 0, y: 10 * index, width: 80, height: 10 }
      row = list.control(name, rect)

      // A real program would draw every row here, clipped to view.visible.
      if row.was_clicked {
        Console.print("scrolled by {view.offset.y}")
        Console.print("clicked {name}, which is drawn at y = {view.corner.y + rect.y}")
      }
    }
  })
}

fn main() {
  var ui = Ui<Int>.new()
  names = ["ant", "bee", "cat", "dog", "eel"]

  // The wheel turns by a little less than two rows, and then the second row in sight is clicked.
  here = Point { x: 5, y: 15 }
  turn = Distance { x: 0, y: 18 }
  var events: List<Event> = [:move(here), :wheel(turn), :press(here), :release(here)]
  while ui.frame(events, (edit frame) => declare_list(edit frame, names)).needs_frame {
    events.clear()
  }
}
```

The stop that's nearest to 18 is 20, so it prints:

```text
scrolled by 20
clicked dog, which is drawn at y = 10
```

## How it behaves
### The pointer
There's one pointer, with one button. Its events are `:move(point)`, `:press(point)`,
`:release(point)`, `:wheel(distance)`, `:leave` for when it leaves the window, and `:cancel` for
when the window loses the focus. A rectangle includes its left and top edges and not the others, so
one whose width or height is zero or less contains nothing.

A frame's *layout* is where it put its controls. Each frame goes by the previous frame's layout to
find the control that's on top under the pointer, and that control is *hovered*. Where controls
overlap, the one with the highest `layer` is on top, and in a tie it's the one declared last. To
block what's behind a dialog, or to notice a click outside a menu, declare a control as its
backdrop.

A press gives the control under it the *hold*, which means that it has the pointer to itself, and
nothing else is hovered. The hold lasts until a release, a cancel or a frame that doesn't declare
the control. A release over the control that has the hold is a *click*.

A *drag* is the pointer's path during a hold. It's at the last point that was reported from its
press up to its ending, as far as the frames have got through the input. Leaving the window doesn't
end it, and a second press cancels it without moving it.

Rapid input is queued. A frame acts on one press, release or cancel, and moves are merged. After a
release or a cancel, a press waits one frame, so that it lands on whatever that click changed. A
burst of clicks therefore takes three frames for each.

### Names and state
A control's *identity* is the names of the scopes around it, followed by its own. *State* is a value
that the package remembers under an identity. It's in use in each frame that remembers it, or that
declares a control with its name. It's *retired*, or forgotten, once it has gone unused for more
than `grace_frames` frames in a row.

A control is a *duplicate* if its frame has already declared that identity. Duplicates are reported,
and so is a scope that's opened twice. The first declaration responds, and the others stay idle but
still cover what's beneath them.

### Regions
A region ranks among its neighbors as one control. Its contents lie above it, and their layers rank
them only among themselves. They're placed from the content's top left corner and clipped to every
viewport around them, so to clip any control, put it in a region. They count as declared even when
they're hidden. The pointer and drags stay in window coordinates.

An offset starts at (0, 0), and each declaration brings it between 0 and the limit. It's kept and
retired as state is, but apart from your own. A region that's a duplicate stays at (0, 0).

On each axis, a step only *counts* if it's more than 1, and no larger than the viewport in that
declaration, since a larger one would skip content. Enclosing viewports play no part in that.

Where a step counts, the region is *shown* at the stop nearest its offset, and at the lower one in a
tie. The limit is a stop so that the last row can be seen whole. What you draw, hovers and presses
all go by what's shown. The offset itself keeps a wheel's part of a step, also through a changed
declaration, so a trackpad's small wheels add up.

A jump takes effect at once, and overrides that frame's wheel. It goes to the stop at or below it,
which becomes the offset.

A wheel goes to the innermost region that is, or encloses, the control on top where it happened. A
positive distance increases the offset. On each axis, what a region can't use passes to the region
around it, and `unused_wheel` totals what none used. Wheels are queued in order with clicks, wait as
a press does, and scroll during a hold too. Consecutive ones share a frame of their own.

NOTES.md has the rules for rarer cases.

## Warnings
- **A jump goes to the stop below.** To reveal a row at the bottom of the viewport, round the jump
  up to a stop yourself, or that row may be cut off.
- **A region that jumps in every frame can't be scrolled,** and it still uses up the wheel. Pass
  `jump_to` only in the frame that should jump.
- **A row that's left undeclared while it's out of sight loses its hold,** with no release or cancel
  to tell you. It loses its state too, once `grace_frames` runs out.
- **The frame rate can decide which of two nested regions scrolls,** because wheels that share a
  frame all go by one layout.
- **A long list's content has to fit in 32 bits,** or your program panics where it makes the Extent.
- **The least wheel can move a list by a row,** if earlier ones left its offset halfway between two
  stops. A click right behind that wheel lands on the row that it brings.
- **A press doesn't wait for you to zoom.** If you zoom by `unused_wheel`, a click that's queued
  right behind such a wheel lands on the layout from before the zoom.
- **The hold and the state belong to the identity.** So name a list's rows by their keys, and not by
  their positions. Duplicates share both, and one can get a click that began on another.

**Don't declare a control only while what it covers is hovered.** It takes that hover away, so it
will flicker, miss its clicks and never let the caller sleep. For a button that shows while its row
is hovered, declare it in every frame, and let the hover decide only whether it's drawn:

```stet
import local/widgets { Frame, Rect }

pub fn declare_row(edit frame: Frame<Int>) {
  row = frame.control("row", Rect { x: 0, y: 0, width: 80, height: 10 })
  delete = frame.control("delete", Rect { x: 70, y: 0, width: 10, height: 10 })
  if row.is_hovered or delete.is_hovered or delete.is_held { Console.print("draw the button") }
  if row.was_clicked { Console.print("open") }
  if delete.was_clicked { Console.print("delete") }
}
```

The button is there even when it isn't drawn. So a press with no hover before it, such as a tap on a
touch screen, can click it unseen.

## Calls
| Call | What it does |
|-|-|
| `Ui<State>.new(grace_frames = 0)` | Makes an interface. For several kinds of state, make State a record or a variant. |
| `ui.frame(events, declare)` | Runs a frame, and returns a Report: `needs_frame`, `hovered`, `holder`, `duplicates` and `unused_wheel`. `declare` has to handle its own failures, so that every frame ends. |
| `ui.remembered(id)` | Reads state between frames. `Id.of(["toolbar", "add"])` makes an identity. |
| `frame.control(name, rect, layer = 0)` | Declares a control, and returns its Interaction: `is_hovered`, `is_held`, `was_pressed`, `was_released`, `was_clicked`, `was_canceled` and `drag`. |
| `frame.scope(name, declare)` | Nests names, and passes on what `declare` returns or fails with. |
| `frame.region(name, viewport, content, layer = 0, jump_to = none, step = Extent { width: 1, height: 1 }, declare)` | Declares a region, which is both a control and a scope, and passes on what `declare` returns or fails with. `declare` also gets a View: `interaction`, the `offset` that it's shown at, and in window coordinates the content's `corner` and the viewport's `visible` part. |
| `frame.remember(name, initial)` | Returns the state under that name, to read or change in place. |
| `frame.id(name)`, `frame.pointer()` | The identity that a name has here, and where the pointer is in this frame. |
| `frame.request_frame()` | Asks for another frame, for an animation or a change that no input caused. |

Coordinates are whole numbers, in whatever unit you draw in. Those of a point, a distance, a
viewport, a content's size and a step have to fit in 32 bits.

## Speed
A frame of 1,000 controls, each with its own scope and state, took 0.4 ms in bench/main.stet, and
one of 10,000 took 7 ms. A call costs more the deeper its scope is: a frame of 100 nested scopes,
each with a control and state, took 0.6 ms, and one of 1,000 took 60 ms. Each wheel looks
through the controls once for each level of regions under it: a frame of 10,000 rows in a region,
with 100 wheels, took 5 ms.

## What's proved
A rule that's proved has been checked by the compiler for every input, where a test only tries some.
These are proved for a `Ui<Int>`, any events, and any calls in scopes and regions of any depth,
which may return or fail. They're about frames that finish, and "Panics" below says what could stop
one. To find a rule's claims, look for its heading in proved.stet.

- **Holds.** In a frame, at most one control is held, pressed, released, clicked or dragged, and at
  most one is hovered. A hold begins only with a press on its control, and never passes to another
  identity. It lasts until a release, a cancel, a second press or a frame that doesn't declare the
  control, which doesn't get it back by returning.
- **Overlaps.** Only the control that the previous frame put on top is hovered or pressed, for any
  rectangles, layers and regions. It is hovered whenever the button is up or it holds the pointer. A
  rectangle has just the points from its left and top edges up to, and not on, the others.
- **Clipping.** No part of a control that a region hides is hovered or pressed, by the previous
  frame's layout. A View's `offset`, `corner` and `visible` match that layout.
- **Offsets.** A region's offset is where it jumps to, or else where the last frame and any wheels
  left it, brought within its limits. On an axis with no step that counts, it's shown at exactly
  that offset. A duplicate is shown at (0, 0).
- **Steps.** On an axis with a step that counts, a region is shown at the stop nearest its offset,
  and at the lower one in a tie. Only a jump rounds the offset itself, to the stop at or below it,
  and it keeps just the offset that's shown. Whatever the step, each point of the content has an
  offset that puts it in the viewport, unless that's empty or the region is a duplicate. That the
  wheel gets it there is only tested.
- **Wheels.** Each is acted on once, in order with presses, releases and cancels, however the events
  are split among frames. So a press comes after every earlier wheel, and before any later one. On
  each axis, what the wheels move offsets by, plus `unused_wheel`, is the distance that came in.
  That's counted before the frame declares its regions, so a step, a jump or smaller content can
  make a View move by a different amount. That a wheel moves the right regions by the right
  amounts, or moves any at all, is only tested.
- **The pointer.** In the frame of a press, a release or a cancel, `frame.pointer()` is where that
  happened, and in a frame of wheels it's where the last one did. While a press or a wheel waits, it
  stays where it was, and otherwise it's at the newest position. The hover goes by that position.
  That `frame.pointer()` stays the same all through a frame, even in a region, is only tested.
- **One click.** A press on a control that stays declared makes one click, on that control alone, if
  it's released over it, and otherwise none. That holds for a quick click or a slow one, behind any
  other input, and however the layout changes. A release that has arrived by the frame of its press
  is judged by the same layout as the press, even behind wheels, and any other by the previous
  frame's.
- **Bursts.** No press, release or cancel that changes the button is lost, repeated or put out of
  order. While each frame makes the same calls, and there are either no regions or no wheels, the
  clicks are exactly those that the events describe, in order, however they're split among frames.
  That includes input before the first frame.
- **Drags.** For a control that stays declared, each frame after the press puts the drag at the last
  point reported so far, up to its release or cancel. A frame of wheels only takes it to where the
  last of those happened. Its steps add up to the way from its origin. That holds however the events
  are split among frames, and whatever input came before them.
- **Sleep.** If `needs_frame` is false, no frame was requested, all input has been acted on, and the
  report's hover is right for the newest position and this frame's own controls. `needs_frame` is
  only true after a request, or for the reasons in NOTES.md. Once input and requests stop, and the
  calls stay the same, it's false within three frames for each unfinished press, two for each
  waiting wheel, and three more.
- **Identities.** An identity is the names of its scopes, outermost first, and then its own, whether
  a frame or `Id.of` made it.
- **Duplicates.** A control or a scope is reported once for each time that a frame repeats it, and
  nothing else is. A control's second and later declarations in a frame stay idle.
- **State.** After any session, an identity has the value that was last stored under it, until it
  has gone unused for more than `grace_frames` frames in a row, and then has none. Remembering a
  name returns what's stored under it, and changing that changes no other state.
- **Panics.** No index or sum in the package goes out of range, apart from what's checked at run
  time. A point, distance, viewport, content size or step outside 32 bits panics where you make or
  pass it, and so does a `grace_frames` outside 0 to 2^56. It would also panic with regions a
  hundred million deep, 2^32 wheels in one frame, or 2^62 presses. Last, it checks that a region is
  open when it's closed, and still has its offset when a wheel reaches it. That those two checks
  never fail is only tested.

## What's only tested
The list above names a few things that are only tested. So are these, mostly by comparing random
sessions with a plain model in tests/model.tests. The sessions have nested scopes, regions, steps,
wheels and any layers.

- The clicks of a whole burst are only tested if the layout changes or scrolls meanwhile, though
  each of its presses is proved by itself.
- Only tests show what becomes of an offset in frames that leave its region out, or declare it only
  as a duplicate.
- The defaults of `layer`, `jump_to`, `step` and `grace_frames` are tested. The proofs hold for any
  value that you pass, and don't say which one you get by leaving it out.
- The order of `duplicates` is tested, as are the texts of identities and duplicates, and what
  `scope` and `region` return or fail with.
- A State other than Int is tested with a Text, an optional and a type that can't be copied.

## Working on the package
`stet prove --thorough` checks the proofs, and `stet test --thorough --scripts` runs the tests.

- widgets.stet has all that a caller can use, and the files beside it do the work.
- proved.stet has the claims about whole frames. The files in proofs/ define the terms that they
  use, such as what a list of events means, which control is on top, and where a region's stops are.
- tests/ has a file for each subject. Those about scrolling are in tests/regions/, where the first
  line of each says what belongs in it.
- test/readme.sh runs this page's two programs, and checks that they print what it says.
