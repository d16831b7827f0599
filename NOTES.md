# Notes

## Open questions about the spec
None.

## Rules that must always hold
1. At most one control holds the pointer, and only a press on that control gives it the hold. It
   loses the hold if it stops being declared, and doesn't get it back by returning.
2. A press and a release on a control that stays declared make exactly one click, however quickly
   they come.
3. Only the control on top is hovered or pressed, by the layout that judges it. Nothing is pressed
   through another control, and no part that a region hides is ever hovered or pressed.
4. Two controls with one identity are always reported, and never both respond in one frame.
5. A control's state is its own, in whatever order controls are declared. It's kept while it's in
   use, and retired afterward.
6. A caller that draws only when input arrives or another frame is asked for never misses input, and
   is never left showing a stale hover.
7. A drag's steps add up to the way from its origin to its position. For a control that stays
   declared, where it ends doesn't depend on how its events were split among frames.
8. A press lands on a layout that shows every earlier wheel and no later one, however events are
   split among frames.
9. Offsets stay within their limits, and wheel distance is never lost or doubled: what it moved
   regions by, plus what's reported unused, equals what came in. That's counted by the offsets,
   which may be up to half a step either side of what's shown.
10. On each axis, a region is shown at exactly its offset, unless it has a step that counts: one
    that's more than 1, and no larger than its own viewport there. It's then shown at the stop
    nearest its offset, and the lower one in a tie. A stop is a multiple of the step, or the limit.
11. After a jump, a region behaves just as if it had jumped to where it was shown.
12. Whatever its step, the wheel can bring every point of a region's content into its viewport, if
    that isn't empty. The two exceptions are a duplicate, and a region that jumps in every frame.

## Other rules
- A press while the button is already down means that a release was lost. It begins a new hold, once
  it has canceled the old one.
- A release while the button is up only moves the pointer.
- After a leave, any move, press or release puts the pointer back in the window, wherever its point
  is. So a release that follows a leave can be a click, and the hover lasts until the next event.
- A cancel while the button is up does nothing. It gets no frame, so the moves around it are merged.
- In the frame of a cancel, the pointer is where it was when that cancel or second press arrived, or
  nowhere if it had left the window. The hover follows from that.
- A press or a wheel before the first frame waits for that frame's layout.
- A control that goes in the frame after its press loses its click, however quick that was.
- After a press on the background, or a lost hold, nothing is hovered until the button is up.
- A press on a control that vanishes in that same frame doesn't fall through to the one beneath.
- A scope and a control may have the same name.
- A wheel that arrives while the pointer is outside the window, or before it has been seen, is all
  unused. It still gets a frame, and so does a wheel of no distance.
- During a hold, the wheel goes by what's under the pointer, and not by the holder.
- The distance that a wheel moves a region by counts as used, even if its frame then leaves that
  region out.
- A wheel doesn't keep an offset in use, and neither does a plain control with the region's name.
- A region that repeats a control's identity ignores a jump, and keeps its stored offset in use,
  unchanged. It still clips and ranks its contents, and those that repeat nothing respond. One that
  only repeats a scope is reported, and scrolls.
- A region that's shown at 0 or at its limit may still be part of a step short of it. A wheel that
  way uses that up before any distance passes outward.
- A viewport that's wholly hidden has a visible part whose width or height is 0.
- Another frame is needed while input is queued, and after a press, a release, a cancel, a wheel, a
  drag that moved, a lost hold, a change of hover or a layout that would change the hover.
