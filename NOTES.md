# Notes

## Open questions about the spec
None.

## Rules that must always hold
1. At most one control holds the pointer, and only a press on that control gives it the hold.
2. A control that stops being declared loses its hold, and doesn't get it back by returning.
3. A press and a release on a control that stays declared make exactly one click, however quickly
   they come.
4. Only the control on top is hovered or pressed. Nothing is pressed through another control.
5. Two controls with one identity are always reported, and never both respond in one frame.
6. A control's state is its own, in whatever order controls are declared. It's kept while it's in
   use, and retired afterward.
7. A caller that draws only when input arrives or another frame is asked for never misses input, and
   is never left showing a stale hover.
8. For a control that stays declared, where a drag ends doesn't depend on how its events were split
   among frames.
9. A drag's steps add up to the way from its origin to its position.
10. No part of a control that a region hides is ever hovered or pressed, by the layout that judges
    it.
11. A press lands on a layout that shows every earlier wheel and no later one, however events are
    split among frames.
12. Offsets stay within their limits, and wheel distance is never lost or doubled: what it moved
    regions by, plus what's reported unused, equals what came in. That's counted by the offsets,
    which may be up to half a step either side of what's shown.
13. A step counts if it's more than 1, and no larger than the region's own viewport on that axis.
    The region is then only ever shown at a stop, which is a multiple of the step or its limit. It's
    the stop nearest its offset, and the lower one in a tie.
14. On an axis with no step that counts, a region is shown at exactly its offset.
15. After a jump, a region behaves just as if it had jumped to where it was shown.
16. Whatever its step, the wheel can bring every point of a region's content into its viewport, if
    that isn't empty.

## Other rules
- A rectangle includes its left and top edges, and not the others. One whose width or height is zero
  or less contains nothing.
- A press while the button is already down means that a release was lost. It cancels the old hold,
  and begins a new one.
- A release while the button is up only moves the pointer.
- After a leave, any move, press or release puts the pointer back in the window, wherever its point
  is. So a release that follows a leave can be a click, and the hover lasts until the next event.
- A cancel while the button is up does nothing. It gets no frame, so the moves around it are merged.
- In the frame of a cancel, the pointer is where it was when that cancel or second press arrived, or
  nowhere if it had left the window. The hover follows from that.
- A press or a wheel before the first frame waits for that frame's layout.
- A release that was already queued when its press was acted on is judged by the same layout as the
  press, even with wheels between them. Any other is judged by the previous frame's.
- A control that goes in the frame after its press loses its click, however quick that was.
- After a press on the background, or a lost hold, nothing is hovered until the button is up.
- A press on a control that vanishes in that same frame doesn't fall through to the one beneath.
- A scope and a control may have the same name.
- A wheel that arrives while the pointer is outside the window, or before it has been seen, is all
  unused. It still gets a frame, and so does a wheel of no distance.
- During a hold, the wheel goes by what's under the pointer, and not by the holder. In its frame the
  drag is where the last wheel happened.
- A wheel moves regions before its frame declares them. That distance counts as used even if the
  frame then jumps, shrinks the content or leaves the region out.
- A wheel doesn't keep an offset in use, and neither does a plain control with the region's name.
- A region that repeats a control's identity ignores a jump, and keeps its stored offset in use,
  unchanged. It still clips and ranks its contents, and those that repeat nothing respond. One that
  only repeats a scope is reported, and scrolls.
- A region that's shown at 0 or at its limit may still be part of a step short of it. A wheel that
  way uses that up before any distance passes outward.
- A viewport that's wholly hidden has a visible part whose width or height is 0.
- Another frame is needed while input is queued, and after a press, a release, a cancel, a wheel, a
  drag that moved, a lost hold, a change of hover or a layout that would change the hover.
