# Notes

## Open questions about the spec
1. **Should the first of two duplicates respond?** Today it does, so if they swap places or the
   first one goes during a click, the other gets that click. With two rows named "Untitled", that
   could delete the wrong one. They're reported in every frame that has both. The alternative is
   that neither responds once they're reported, which is safer, but leaves both dead until they're
   renamed.
2. **Which layout should the later clicks of a burst land on?** Today it's the one that the earlier
   clicks left, as if the frames had kept up, so a double click can't press through a dialog that it
   opened. But the user never saw that layout. If they click rows 1 and 2 during one slow frame, and
   a click deletes its row, the second click deletes what was row 3. The alternative is the layout
   that was on the screen when the burst arrived, which would press through that dialog.
3. **Does a quick click count if its control goes in the frame after its press?** The spec says both
   that it makes one click, and that an undeclared control loses its hold. Today the click is lost.
   The alternative is to report the press and the click in one frame, where no frame shows it held.

## Rules that must always hold
1. At most one control holds the pointer, and only a press on that control gives it the hold.
2. A control that stops being declared loses its hold, and doesn't get it back by returning.
3. A press and a release on a control that stays declared make exactly one click, however quickly
   they come.
4. Only the control on top is hovered or pressed. Nothing is pressed through another control.
5. Two controls with one identity are always reported, and never both respond in one frame.
6. A control's state is its own, in whatever order controls are declared. It's kept while it's in
   use, and retired afterward.
7. A caller that draws only when input arrives or another frame is asked for never misses input, and
   is never left showing a stale hover.
8. For a control that stays declared, where a drag ends doesn't depend on how its events were split
   among frames.
9. A drag's steps add up to the way from its origin to its position.

## Other rules
- A rectangle includes its left and top edges, and not the others. One whose width or height is zero
  or less contains nothing.
- A press while the button is already down means that a release was lost. It cancels the old hold,
  and begins a new one.
- A release while the button is up only moves the pointer.
- After a leave, any move, press or release puts the pointer back in the window, wherever its point
  is. So a release that follows a leave can be a click, and the hover lasts until the next event.
- A cancel while the button is up does nothing. It gets no frame, so the moves around it are merged.
- In the frame of a cancel, the pointer is where it was when that cancel or second press arrived, or
  nowhere if it had left the window. The hover follows from that.
- A press before the first frame waits for that frame's layout.
- A release that was already queued when its press was acted on is judged by the same layout as the
  press. Any other is judged by the previous frame's.
- After a press on the background, or a lost hold, nothing is hovered until the button is up.
- A press on a control that vanishes in that same frame doesn't fall through to the one beneath.
- A scope and a control may have the same name.
- Another frame is needed while input is queued, and after a press, a release, a cancel, a drag that
  moved, a lost hold, a change of hover or a layout that would change the hover.
