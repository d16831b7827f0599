# Reviews

## 2027-01-09, at e8d74a6
**No bug found.**

What I tried, from a separate program that added the package:
- README.md's first example and the demo run, and its second example compiles.
- 600,000 random frames agreed with a separate model of the rules, in every interaction, view, count
  and report. They had every kind of event, nested regions with steps and jumps, tied layers,
  duplicates, reordered and vanishing controls, names outside ASCII, grace up to 2^56, and numbers
  at the ends of 32 and 64 bits.
- A burst of 100,000 clicks with wheels between them made 100,000 clicks in 1 s. Three million
  frames whose identities kept changing stayed under 14 MB. Two frames of 1,000 nested regions took
  0.2 s. A frame's time grows as its wheels times its controls, as README.md says: 10,000 wheels
  took 0.3 s over 10,000 rows, and 7 s over 100,000.

### For the owner to decide
Each of these follows a ticket or NOTES.md, so none is a bug, but a user could be hurt by it. The
list is the ticket's: a viewport 35 high, rows of 10, a step of 10 and a limit of 65. The pointer is
at (5, 5).

1. **A brush of the trackpad can give a click to the wrong row.** At offset 30, r3 is hovered. Then
   [wheel (0, -1), press, release] shows 20, and clicks r2. Wheels of -1, 1 and -1 show 20, 30 and
   20, so a resting finger can make the list flicker by a whole row. Should going backward take a
   whole step too?
2. **A jump that should reveal a row can leave it cut off.** Jumping to 15, so that r4 ends at the
   viewport's bottom, shows 10 and hides half of r4. The caller has to round up for itself, and
   README.md doesn't warn of that.
3. **The part of a step that's kept shows up later** (NOTES.md's two open questions). After a jump
   to 29, which shows 20, a wheel of four rows shows 65 and not 60. With no wheel, shrinking the
   content to 60 moves the list forward, from 20 to 25. From the limit, a wheel of one row backward
   shows 50, and skips 60. So a caller can't add up `view.offset` and `unused_wheel` to get the
   distance that came in.
4. **A region that jumps in every frame swallows the wheel.** Inside a page that can scroll, a list
   that always jumps to (0, 0) takes each wheel of (0, 30). Neither moves, and nothing is reported
   unused. Likewise, a log that follows its end in this way can't be scrolled back, and its view
   gives no sign that the user tried.
5. **A lost hold has no ending.** If a held row isn't declared for one frame, as when a long list
   only declares the rows in sight, it never gets `was_released` or `was_canceled`. A caller that
   undoes a drag on a cancel has to watch `report.holder` too.

## 2027-01-09, a second review, at 125879f
**No bug found.**

The review above compared frames with a model. This one tried what real callers would do:
- A list that reacts to its answers, with a step, only the rows in sight, a scrollbar, inserts and a
  dialog for deletes. 2,000 sessions of 40 gestures ended the same whether their events came one at
  a time, all at once or split at random. None had a wheel during a hold.
- A recursive tree whose State is a variant, in a program that passed `stet release`. The package
  passes it too. Using the outer frame in a scope, or starting a frame in its own frame, is refused
  by the compiler.
- 100,000 random frames gave the same answers in a development build, an optimized one, JavaScript
  and Wasm, with numbers around 2^53 and 2^63, and names such as "", "a/b" and "\_\_proto\_\_". So
  did a Ui that was kept in another Ui's state, and put back from a copy before every frame.
- A Ui in a web page's `var` scrolls and clicks. I didn't see what's left of it after a panic in
  `declare`, since that ends a page's test.
- A state of 100 MB adds nothing to a frame's time, and neither do a million states once they're
  retired. A frame of 100,000 duplicates, long names or regions side by side took under 0.1 s.

### For the owner to decide
These also follow a ticket, NOTES.md or README.md, and are numbered after the five above. Unless a
case says otherwise, it has their list and pointer.

6. **A button that only shows on hover can't be clicked, and the frames never stop.** A row at
   (0, 0, 80, 10) declares "delete" at (70, 0, 10, 10) while the row `is_hovered`. At (75, 5), the
   button takes the hover from the row, and so goes, and comes back. `needs_frame` was still true
   after 1,000 frames, so README.md's loop would spin. A click there goes to the row or to nothing,
   depending on the frame, and never to the button. Sleep is only promised while the calls stay the
   same, but this is a common design, and README.md doesn't warn of it.
7. **A step that's larger than the viewport hides some content for good.** Take three rows of 50, a
   step of 50, and a button in the last 10 of each row. The wheel only ever shows 0, 50, 100 and 115,
   so the first two buttons can't be seen or hovered. With no step, all three can. A user gets here
   by making the window small. Should such a step be ignored?
8. **In nested regions, the frame rate can decide what a click hits.** A page, 50 high with content
   of 200, holds the list at y = 10, with no step, and a control at y = 45. Two wheels of (0, 20)
   are followed by a click. In separate frames they leave the page at 20 and the list at 20, and r3
   is clicked. In one frame they leave the page at 40 and the list at 0, and the control below is
   clicked. The ticket asks that wheels share a frame and a layout, but its "however events are
   split among frames" is easy to read as ruling this out.
9. **Scrolling loses the state of rows that aren't declared.** In a list that only declares the rows
   in sight, r0 remembers some typed text. With the default grace, a wheel of one row and a wheel
   back leave it empty, with no report. README.md gives the rule, but not what it means for a long
   list.
10. **Content over 32 bits ends the program.** With rows of 20, the list may have 107,374,182, and
    one more panics in the caller's `Extent`. That's a hex view of a 1.7 GB file, at 16 bytes a row.
    README.md names the limit, but its example passes `10 * names.size` unchecked.
