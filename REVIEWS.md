# Reviews

## 2027-01-09, at e8d74a6
**No bug found.**

What I tried, from a separate program that added the package:
- README.md's first example and the demo run, and its second example compiles.
- 600,000 random frames agreed with a separate model of the rules, in every interaction, view, count
  and report. They had every kind of event, nested regions with steps and jumps, tied layers,
  duplicates, reordered and vanishing controls, names outside ASCII, grace up to 2^56, and numbers
  at the ends of 32 and 64 bits.
- A burst of 100,000 clicks with wheels between them made 100,000 clicks in 1 s. Three million
  frames whose identities kept changing stayed under 14 MB. Two frames of 1,000 nested regions took
  0.2 s. A frame's time grows as its wheels times its controls, as README.md says: 10,000 wheels
  took 0.3 s over 10,000 rows, and 7 s over 100,000.

### For the owner to decide
Each of these follows a ticket or NOTES.md, so none is a bug, but a user could be hurt by it. The
list is the ticket's: a viewport 35 high, rows of 10, a step of 10 and a limit of 65. The pointer is
at (5, 5).

1. **A brush of the trackpad can give a click to the wrong row.** At offset 30, r3 is hovered. Then
   [wheel (0, -1), press, release] shows 20, and clicks r2. Wheels of -1, 1 and -1 show 20, 30 and
   20, so a resting finger can make the list flicker by a whole row. Should going backward take a
   whole step too?
2. **A jump that should reveal a row can leave it cut off.** Jumping to 15, so that r4 ends at the
   viewport's bottom, shows 10 and hides half of r4. The caller has to round up for itself, and
   README.md doesn't warn of that.
3. **The part of a step that's kept shows up later** (NOTES.md's two open questions). After a jump
   to 29, which shows 20, a wheel of four rows shows 65 and not 60. With no wheel, shrinking the
   content to 60 moves the list forward, from 20 to 25. From the limit, a wheel of one row backward
   shows 50, and skips 60. So a caller can't add up `view.offset` and `unused_wheel` to get the
   distance that came in.
4. **A region that jumps in every frame swallows the wheel.** Inside a page that can scroll, a list
   that always jumps to (0, 0) takes each wheel of (0, 30). Neither moves, and nothing is reported
   unused. Likewise, a log that follows its end in this way can't be scrolled back, and its view
   gives no sign that the user tried.
5. **A lost hold has no ending.** If a held row isn't declared for one frame, as when a long list
   only declares the rows in sight, it never gets `was_released` or `was_canceled`. A caller that
   undoes a drag on a cancel has to watch `report.holder` too.
