# Notes

## Rules that must always hold
1. A label lies wholly inside its shape and the viewport, and touches no hole.
2. No other spot would give that box more clearance, by more than the precision that I asked for.
   A nudged label may fall short by the length of its nudge as well.
3. I get my most preferred box that fits: none is passed over that had more room than the precision.
4. Each of my shapes gets exactly one result, in the order that I gave them.
5. A callout points at a visible spot inside its shape, with at least half the room of the roomiest.
   The one exception is a spot that falls short of the most by no more than 1/10,000 of the visible
   bounds' longer side, or by no more than the finest precision.
6. A shape that I can see is never called hidden. Speed costs me no name: a shape with room for a label
   or a callout is never called covered or hidden. The exceptions are a shape that's too thin for
   floats, as below, and the little room that README.md lets a covered shape have.

When a whole map is laid out, clearance in those rules also counts what's taken, less the spacing, and:

7. Every label and callout text is further than the spacing from every other, and from every obstacle,
   however long, bent or turned that is. No leader touches an obstacle, or another shape's label, text
   or leader.
8. Adding shapes to the end of my list never changes an earlier result.
9. A name is only nudged if I give a pixel size, and never by a whole pixel or more on either axis.

## Other rules
These are the ones that neither SPEC.md nor README.md gives.

**Shapes**
- A shape has one outline. Each part of a multipolygon is a shape of its own.
- Holes may overlap each other and the outline. Where a ring crosses itself, a label only goes where
  the even-odd and the nonzero fill rule would both fill.
- A hole of one or two points is a dot or a line that labels avoid, and an empty one is ignored.
- A box may have no width or height, and a viewport's sides may be at infinity.

**Choosing a spot**
- If the middle of the visible bounds is as good as any spot, as in a plain strip, the label goes there.
- The same input always gives the same result.
- The spacing doesn't apply to the edges of a shape, its holes or the viewport. A leader may come
  within the spacing of what's taken, but later labels and texts keep the spacing from it.
- A nudge puts a name on whole pixels on both axes. A name that can't have both isn't moved.

**Rounding**
- A box that would touch an edge doesn't fit. For a label, a text or a leader, a miss counts as a touch
  if it's under 1e-13 of the shape's largest coordinate. On a map, it may also count if it's under 1e-13
  of the spacing, of an obstacle's largest coordinate, or of the coordinates along which two things run
  close. That holds even if it costs a shape the label or point that `place` gives it. The far end of a
  long text or leader costs its neighbors nothing.
- A shape counts as hidden if its visible part is nowhere thicker than a few times 1e-13 of its largest
  coordinate, or than about 1e-112. So does an outline of fewer than three points.
- The finest precision is 8e-13 of the largest coordinate in the outline or any hole, in view or not.
- Nudges whose lengths differ by under about 6e-15 of the shape's largest coordinate count as equal. A
  name that starts that near a whole pixel counts as on it, so it's never nudged to the next.

**Unusable numbers**
- They make a shape invalid even if it's out of view, and a bad text size does even if the shape needs
  no callout.
- A bad viewport or precision makes every shape invalid.
- A bad obstacle, offset, spacing or pixel size is named in that order, ahead of whatever else is wrong
  with the shape.

**Time, on one core**
- A shape under a panel and 10,000 symbols takes under 2 s. One under a fan of 3,600 holes takes under
  5 s, and so does a scribble of 1,000 points that's traced twice.
- A map among long, winding obstacles takes at most three times as long as with each of their edges an
  obstacle of its own. 400 long streets among 160,000 dots take under 3 s, at any angle.
