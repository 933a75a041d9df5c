# Notes

## Open questions
None.

## Rules that must always hold
1. A label lies wholly inside its shape and the viewport, and touches no hole.
2. No other spot would give that box more clearance, by more than the precision that I asked for.
   A nudged label may fall short by the length of its nudge as well.
3. I get my most preferred box that fits: none is passed over that had more room than the precision.
4. Each of my shapes gets exactly one result, in the order that I gave them.
5. A callout points at a visible spot inside its shape, with at least half the room of the roomiest.
   The one exception is a spot that falls short of the most by no more than 1/10,000 of the visible
   bounds' longer side, or by no more than the finest precision.
6. A shape that I can see is never called hidden. Speed costs me no name: a shape with room for a label
   or a callout is never called covered or hidden, beyond the exceptions under "Other rules".

When a whole map is laid out, clearance in those rules also counts what's taken, less the spacing, and:

7. Every label and callout text is further than the spacing from every other, and from every obstacle,
   however long, bent or turned that is. No leader touches an obstacle, or another shape's label, text
   or leader.
8. Adding shapes to the end of my list never changes an earlier result.
9. No name is nudged by a whole pixel or more on either axis.
10. Without a pixel size, nothing is nudged.

And whenever the package changes:

11. What's quick stays as quick. A name may move to another spot that these rules allow.

## Other rules
- The viewport's edge counts toward clearance, so a label sits in the middle of the visible part.
- A shape with nothing visible gets `:hidden`, and one with unusable numbers gets `:invalid`. An
  answer that fails the last check becomes `:invalid(:failed_check)`, and costs only that shape.
- A box with no more room than the precision may be found to fit, or be passed over.
- A search never gives up, even on the slow inputs that README.md lists.
- On one core, a shape under a panel and 10,000 symbols takes under 2 s. One under a fan of 3,600
  holes takes under 5 s, and so does a scribble of 1,000 points that's traced twice.
- A box that would touch an edge doesn't fit. Nor does one whose clearance is under 1e-13 of the
  shape's largest coordinate, since rounding could hide a touch.
- A shape counts as hidden if its visible part is nowhere thicker than a few times that distance,
  or than about 1e-112. So does an outline of fewer than three points.
- A callout's point is also within 1/256 of the visible bounds' longer side of having the most
  clearance, or within the finest precision if that's more. It doesn't depend on the precision that's
  asked for.
- The visible bounds are the upright rectangle around the outline, cut down to the viewport.
- The finest precision is 8e-13 of the largest coordinate in the outline or any hole, in view or not.
- Holes may overlap each other and the outline. Where a ring crosses itself, a label only goes where
  the even-odd and the nonzero fill rule would both fill. So an outline that's traced twice is hidden.
- A label crosses no edge, not even a seam with fill on both sides.
- A hole of one or two points is a dot or a line that labels avoid, and an empty one is ignored.
- A shape has one outline. Each part of a multipolygon is a shape of its own.
- A box may have no width or height, and a viewport's sides may be at infinity.
- Unusable numbers make a shape invalid even if it's out of view. A bad viewport or precision makes
  every shape invalid.
- If the middle of the visible bounds is as good as any spot, as in a plain strip, the label goes
  there. The same input always gives the same result.

## Other rules for a whole map
- Shapes are settled in order. What's taken is the obstacles, and the earlier labels, callout texts
  and leaders. These are solid, and a turned label takes only its turned box.
- An obstacle is read as a hole is, and counts toward every shape's finest precision.
- A map among long, winding obstacles takes at most three times as long as with each of their edges an
  obstacle of its own. 400 long streets among 160,000 dots take under 3 s on one core, at any angle.
- The spacing doesn't apply to the edges of a shape, its holes or the viewport. A leader may come
  within the spacing of what's taken, but later labels and texts keep the spacing from it.
- A callout uses the first offset whose text is strictly inside the viewport and further than the
  spacing from everything taken, and whose leader touches nothing taken. Both may lie over any shape.
- With no text size or no usable offset, a callout is its point alone. That takes nothing, and nor
  does a covered, hidden or invalid shape.
- A miss counts as a touch if it's under 1e-13 of the shape's largest coordinate. It may also count if
  it's under 1e-13 of the spacing, of an obstacle's largest coordinate, or of the coordinates along
  which two things run close. So the far end of a long text or leader costs its neighbors nothing.
- A visible shape in which no point has any clearance is covered. One may also be covered if something
  taken comes within the spacing of its visible bounds, and no point's clearance is above 1/10,000 of
  their longer side, or the finest precision. The same shapes are hidden as by `place`.
- A valid shape whose visible bounds are further than the spacing from everything taken gets the very
  label or point that `place` gives it, before any nudge. Rule 7 outranks that where rounding could
  hide a touch.
- Near something taken, a callout's point is found no more finely than 2e-13 of the spacing.
- Obstacles and offsets have the limits of coordinates, and the spacing and text sizes those of a box's
  sizes. A bad text size makes its shape invalid, even if it's out of view or needs no callout.
- A bad obstacle, offset, spacing or pixel size makes every shape invalid. The problem is the first of
  those, in that order, whatever else is wrong with the shape.

## Other rules for a pixel size
- A pixel size is above 0 and at most 1e100.
- An upright name is a callout's text, or a label whose angle is exactly a multiple of 90 degrees.
  Other labels, and callouts' points, aren't nudged.
- Each result is chosen and then nudged, before the next shape is settled. A nudge keeps the name's
  size, angle, and alternative or offset. A leader's end moves with its text.
- A nudge puts the box's lowest x and lowest y on multiples of the pixel size, but for rounding. A name
  that can't have both isn't moved.
- A nudged label still has to fit, and a nudged callout's text and leader have to pass an offset's test.
- The shortest such nudge is used, then that to the lower x, and then that to the lower y.
- Lengths that differ by under about 6e-15 of the shape's largest coordinate count as equal. A name that
  starts that near a multiple counts as on it, so it's never nudged to the next.
- A label reports the center, corners and clearance that it ends up with.
