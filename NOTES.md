# Notes

## Open questions
- **Does the viewport's edge count toward a label's clearance?** The spec doesn't say. Here it does,
  so a label sits in the middle of the visible part and not against the edge of the screen.
- **What does a shape get if none of it is visible, or its numbers are unusable?** It has no
  interior point to give, but each shape gets exactly one result. Here those are results of their
  own, `:hidden` and `:invalid`.
- **How hard is a box tried before the next one?** Here a box is only passed over if no spot gives
  it more clearance than the precision. A tighter fit may be found, or missed.
- **What does a shape get if its answer fails the last check?** Only a bug could cause that. Here it
  gets `:invalid(:failed_check)`, so that the bug is seen and the other shapes keep their results.
- **How central does a callout's point have to be?** The spec only asks for an interior point. Here
  it may fall short of the roomiest by 1/256 of the shape's length. So a river that's 3,000 long and
  1 wide may get its callout in the stream, and not in its lake that's 20 wide. A closer search
  would take longer on every thin shape.
- **May a label cross an edge that has fill on both sides?** Some tools join each hole to the
  outline by such a seam. Here it's an edge like any other, so the shape may get a callout where a
  label looks as if it would fit. And an outline that's traced twice is hidden, though the nonzero
  fill rule would draw it.
- **Should a far-off point count toward the finest precision?** Here it does, even out of view. So a
  single point at 1e12 makes a shape invalid at a precision of 0.25.
- **Should a search give up after some amount of work?** Here it never does, since that would break
  rules 2 and 3. README.md lists the inputs that are known to be slow.

## Rules that must always hold
1. A label lies wholly inside its shape and the viewport, and touches no hole.
2. No other spot would give that box more clearance, by more than the precision that I asked for.
3. I get my most preferred box that fits: none is passed over that had more room than the precision.
4. Each of my shapes gets exactly one result, in the order that I gave them.
5. A callout points at a visible spot inside its shape, and a shape that I can see is never called
   hidden.

## Other rules
- A box that would touch an edge doesn't fit. Nor does one whose clearance is under 1e-13 of the
  shape's largest coordinate, since rounding could hide a touch.
- A shape counts as hidden if its visible part is nowhere thicker than a few times that distance,
  or than about 1e-112. So does an outline of fewer than three points.
- A callout's point is within 1/256 of the visible bounds' longer side of having the most clearance,
  or within the finest precision if that's more. It doesn't depend on the precision that's asked for.
- The finest precision is 8e-13 of the largest coordinate in the outline or any hole, in view or not.
- Holes may overlap each other and the outline. Where a ring crosses itself, a label only goes where
  the even-odd and the nonzero fill rule would both fill. It crosses no edge, even one with fill on
  both sides.
- A hole of one or two points is a dot or a line that labels avoid, and an empty one is ignored.
- A shape has one outline. Each part of a multipolygon is a shape of its own.
- A box may have no width or height, and a viewport's sides may be at infinity.
- Unusable numbers make a shape invalid even if it's out of view. A bad viewport or precision makes
  every shape invalid.
- If the middle of the visible bounds is as good as any spot, as in a plain strip, the label goes
  there. The same input always gives the same result.
