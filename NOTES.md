# Notes

## Open questions
- **Does the viewport's edge count toward a label's clearance?** The spec doesn't say. Here it does,
  so a label sits in the middle of the visible part and not against the edge of the screen.
- **What does a shape get if none of it is visible, or its numbers are unusable?** It has no
  interior point to give, but each shape gets exactly one result. Here those are results of their
  own, `:hidden` and `:invalid`.
- **How hard is a box tried before the next one?** Here a box is only passed over if no spot gives
  it more clearance than the precision. A tighter fit may be found, or missed.

## Rules that must always hold
1. A label lies wholly inside its shape and the viewport, and touches no hole.
2. No other spot would give that box more clearance, by more than the precision that I asked for.
3. I get my most preferred box that fits: none is passed over that had more room than the precision.
4. Each of my shapes gets exactly one result, in the order that I gave them.
5. A callout points at a visible spot inside its shape, and a shape that I can see is never called
   hidden.
