# labelfit
This package finds the roomiest place for a label within a polygon with holes. It's for programs that
put names on maps and diagrams, where the center of a crescent or a ring would lie outside the shape.

You give it a shape, and the boxes that its label could be set in: line wrappings, sizes and angles, in
order of preference. It places the first box that fits as far as it can from every edge. If none fits,
it gives you an interior point for a callout, which is a name outside the shape with a line that leads
in. It can also lay out a whole map, so that no name covers another.

Add it to a program with `stet add PATH/TO/THIS/FOLDER local/labelfit`, and then:

```stet
import local/labelfit { Alternative, Rect, Shape, point }

fn main() {
  park = Shape {
    outline: [point(0.0, 0.0), point(200.0, 0.0), point(200.0, 100.0), point(0.0, 100.0)],
    holes: [[point(70.0, 20.0), point(130.0, 20.0), point(130.0, 80.0), point(70.0, 80.0)]],
    alternatives: [
      Alternative { width: 120.0, height: 24.0 },  // On one line
      Alternative { width: 60.0, height: 48.0 },  // On two
      Alternative { width: 80.0, height: 16.0, degrees: 90.0 },  // Small and turned
    ],
  }

  viewport = Rect { min: point(0.0, 0.0), max: point(160.0, 120.0) }
  match labelfit.place(park, precision: 0.1, viewport: viewport) {
    :label(label) => Console.print("box {label.alternative} at x = {label.center.x.round()}")
    :callout(anchor) => Console.print("point a callout at {anchor.x}, {anchor.y}")
    :hidden => Console.print("the park is out of view")
    :invalid(problem) => Log.line("can't label the park: {problem}")
  }
}
```

That prints `box 1 at x = 35`. For a fuller example, `stet run demo/main.stet > map.svg` lays out a
small map and draws it.

## Calls and results
`place(shape, precision, viewport)` returns one `Placement`, and `place_all(shapes, precision,
viewport)` returns one for each shape, in order. The viewport can be left out.

| Placement | Meaning |
|-|-|
| `:label(label)` | It has the index of the `alternative` used, and the box's `center`, `corners` and `clearance`. |
| `:callout(point)` | No alternative was found to fit. The point is inside the visible part of the shape. |
| `:hidden` | No part of the shape that has an area is in the viewport. |
| `:invalid(problem)` | A number can't be used, such as a NaN, a negative size or an inside-out viewport. Or the problem is `:failed_check`, which would be a bug in this package. |

- **Clearance** is the distance from the box to the nearest edge of the shape, a hole or the viewport.
- **Precision** is a length. A label's clearance is within it of the best possible for that box, and
  a box is only passed over if its best clearance is no more than that. For pixels, try 0.25.
- **The visible bounds** are the upright rectangle around the outline, cut down to the viewport.
- **A callout's point** has at least half the clearance of the roomiest visible point, so a river's
  callout goes to its lake. It may have less only if the difference is too small to see: at most
  1/10,000 of the visible bounds' longer side, or the finest precision.
- **Angles** are in degrees, about the box's center, from +x toward +y, as in SVG's `rotate`.
- **Rings** may run either way, and needn't repeat their first point. Coordinates are planar, so
  project a map first.
- **An outline that's traced twice is `:hidden`,** though SVG's default fill rule draws it. So its name
  is lost, and no problem is reported.
- **Holes** go in `holes`. A label crosses no edge, not even a seam with fill on both sides. So if
  your tool joins each hole to the outline by a seam, take them apart and pass the holes as holes,
  or you may get a callout where a label looks as if it would fit.
- **Limits** come from floats. Coordinates and sizes go up to 1e100, and the precision down to about
  1e-12 of the shape's largest coordinate. That's the shape's **finest precision**.

These two calls label each shape on its own, so the labels of shapes that overlap may overlap too.

## A whole map
`lay_out(shapes, precision, viewport, obstacles, spacing, offsets, pixel_size)` keeps names off each
other and off your symbols. The last five can be left out. Give the most important shapes first, since
they're settled in order, and each has to avoid what's **taken**: the obstacles, and the earlier shapes'
labels, callout texts and leaders.

```stet
import local/labelfit { Alternative, MapShape, Rect, Shape, TextSize, point }

fn main() {
  outline = Rect { min: point(0.0, 0.0), max: point(10.0, 10.0) }.corners()
  rock = MapShape {
    shape: Shape { outline, alternatives: [Alternative { width: 60.0, height: 14.0 }] },
    text: TextSize { width: 40.0, height: 10.0 },
  }

  buoy = [point(30.0, -10.0)]
  offsets = [point(10.0, -10.0), point(-10.0, -10.0), point(0.0, 20.0)]
  placements = labelfit.lay_out([rock], 0.25, obstacles: [buoy], spacing: 2.0, offsets: offsets)
  match placements[0] {
    :label(label) => Console.print("box {label.alternative} at x = {label.center.x}")
    :callout(callout) => Console.print("offset {callout.offset}, text from x = {callout.text.min.x}")
    :point(anchor) => Console.print("no room for a text beside {anchor.x}, {anchor.y}")
    :covered | :hidden => {}
    :invalid(problem) => Log.line("can't label the rock: {problem}")
  }
}
```

That prints `offset 1, text from x = -45`.

| MapPlacement | Meaning |
|-|-|
| `:label(label)` | It's as above. A turned label takes only its turned box. |
| `:callout(callout)` | No alternative was found to fit. It has the `point`, the index of the `offset` used, the leader's `end`, and the `text`'s box. |
| `:point(point)` | No alternative was found to fit, and there's no text size or no usable offset. It takes nothing. |
| `:covered` | The shape is visible, but no point in it has any clearance. If something taken is within the spacing of its visible bounds, a clearance of up to 1/10,000 of their longer side, or the finest precision, may count as none. |
| `:hidden` | `place` calls it hidden too. |
| `:invalid(problem)` | `:bad_obstacle(index)`, `:bad_offset(index)`, `:bad_spacing` and `:bad_pixel_size` are given to every shape. `:bad_text_size` is for one shape, and `:placing(problem)` holds one of `place`'s problems. |

- **Clearance** here is the lesser of `place`'s, and the distance to the nearest taken thing less the
  spacing. A shape whose visible bounds are further than the spacing from everything taken gets the
  very label or point that `place` gives it.
- **An obstacle** is a solid ring that's read as a hole is, so it may be a dot or a line. Its
  coordinates count toward every shape's finest precision.
- **A line that bends,** such as a road, a river or a contour, has to go there and back. Its points
  alone are closed and filled like any ring, and would cover whatever is inside the bend. So pass the
  road a, b, c as `[a, b, c, b]`, or in general as `line + line[1..line.size - 1].reversed()`. If the
  line is a loop, first repeat its first point at its end.
- **A leader** runs straight from the point to the point plus an offset. On each axis, the text starts
  at its end if the offset is positive, ends there if it's negative, and is centered there if it's 0.
- **An offset is usable** if the text is inside the viewport without touching it, the text is further
  than the spacing from everything taken, and the leader touches nothing taken. Both may lie over any
  shape. A miss that rounding could hide counts as a touch.
- **Limits** are those of coordinates for obstacles and offsets, and those of sizes for the spacing
  and texts.

A shape never makes way for a later one, and a callout gets few tries. So watch for these:
- **Only one point is tried for a callout.** If no offset is usable there, the shape gets no text, even
  where another point that's just as roomy would do.
- **A callout's text can cost a later shape its name.** The text may lie right on that shape, which can
  leave it `:covered`.
- **A later label can cover a bare `:point`,** and so any marker that you draw there.

### Whole pixels
Text that starts between pixels looks blurry. Pass `pixel_size: 1.0` for most screens, or 0.5 for a
dense one. It has to be above 0 and at most 1e100. Each result is then chosen as above, and **nudged**:
its box slides by less than a pixel on each axis, so that its lowest x and lowest y are multiples of the
pixel size, but for rounding.

- **Only upright names move.** Those are callouts' texts, and labels whose angle is a multiple of 90
  degrees. A name keeps its size, angle, and alternative or offset. A leader's end moves with its text,
  and its point stays.
- **The shortest safe nudge is used,** and between equals, the one to the lower x and then the lower y.
  It's safe if a label still has some clearance, or a callout's text and leader are still usable.
- **A name with no safe nudge stays where it is,** between pixels.
- **A label reports where it ends up.** Its clearance may fall short of the best by the precision plus
  the length of its nudge.
- **Later shapes avoid a name where it ends up.** So they may get another spot, alternative or offset
  than they would on the same map without a pixel size. That can cost a later shape its name
  altogether.
- **The last step is yours.** Only the box is put on whole pixels, since the package can't see the text
  in it. So round each line's baseline to a whole pixel as you draw it, as demo/main.stet does.

## Speed
On a map of even density, time grows about in step with the number of shapes and obstacles. An obstacle
costs little for a shape that it isn't near, however either one winds or is turned.

Each alternative that's tried is a search of its own. A shape with something taken near it is searched
twice, once alone, and those things cost it about what as many holes would. A callout takes a second,
closer search if the shape is thin all over, with no clearance above about 1/256 of its length.

These times are for one core. The scripts in test/ and bench/ run most of these cases.

| Input | Time |
|-|-|
| A shape of 100 points | 0.2 ms |
| A coast of a million points | 0.25 s |
| A shape with 90,000 holes | 0.6 s for a label, and 2 s for a callout |
| A marina of 1,000 long piers | 1 s for a label, and 2 s for a callout |
| A callout in a winding river of 1,000 points that runs 1,920 px | 0.07 s if it's 2 px wide, and 0.25 s if it's 0.5 |
| A callout in a thin ring of 200,000 points | 1.5 s |
| 20,000 overlapping squares among 10,000 dots | 0.5 s, and about 15% more with a pixel size |
| 115,200 such squares | 3 s |
| A pile of 1,000 names in one square | 6 s |
| 40,000 squares among 140 contours | 1.4 s |
| 400 long streets among 160,000 dots | 0.2 s upright, and 0.6 s turned |
| A shape under a panel and 10,000 symbols | 0.04 s |
| A shape under a fan of 3,600 triangles | 0.5 s |
| A scribble of 1,000 points that's traced twice | 1 ms |

There's no time limit, and a search never gives up. So give a call on untrusted shapes a limit of your
own. These inputs are slow:
- **Tens of thousands of gaps nearly tie.** Among 40,000 evenly spaced holes, each box that doesn't fit
  takes 0.7 s. One that fits takes 45 s at a precision of 1e-6.
- **Hundreds of equally wide corridors curve,** or have many points along their sides. 250 long ones
  take 5 to 30 s. A spiral of 30 turns takes 2 s, and one of 100 can take minutes.
- **A ring goes around hundreds of times,** crossing itself. That can take minutes if the box is small
  enough to fit between its laps.
- **A callout is among thousands of narrow gaps, or in a thread of many turns.** One takes 20 s if holes
  leave only 40,000 specks, or in a hair-thin spiral of 30 turns.
- **Only a tangle covers a shape.** One under 100,000 small symbols and no panel takes 15 s. A scribble
  of 1,000 points takes 15 s under an obstacle that's the same scribble, and 25 s under a fan.
- **A scribble is retraced with extra points, and a viewport cuts it.** One of 1,000 points can take 25 s.
- **A hairline box is in a hair-thin corridor that's partly blocked,** at a precision finer than the
  corridor. That takes seconds if the corridor is 100,000 times as long as it's wide, and a much
  thinner one may in practice never finish.

## What's proved, checked and tested
The proofs are about how a result is chosen. They take the **geometry** on trust, and that is only
tested. It has these jobs:
- It turns a size and an angle into a box, and finds where the box could go, whether a spot is inside,
  and how far it is from an edge.
- It finds the most room that a part of a shape could have, which is none if it's found to be wholly
  covered.
- It works out the finest precision and the visible bounds.
- On a map, it records what each result takes, finds the taken things near a name, and measures the
  distance to them. Finding them includes cutting up a winding obstacle, and leaving out of a shape's
  search what's further than the spacing from it.

The rules below for choosing a label, a point or an offset are about the result before any nudge.

### Proved
- `place`, `place_all` and `lay_out` never panic, and always end. That says nothing of how long they
  take, or of running out of memory. It doesn't cover `Rect`'s own methods: `Rect.around` panics if
  it's given no points. (`stet add` doesn't run the proofs, so it still warns of two loops.)
- Each shape gets exactly one result, in order. From `place_all`, it's the one that `place` gives. On a
  map, adding shapes to the end changes no earlier result.
- A shape is refused for its own numbers, or the map's, exactly if they're outside the limits above.
- A label uses the first alternative for which the search finds a spot, and a shape only gets a callout
  if the search found a spot for none. The point that `place` gives a callout doesn't depend on the
  precision.
- On a map, a valid shape is hidden exactly if `place` hides it. It keeps the label or point that `place`
  gives it, if both that and its visible bounds are found to be further than the spacing from
  everything taken.
- A callout uses the first offset that's found usable, and is only a point alone if there's no text
  size or no such offset.
- Nothing is nudged without a pixel size. With one, only upright names are, and they keep their
  alternative, or their offset and point. A nudged label's corners and clearance are worked out again
  at its new center.

### Proved, if the geometry is right
- A label, or a callout's point, is inside its shape and clear of every edge. A label's `clearance`
  is its distance from the nearest one.
- A label's clearance is within the precision of the best, and no box with more room than the precision
  is passed over.
- A callout's point has at least half the clearance of the roomiest point, unless the difference is
  too small to see, as described above. It also falls short of the most clearance by at most 1/256 of
  the visible bounds' longer side, or by the finest precision if that's more.
- A shape is only hidden if it has under three points, its bounds have no area in view, or no
  visible point in it is further from an edge than the finest precision.
- A shape is only covered if no point has more clearance than 1/10,000 of the visible bounds' longer
  side, or than the finest precision if that's more.

Near something taken, the rules for labels, points and covered shapes use the map's clearance, and a
precision that's finer than 2e-13 of the spacing counts as that much. All but the first rule assume that
it's enough to halve a shape 128 times, which is as deep as the search goes.

### Checked on every call
It's proved that no answer skips these checks. But they use the same geometry as the search, so they
could miss a mistake there.
- A label, or a callout's point, is inside its shape and the viewport, and touches no hole. This is
  checked against every edge.
- A label or a text is further than the spacing from the taken things that are found near it, and a
  leader touches none.
- A nudge is only used if the name passes those checks again, and has moved by less than a pixel on
  each axis.

A shape whose answer fails a check gets `:invalid(:failed_check)`, and so no name. The proofs allow
that for any shape, alone or on a map.

### Only tested
Most of these tests compare the package with a plain, slow version on random shapes and maps, some of
whose rings cross themselves.
- The geometry, the checks and whole placements agree with that version. The jobs on a map are tried at
  scales from 1e-90 to 1e87.
- No answer fails a check, and the search goes deep enough.
- The search never underrates the room in a part of a shape, which would skip a better spot. That's
  tried where its estimate has nothing to spare, and where thousands of edges cross the part.
- A part with room in it is never taken to be wholly covered. That's tried on masks with a part
  missing or a hair too small, and on rings that are traced again a hair off.
- Rounding never lets a label touch an edge. Tight fits, far-off holes and extreme scales are judged in
  exact arithmetic.
- A sliver about as thin as the finest precision still gets a callout.
- A shape that's refused is given the right problem.
- A text goes where its offset says, and the offset is rightly found usable or not. That includes keeping
  the text inside the viewport, before and after a nudge.
- Texts and leaders as long as 1e100 cost their neighbors no precision.
- Names end up on whole pixels, by the shortest safe nudge if they have one. A nudged text keeps its size
  and stays at its leader's end, and a nudged label loses no more clearance than its nudge's length.
- Time grows as described above, and winding obstacles, turned maps and covered shapes are quick. So are
  repeated rings at any precision, and straight corridors of any length, alone or side by side.

## Working on the package
A change has to pass `stet prove --thorough`, and then `stet test --thorough --scripts`.

| Where | What goes there |
|-|-|
| x.tests | The tests of the module x.stet beside it. `stet test` runs them. |
| tests/ | Tests of the whole package, which `stet test` runs too. The random scenes are here, with the slow model and the exact arithmetic that judge answers. Those two call none of the package's code. |
| test/ | Scripts that time large inputs on a real clock. They're programs, and only run with `--scripts`. |
| bench/ | Scripts whose limits are in seconds. test/bench.sh runs them on an optimized build. |
| test/support/ | Helpers that the scripts need, and that tests may share. |
