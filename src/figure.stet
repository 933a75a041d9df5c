// A filled ring or an open stretch that a name has to keep off, with the envelope that an index
// knows it by.

import ./envelope { Envelope }
import ./geometry { Point, Rect }
import ./polyline { Polyline }
import ./ring { Ring, Stretch }

// One large obstacle may be beside many shapes, so it's shared. Sharing a shape's own holes too
// would slow a search among many of them by nearly a tenth.
type Form = ring(Ring) | shared_ring(Frozen<Ring>) | stretch(Frozen<Stretch>)

pub type Figure { form: Form, pub readonly envelope: Envelope }

pub fn Figure.new(take ring: Ring) -> Figure {
  Figure { envelope: ring.edges.enclose(), form: :ring(ring) }
}

// Returns a figure that's cheap to copy.
pub fn Figure.sharing(take ring: Ring) -> Figure {
  Figure { envelope: ring.edges.enclose(), form: :shared_ring(Frozen.of(ring)) }
}

pub fn Figure.of_stretch(take stretch: Stretch) -> Figure {
  Figure { envelope: stretch.edges.enclose(), form: :stretch(Frozen.of(stretch)) }
}

// Returns the ring that the figure fills, which is none for a stretch.
pub fn Figure.ring(self) -> read Ring? {
  match @form {
    :ring(ring) => ring
    :shared_ring(ring) => ring.value
    :stretch(_) => none
  }
}

pub fn Figure.edges(self) -> read Polyline {
  match @form {
    :ring(ring) => ring.edges
    :shared_ring(ring) => ring.edges
    :stretch(stretch) => stretch.edges
  }
}

pub fn Figure.corners(self) -> [Point] {
  if @ring() is some(ring) { ring.corners() } else { @edges().points }
}

// Returns the bounds of the ring that this is, or that it's a stretch of.
pub fn Figure.ring_bounds(self) -> Rect {
  match @form {
    :ring(ring) => ring.bounds
    :shared_ring(ring) => ring.bounds
    :stretch(stretch) => stretch.ring_bounds
  }
}

pub fn Figure.fills(self, point: Point) -> Bool {
  @ring() is some(ring) and ring.winding(point) != 0
}

// Whether the figure is more than `distance` from a filled ring.
pub fn Figure.is_apart_from(self, other: Ring, distance: F64) -> Bool {
  @edges().is_apart_from(other.edges, distance)
    and not @fills(other.edges.points[0])
    and other.winding(@edges().points[0]) == 0
}
