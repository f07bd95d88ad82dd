// Where things go on the square stage, which is 100 units wide.
import math { tau }

pub data Point { x: F64, y: F64 }

// The loop grows with the child, and the charms shrink to make room.
pub data Ring { count: Int, radius: F64, charm_size: F64 }

pub fn Ring.new(count: Int) -> Ring {
  radius = min(36.0 + F64(count) * 0.4, 42.0)
  spacing = tau * radius / F64(count)
  Ring { count, radius, charm_size: min(21.5 - F64(count) * 0.5, spacing * 0.83) }
}

// Places run clockwise from the top, and one that isn't whole is between two charms.
pub fn Ring.turns(self, place: F64) -> F64 { place / F64(@count) }

pub fn Ring.point(self, place: F64, inset: F64 = 0.0) -> Point {
  angle = @turns(place) * tau
  Point { x: 50.0 + (@radius - inset) * angle.sin(), y: 50.0 - (@radius - inset) * angle.cos() }
}

// Charms hang from the chain, so it runs this far above their middles.
pub fn Ring.drop(self) -> F64 { @charm_size * 0.55 }

// Returns an SVG path along the stretch of chain that follows a place.
pub fn Ring.link(self, gap: Int) -> Text {
  (from, to) = (@point(F64(gap)), @point(F64(gap + 1)))
  "M{from.x} {from.y - @drop()}A{@radius} {@radius} 0 0 1 {to.x} {to.y - @drop()}"
}

test "at every age, the charms are on the stage and clear of each other" {
  ring = Ring(each(3..=21))
  (first, second) = (ring.point(0.0), ring.point(1.0))
  expect (first.x - second.x).hypot(first.y - second.y) > ring.charm_size
  expect first.y - ring.drop() > 0.0
}
