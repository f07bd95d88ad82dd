// Where things go on the square stage, which is 100 units wide.
import math { tau }

pub data Point { x: F64, y: F64 }

// The loop grows with the child, and the charms shrink to make room.
pub data Ring { count: Int, radius: F64, charm_size: F64 }

pub fn Ring.new(count: Int) -> Ring {
  radius = min(36.0 + F64(count) * 0.4, 42.0)
  spacing = tau * radius / F64(count)
  Ring { count, radius, charm_size: min(21.5 - F64(count) * 0.5, spacing * 0.83) }
}

// Places run clockwise from the top, and one that isn't whole is between two charms.
pub fn Ring.turns(self, place: F64) -> F64 { place / F64(@count) }

pub fn Ring.point(self, place: F64, inset: F64 = 0.0) -> Point {
  angle = @turns(place) * tau
  Point { x: 50.0 + (@radius - inset) * angle.sin(), y: 50.0 - (@radius - inset) * angle.cos() }
}

// Charms hang from the chain, so it runs this far above their middles.
pub fn Ring.drop(self) -> F64 { @charm_size * 0.55 }

// Returns an SVG path along the stretch of chain that follows a place.
pub fn Ring.link(self, gap: Int) -> Text {
  (from, to) = (@point(F64(gap)), @point(F64(gap + 1)))
  "M{from.x} {from.y - @drop()}A{@radius} {@radius} 0 0 1 {to.x} {to.y - @drop()}"
}

pub fn Ring.is_crowded(self) -> Bool { @count > 5 }

// A gap's marker sits on the chain while there's room, and later points at it from inside the loop.
pub fn Ring.marker(self, place: F64) -> Point {
  if @is_crowded() { return @point(place, inset: @radius - 31.5) }

  middle = @point(place)
  Point { ..middle, y: middle.y - @drop() }
}

// A charm that's being tried fills its gap, and moves the later gaps on by one place.
pub fn gap_place(gap: Int, filled: Int?) -> F64 {
  match filled {
    some(other) if other == gap => F64(gap) + 1.0
    some(other) if other < gap => F64(gap) + 1.5
    else => F64(gap) + 0.5
  }
}

expect [0, 1, 2].map(gap => gap_place(gap, 1)) == [0.5, 2.0, 3.5]

test "at every age, the charms are on the stage and clear of each other" {
  ring = Ring(each(3..=21))
  (first, second) = (ring.point(0.0), ring.point(1.0))
  expect (first.x - second.x).hypot(first.y - second.y) > ring.charm_size
  expect first.y - ring.drop() > 0.0
}
