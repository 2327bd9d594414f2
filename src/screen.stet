// A halftone screen, which is the lattice that a printed photograph's dots lie on.
import vectors { Vec2, vec2 }

// A distance in pixels, with x to the right and y downward.
pub type Shift = Vec2<F64>

// The steps from a dot to its neighbors in two directions. A pattern that repeats in only one
// direction, as lines of type and hatching do, can't be written as a Screen.
pub data Screen { u: Shift, v: Shift } where is_dot_lattice(u, v)

// A printer's screen is square or close to it. A typewriter's letters repeat in two directions too,
// but their lines are at least 1.5 times as far apart as their columns.
const max_elongation = 1.3

// The cosine of 56 degrees, which lets a hexagonal screen through.
const max_cosine = 0.56

fn is_dot_lattice(u: Shift, v: Shift) -> Bool {
  (a, b) = (u.length(), v.length())
  a < max_elongation * b and b < max_elongation * a and u.dot(v).abs() < max_cosine * a * b
}

pub fn Screen.from_steps(u: Shift, v: Shift) -> Screen? {
  if is_dot_lattice(u, v) { Screen { u, v } } else { none }
}

// The distance between neighboring dots, in pixels.
pub fn Screen.spacing(self) -> F64 { @u.cross(@v).abs().sqrt() }

pub fn Screen.scaled(self, factor: F64) -> Screen? {
  Screen.from_steps(@u.scale(factor), @v.scale(factor))
}

// How many steps of `u`, and how many of `v`, make up the shift.
pub fn Screen.steps_in(self, shift: Shift) -> Vec2<F64> {
  vec2(shift.cross(@v), @u.cross(shift)).scale(1.0 / @u.cross(@v))
}

// The shifts halfway to a dot's neighbors, where a copy should match worst.
pub fn Screen.halfway_shifts(self) -> (Shift, Shift, Shift) {
  diagonal = if @u.dot(@v) > 0.0 { @u - @v } else { @u + @v }
  (@u.scale(0.5), @v.scale(0.5), diagonal.scale(0.5))
}
