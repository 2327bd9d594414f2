// A halftone screen, which is the lattice that a printed photograph's dots lie on.
import vectors { Vec2, vec2 }

// A distance in pixels, with x to the right and y downward.
pub type Shift = Vec2<F64>

// The steps from a dot to its neighbors in two directions. A pattern that repeats in only one
// direction, as lines of type and hatching do, can't be written as a Screen.
pub data Screen { u: Shift, v: Shift } where is_dot_lattice(u, v)

// A printer's screen is square or close to it. A typewriter's letters repeat in two directions too,
// but their lines are at least 1.5 times as far apart as their columns.
const max_elongation = 1.3

// The cosine of 56 degrees, which lets a hexagonal screen through.
const max_cosine = 0.56

// No search looks as far as this many pixels, and the sums over a cell rely on that.
pub const max_step = 48

fn is_dot_lattice(u: Shift, v: Shift) -> Bool {
  (a, b) = (u.length(), v.length())
  is_step(u)
    and is_step(v)
    and a < max_elongation * b
    and b < max_elongation * a
    and u.dot(v).abs() < max_cosine * a * b
}

fn is_step(step: Shift) -> Bool {
  is_within(step, F64(max_step)) and step.length() <= F64(max_step)
}

// Whether it's at most this many pixels along each axis.
pub inline fn is_within(shift: Shift, pixels: F64) -> Bool {
  shift.x.abs() <= pixels and shift.y.abs() <= pixels
}

// Whether the steps are at least 56 degrees out of line. Then neither is 0, or a multiple of the
// other.
pub spec fn Screen.has_two_directions(self) -> Bool {
  @u.dot(@v).abs() < 0.56 * @u.length() * @v.length()
}

pub fn Screen.from_steps(u: Shift, v: Shift) -> Screen? {
  claim if result is some(screen) { identical(screen.u, u) and identical(screen.v, v) }

  if is_dot_lattice(u, v) { Screen { u, v } } else { none }
}

// The distance between neighboring dots, in pixels.
pub fn Screen.spacing(self) -> F64 { @u.cross(@v).abs().sqrt() }

pub fn Screen.scaled(self, factor: F64) -> Screen? {
  Screen.from_steps(@u.scale(factor), @v.scale(factor))
}

// How many steps of `u`, and how many of `v`, make up the shift.
pub fn Screen.steps_in(self, shift: Shift) -> Vec2<F64> {
  vec2(shift.cross(@v), @u.cross(shift)).scale(1.0 / @u.cross(@v))
}

// The shifts halfway to a dot's neighbors, where a copy should match worst.
pub fn Screen.halfway_shifts(self) -> (Shift, Shift, Shift) {
  // They're no further out than the steps are, apart from rounding.
  claim if is_within(@u, 12.6) and is_within(@v, 12.6) {
    is_within(result.0, 12.7) and is_within(result.1, 12.7) and is_within(result.2, 12.7)
  }

  diagonal = if @u.dot(@v) > 0.0 { @u - @v } else { @u + @v }
  (@u.scale(0.5), @v.scale(0.5), diagonal.scale(0.5))
}

// The direction of a row of dots, counterclockwise from the horizontal, from 0 up to 90 degrees.
pub fn Screen.degrees(self) -> F64 {
  // A row can be followed either way, so 180 degrees is the same as 0.
  (a, b) = (direction(@u).floor_mod(180.0), direction(@v).floor_mod(180.0))
  min(a, b).floor_mod(90.0)
}

fn direction(step: Shift) -> F64 { (-step.y).atan2(step.x).to_degrees() }

// Replaces a rough screen with the consensus of the measurements that are of the same screen. Edges
// and details skew a measurement, so only the clearest quarter of them have a say.
pub fn Screen.refined_by(self, clearest_first: [Screen]) -> Screen {
  claim never panics

  // The same screen may have been described by other steps, such as `-v` and `u`.
  steps = clearest_first.map(other => (other.nearest_dot(@u), other.nearest_dot(@v)))
  agreeing = steps.filter(((u, v)) => max((u - @u).length(), (v - @v).length()) < 0.1 * @spacing())
  if agreeing.is_empty() { return self }

  voters = agreeing.first_items(agreeing.size.ceil_div(4))
  Screen.from_steps(median(voters.map(each => each.0)), median(voters.map(each => each.1)))
    else self
}

// How far the other screen's dots are from this one's after a step, as a share of that step. It's
// measured from the finer of the two, since a coarse screen's dots may all be on a fine one's.
pub fn Screen.distance_from(self, other: Screen) -> F64 {
  (fine, coarse) = if @spacing() <= other.spacing() { (self, other) } else { (other, self) }
  (u, v) = (coarse.nearest_dot(fine.u) - fine.u, coarse.nearest_dot(fine.v) - fine.v)
  max(u.length(), v.length()) / fine.spacing()
}

// Whether they could be two measurements of one screen.
pub fn Screen.is_like(self, other: Screen) -> Bool { @distance_from(other) < 0.05 }

pub fn Screen.nearest_dot(self, shift: Shift) -> Shift {
  steps = @steps_in(shift)
  @u.scale(steps.x.round()) + @v.scale(steps.y.round())
}

fn median(steps: [Shift]) -> Shift {
  middle = steps.size / 2
  vec2(steps.sorted_by(step => step.x)[middle].x, steps.sorted_by(step => step.y)[middle].y)
}
