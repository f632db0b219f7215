// The geometry behind the costume's rule. Whatever the dancers do, the offset between them is a
// blend of offsets at which they could stand, with a hop or a lift on top. That always fits.
import ./move { Feet, highest_rise, whole }
import ./pole { Pole, costume_length, steepest_climb, widest_stance }
import ./terms { is_within_costume }

const widest = widest_stance * whole
const tallest = (steepest_climb + highest_rise) * whole

pub spec data Offset { x: Int, depth: Int, height: Int }

pub spec fn offset(head: Pole, tail: Pole) -> Offset {
  Offset { x: head.x - tail.x, depth: head.depth - tail.depth, height: head.height - tail.height }
}

spec fn dot(u: Offset, v: Offset) -> Int { u.x * v.x + u.depth * v.depth }

spec fn is_stance(u: Offset) -> Bool {
  dot(u, u) <= widest_stance * widest_stance and -steepest_climb <= u.height <= steepest_climb
}

// a, b and c are how much of each offset goes into the blend.
pub spec data Blend { a: Int, u: Offset, b: Int, v: Offset, c: Int, w: Offset }

pub proof fn fits_costume(head: Feet, tail: Feet, blend: Blend, rise: Int) {
  spec (a, b, c) = (blend.a, blend.b, blend.c)
  spec (u, v, w) = (blend.u, blend.v, blend.w)

  require a >= 0 and b >= 0 and c >= 0 and a + b + c == whole
  require is_stance(u) and is_stance(v) and is_stance(w) and rise.abs() <= highest_rise * whole
  require head.x - tail.x == a * u.x + b * v.x + c * w.x
  require head.depth - tail.depth == a * u.depth + b * v.depth + c * w.depth
  require head.height - tail.height == a * u.height + b * v.height + c * w.height + rise

  claim is_within_costume(head, tail)

  width_is_small(a, u, b, v, c, w, head.x - tail.x, head.depth - tail.depth)
  diagonal_is_small(head.x - tail.x, head.depth - tail.depth, head.height - tail.height)
}

proof fn width_is_small(
  a: Int,
  u: Offset,
  b: Int,
  v: Offset,
  c: Int,
  w: Offset,
  x: Int,
  depth: Int,
) {
  require a >= 0 and b >= 0 and c >= 0 and a + b + c == whole
  require is_stance(u) and is_stance(v) and is_stance(w)
  require x == a * u.x + b * v.x + c * w.x and depth == a * u.depth + b * v.depth + c * w.depth
  claim x * x + depth * depth <= widest * widest

  term_is_small(a * a, u, u)
  term_is_small(b * b, v, v)
  term_is_small(c * c, w, w)
  term_is_small(a * b, u, v)
  term_is_small(a * c, u, w)
  term_is_small(b * c, v, w)
  prove (a + b + c) * (a + b + c) == whole * whole
}

// This bounds one term of the blend's squared length, once that's multiplied out.
proof fn term_is_small(weight: Int, u: Offset, v: Offset) {
  require weight >= 0 and is_stance(u) and is_stance(v)
  claim weight * dot(u, v) <= weight * widest_stance * widest_stance

  // A dot product is no more than the product of the two lengths.
  prove dot(u, v) <= widest_stance * widest_stance
}

proof fn diagonal_is_small(x: Int, depth: Int, height: Int) {
  require x * x + depth * depth <= widest * widest and -tallest <= height <= tallest
  claim x * x + depth * depth + height * height
    <= (costume_length * whole) * (costume_length * whole)
}
