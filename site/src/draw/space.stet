// The small pieces of geometry that every drawing uses.
import ../rules/move { Feet, whole }
import ../rules/pole { Pole }

// A spot in the picture, in centimeters, with y pointing down from the ground under the middle
// lane.
pub data Point { x: F64 = 0.0, y: F64 = 0.0 }
pub Point is vector

// A spot in the world, in centimeters.
pub data Place { x: F64 = 0.0, depth: F64 = 0.0, height: F64 = 0.0 }
pub Place is vector

pub const up = Place { height: 1.0 }

pub fn at(x: F64, y: F64) -> Point { Point { x, y } }

pub fn Point.length(self) -> F64 { (@x * @x + @y * @y).sqrt() }

// The world is seen from the side and a little above, so what's further off is higher.
pub fn Place.point(self) -> Point { at(@x + 0.3 * @depth, -@height - 0.45 * @depth) }

pub fn Place.length(self) -> F64 { (@x * @x + @depth * @depth + @height * @height).sqrt() }

pub fn Place.direction(self) -> Place {
  if @length() == 0.0 { Place { x: 1.0 } } else { self / @length() }
}

pub fn top_of(pole: Pole) -> Place {
  Place { x: F64(pole.x), depth: F64(pole.depth), height: F64(pole.height) }
}

pub fn place_of(feet: Feet) -> Place {
  Place { x: F64(feet.x), depth: F64(feet.depth), height: F64(feet.height) } / F64(whole)
}

// Goes smoothly from 0 to 1 as the value goes from `low` to `high`.
pub fn ease(value: F64, low: F64, high: F64) -> F64 {
  share = ((value - low) / (high - low)).clamp(0.0, 1.0)
  share * share * (3.0 - 2.0 * share)
}

// Evenly spaced points on the curve from one end to the other that's pulled toward `bend`.
pub fn curve(from: Point, bend: Point, to: Point, count: Size) -> List<Point> {
  List.filled_by(count, i => {
    share = F64(i) / F64(count - 1)
    rest = 1.0 - share
    from * (rest * rest) + bend * (2.0 * share * rest) + to * (share * share)
  })
}

// A number from 0 to 1 that looks random, but is the same in every frame and in the replay.
pub fn scatter(index: Int, salt: Int) -> F64 {
  ((F64(index) * 12.9898 + F64(salt) * 78.233).sin() * 43758.5453).floor_mod(1.0)
}
