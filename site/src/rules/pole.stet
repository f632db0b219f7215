// Poles, and how the two dancers may stand on them. Every length is in whole centimeters.
import ./terms { are_different, is_near }

// The furthest that the dancers' feet can ever be from each other, in a straight line.
pub const costume_length = 250

// Only a proof uses that length, so nothing else would notice if it strayed from the README's.
claim costume_length == 250

// On their poles the dancers keep closer than that, which leaves cloth to spare for hops and lifts.
pub const widest_stance = 200
pub const steepest_climb = 80

pub type Coordinate = Int where -10_000 <= it <= 10_000
pub type Distance = Int where 0 <= it <= 10_000

// x runs along the course toward the lettuce, and depth runs away from the viewer.
pub data Pole { x: Coordinate, depth: Coordinate = 0, height: Coordinate = 100 }

pub fn Pole.is_same_as(self, other: Pole) -> Bool { @x == other.x and @depth == other.depth }

// Measured along the ground. It stays squared so that every comparison is exact.
pub fn Pole.distance_squared(self, other: Pole) -> Int {
  (along, across) = (Int(@x) - other.x, Int(@depth) - other.depth)
  along * along + across * across
}

// Whether the other pole is that near along the ground, and isn't too far above or below.
pub fn Pole.is_within(self, distance: Distance, other: Pole) -> Bool {
  @distance_squared(other) <= distance * distance
    and -steepest_climb <= @height - other.height <= steepest_climb
}

// The poles that hold the head and the partner, who dances the tail.
pub type Stance { pub readonly head: Pole, pub readonly tail: Pole }
  claim are_different(@head, @tail)
  claim is_near(@head, @tail, 200)

pub fn Stance.new(head: Pole, tail: Pole) -> Stance {
  require not head.is_same_as(tail) and head.is_within(widest_stance, tail)

  Stance { head, tail }
}

// Whether a leap to the target would take the head through the partner, give or take 30 degrees.
pub fn Stance.is_blocked(self, target: Pole) -> Bool {
  (ahead, lengths) = @turn_to(target)
  ahead < 0 and 4 * ahead * ahead > 3 * lengths
}

// Whether a leap to the target would turn the lion by more than 60 degrees.
pub fn Stance.is_sharp_turn(self, target: Pole) -> Bool {
  (ahead, lengths) = @turn_to(target)
  ahead < 0 or 4 * ahead * ahead < lengths
}

// The cosine of the turn is the first number over the square root of the second.
fn Stance.turn_to(self, target: Pole) -> (Int, Int) {
  ahead = (target.x - @head.x) * (@head.x - @tail.x)
    + (target.depth - @head.depth) * (@head.depth - @tail.depth)
  (ahead, @head.distance_squared(target) * @head.distance_squared(@tail))
}
