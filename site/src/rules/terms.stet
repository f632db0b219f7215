// What the words in the README's rules mean, for claims to use. The figures are written out again
// on purpose: nothing here uses a constant or a function of the code that it judges, so changing
// one of those breaks a proof, and doesn't quietly change the rule.
import ./move { Feet, Kind }
import ./pole { Pole, Stance }
import ./rapport { Steadiness }

pub spec fn are_different(a: Pole, b: Pole) -> Bool { a.x != b.x or a.depth != b.depth }

// Within that many centimeters along the ground, and 0.8 m in height.
pub spec fn is_near(a: Pole, b: Pole, distance: Int) -> Bool {
  (a.x - b.x) * (a.x - b.x) + (a.depth - b.depth) * (a.depth - b.depth) <= distance * distance
    and (a.height - b.height).abs() <= 80
}

// In a trial the partner starts on the nearest pole in an earlier column, along the ground. Far
// wins a tie with near.
pub spec fn is_nearest_behind(tail: Pole, head: Pole, poles: [Pole]) -> Bool {
  poles.has(tail)
    and tail.x < head.x
    and (every other in poles {
      if other.x < head.x {
        gap_squared(head, tail) < gap_squared(head, other)
          or (gap_squared(head, tail) == gap_squared(head, other) and tail.depth >= other.depth)
      }
    })
}

spec fn gap_squared(a: Pole, b: Pole) -> Int {
  (a.x - b.x) * (a.x - b.x) + (a.depth - b.depth) * (a.depth - b.depth)
}

pub spec fn trust_after(trust: Int, kind: Kind, steadiness: Steadiness?) -> Int {
  gain = match steadiness {
    some(:steady) => 1
    some(:early | :late) => -1
    else => 0
  }

  cost = if kind is :lift | :great_leap { 3 } else { 0 }
  (trust + gain - cost).clamp(0, 8)
}

// Within a fifth of a beat of the drumbeat at that time.
pub spec fn is_on_beat(time: Int, drumbeat: Int, beat: Int) -> Bool {
  5 * (time - drumbeat).abs() <= beat
}

// How many centimeters each dancer can leap, with that much trust between them.
pub spec fn head_reach(trust: Int) -> Int {
  if trust >= 6 { 330 } else if trust >= 2 { 200 } else { 120 }
}

pub spec fn partner_reach(trust: Int) -> Int {
  if trust >= 6 { 330 } else { 200 }
}

// The head can aim at any pole within its reach, but for the partner's, and those that lie within
// 30 degrees of the way to the partner. The square of that angle's cosine is 3/4.
pub spec fn is_open_to_head(target: Pole, stance: Stance, trust: Int) -> Bool {
  (x, depth) = (target.x - stance.head.x, target.depth - stance.head.depth)
  (back_x, back_depth) = (stance.tail.x - stance.head.x, stance.tail.depth - stance.head.depth)
  toward = x * back_x + depth * back_depth
  lengths = (x * x + depth * depth) * (back_x * back_x + back_depth * back_depth)
  is_near(stance.head, target, head_reach(trust))
    and are_different(target, stance.tail)
    and (toward <= 0 or 4 * toward * toward <= 3 * lengths)
}

// A turn of 60 degrees at most, whose cosine is at least 1/2.
pub spec fn is_gentle_turn(stance: Stance, target: Pole) -> Bool {
  (x, depth) = (target.x - stance.head.x, target.depth - stance.head.depth)
  (line_x, line_depth) = (stance.head.x - stance.tail.x, stance.head.depth - stance.tail.depth)
  ahead = x * line_x + depth * line_depth
  lengths = (x * x + depth * depth) * (line_x * line_x + line_depth * line_depth)
  ahead >= 0 and 4 * ahead * ahead >= lengths
}

// Footing is a pole that's free once the head lands on the target, that the partner can reach, and
// that the costume can stretch to. A pole beyond the target isn't, since the head is in the way.
pub spec fn is_footing(candidate: Pole, stance: Stance, target: Pole, reach: Int) -> Bool {
  beyond = (candidate.x - target.x) * (target.x - stance.head.x)
    + (candidate.depth - target.depth) * (target.depth - stance.head.depth)
  are_different(candidate, target)
    and is_near(stance.tail, candidate, reach)
    and is_near(target, candidate, 200)
    and beyond <= 0
}

// The costume is 2.5 m long, and feet are placed in thousandths of a centimeter.
pub spec fn is_within_costume(head: Feet, tail: Feet) -> Bool {
  (along, across, up) = (head.x - tail.x, head.depth - tail.depth, head.height - tail.height)
  along * along + across * across + up * up <= 250_000 * 250_000
}

pub spec fn is_on(feet: Feet, held: Pole) -> Bool {
  feet.footing == held
    and (feet.x, feet.depth, feet.height) == (held.x * 1000, held.depth * 1000, held.height * 1000)
}
