// What the words in the README's rules mean, for claims to use. The figures are written out again
// on purpose: nothing here uses a constant or a function of the code that it judges, so changing
// one of those breaks a proof, and doesn't quietly change the rule.
import ./move { Feet }
import ./pole { Pole }

pub spec fn are_different(a: Pole, b: Pole) -> Bool { a.x != b.x or a.depth != b.depth }

// Within that many centimeters along the ground, and 0.8 m in height.
pub spec fn is_near(a: Pole, b: Pole, distance: Int) -> Bool {
  (a.x - b.x) * (a.x - b.x) + (a.depth - b.depth) * (a.depth - b.depth) <= distance * distance
    and (a.height - b.height).abs() <= 80
}

// The costume is 2.5 m long, and feet are placed in thousandths of a centimeter.
pub spec fn is_within_costume(head: Feet, tail: Feet) -> Bool {
  (along, across, up) = (head.x - tail.x, head.depth - tail.depth, head.height - tail.height)
  along * along + across * across + up * up <= 250_000 * 250_000
}

pub spec fn is_on(feet: Feet, held: Pole) -> Bool {
  feet.footing == held
    and (feet.x, feet.depth, feet.height) == (held.x * 1000, held.depth * 1000, held.height * 1000)
}
