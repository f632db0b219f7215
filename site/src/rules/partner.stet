// How the computer partner finds footing for the lion's back legs.
import ./pole { Distance, Pole, Stance, widest_stance }
import ./terms { is_footing }

// How far behind the head the partner likes to land.
const easy_spacing = 80.0

// What the partner can feel from under the cloth as the head sets off.
pub data Lead { stance: Stance, target: Pole, reach: Distance, is_in_rhythm: Bool }

// Chooses the partner's next pole, which may be the one that they're on, or the one that the head
// is leaving. None is the signal that there's no footing.
pub fn choose_pole(poles: [Pole], lead: Lead) -> Pole? {
  claim if result is some(chosen) {
    poles.has(chosen) and is_footing(chosen, lead.stance, lead.target, lead.reach)
  }

  claim (result is none)
    == (every other in poles { not is_footing(other, lead.stance, lead.target, lead.reach) })

  (x, depth) = wished_spot(lead)
  poles
    .filter(
      it => not it.is_same_as(lead.target)
        and lead.stance.tail.is_within(lead.reach, it)
        and lead.target.is_within(widest_stance, it)
        and not overtakes(it, lead)
    )
    .min_by(it => (it.x - x) * (it.x - x) + (it.depth - depth) * (it.depth - depth))
}

// By Pythagoras, the candidate is beyond the target if the corner that they make there is obtuse.
fn overtakes(candidate: Pole, lead: Lead) -> Bool {
  (head, target) = (lead.stance.head, lead.target)
  head.distance_squared(candidate)
    > head.distance_squared(target) + target.distance_squared(candidate)
}

// With a rhythm to go by, the partner foresees the lion's new line and lands behind the head on it.
// Without one, they can only feel for the head's last footprints.
fn wished_spot(lead: Lead) -> (Int, Int) {
  Lead { stance, target, .. } = lead
  leaves_footprints = not target.is_same_as(stance.head)
  if leaves_footprints and not lead.is_in_rhythm { return (stance.head.x, stance.head.depth) }

  direction = F64(target.depth - stance.tail.depth).atan2(F64(target.x - stance.tail.x))
  (target.x - spacing(direction.cos()), target.depth - spacing(direction.sin()))
}

fn spacing(share: F64) -> Int { (easy_spacing * share).round().to_int_clamped() }
