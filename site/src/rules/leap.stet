// Decides whether the lion can make a leap, and where each dancer would land.
import ./move { Move }
import ./partner { Lead }
import ./pole { Pole, Stance }
import ./rapport { Rapport, leap_kind }

// With `no_footing`, the head could make the leap but the partner signals against it.
pub type Plan = ready(Move) | no_footing | out_of_reach

pub fn can_reach(stance: Stance, rapport: Rapport, target: Pole) -> Bool {
  stance.head.is_within(rapport.head_reach(), target)
    and not target.is_same_as(stance.tail)
    and not stance.is_blocked(target)
}

pub fn plan(poles: [Pole], stance: Stance, rapport: Rapport, target: Pole) -> Plan {
  spec asked = Lead { stance, target, reach: rapport.partner_reach(), is_in_rhythm: false }
  claim (result is :out_of_reach) == not (poles.has(target) and can_reach(stance, rapport, target))
  claim if result is :no_footing {
    every other in poles { not partner.is_footing(other, asked) }
  }

  claim if result is :ready(leap) {
    leap.from == stance
      and leap.to.head == target
      and leap.kind.hop > 0
      and rapport.allows(leap.kind)
  }

  claim if result is :ready(leap) {
    poles.has(leap.to.tail) and partner.is_footing(leap.to.tail, asked)
  }

  // Whatever a leap is called, the head never flies further than the partner's trust has earned.
  claim if result is :ready(_) {
    flown = stance.head.distance_squared(target)
    (flown <= 120 * 120 or rapport.trust >= 2) and (flown <= 200 * 200 or rapport.trust >= 6)
  }

  if not poles.has(target) or not can_reach(stance, rapport, target) { return :out_of_reach }

  lead = Lead { stance, target, reach: rapport.partner_reach(), is_in_rhythm: rapport.streak > 0 }
  tail = partner.choose_pole(poles, lead) else return :no_footing
  :ready(Move.leap(leap_kind(stance.head, target), stance, Stance(target, tail)))
}
