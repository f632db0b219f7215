// Decides whether the lion can make a leap, and where each dancer would land.
import ./move { Move }
import ./partner { Lead }
import ./pole { Pole, Stance }
import ./rapport { Rapport, leap_kind }
import ./terms { are_different, is_footing, is_near, is_open_to_head }

// With `no_footing`, the head could make the leap but the partner signals against it.
pub type Plan = ready(Move) | no_footing | out_of_reach

pub fn can_reach(stance: Stance, rapport: Rapport, target: Pole) -> Bool {
  claim result == is_open_to_head(target, stance, rapport.trust)

  stance.head.is_within(rapport.head_reach(), target)
    and not target.is_same_as(stance.tail)
    and not stance.is_blocked(target)
}

pub fn plan(poles: [Pole], stance: Stance, rapport: Rapport, target: Pole) -> Plan {
  spec reach = terms.partner_reach(rapport.trust)
  claim (result is :out_of_reach)
    == not (poles.has(target) and is_open_to_head(target, stance, rapport.trust))
  claim if result is :no_footing {
    every other in poles { not is_footing(other, stance, target, reach) }
  }

  claim if result is :ready(leap) {
    leap.from == stance
      and leap.to.head == target
      and leap.kind.hop > 0
      and rapport.allows(leap.kind)
  }

  claim if result is :ready(leap) {
    poles.has(leap.to.tail) and is_footing(leap.to.tail, stance, target, reach)
  }

  // Whatever a leap is called, the head never flies further than the partner's trust has earned.
  claim if result is :ready(_) {
    is_near(stance.head, target, terms.head_reach(rapport.trust))
  }

  // What it's called sets the trust that it spends and the applause that it earns.
  claim if result is :ready(leap) {
    (leap.kind == :stamp) == not are_different(stance.head, target)
      and (leap.kind is :stamp | :step) == is_near(stance.head, target, 120)
      and (leap.kind == :great_leap) == not is_near(stance.head, target, 200)
  }

  if not poles.has(target) or not can_reach(stance, rapport, target) { return :out_of_reach }

  lead = Lead { stance, target, reach: rapport.partner_reach(), is_in_rhythm: rapport.streak > 0 }
  tail = partner.choose_pole(poles, lead) else return :no_footing
  :ready(Move.leap(leap_kind(stance.head, target), stance, Stance(target, tail)))
}
