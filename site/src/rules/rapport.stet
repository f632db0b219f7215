// The trust between the two dancers. Clear, steady movement builds it, and big moves spend it.
import ./move { Kind }
import ./pole { Distance, Pole, Stance }
import ./terms

pub const full_trust = 8

pub type Trust = Int where 0 <= it <= full_trust

// How a leap felt to the partner.
pub type Steadiness = steady | swerved | early | late

pub table trust_needed(kind: Kind) -> Trust {
  :stride     => 2
  :lift       => 4
  :great_leap => 6
  else        => 0
}

table trust_spent(kind: Kind) -> Int {
  :lift or :great_leap => 3
  else                 => 0
}

table trust_earned(steadiness: Steadiness) -> Int {
  :steady         => 1
  :swerved        => 0
  :early or :late => -1
}

pub const step_reach = 120
pub const stride_reach = 200
pub const great_reach = 330

// `streak` counts the steady leaps in a row.
pub data Rapport { trust: Trust = 0, streak: Int = 0 }

pub fn Rapport.allows(self, kind: Kind) -> Bool { @trust >= trust_needed(kind) }

pub fn Rapport.head_reach(self) -> Distance {
  if @allows(:great_leap) {
    great_reach
  } else if @allows(:stride) {
    stride_reach
  } else {
    step_reach
  }
}

// The partner can always stride, so a lion that loses its trust while stretched out can still walk.
pub fn Rapport.partner_reach(self) -> Distance { max(@head_reach(), stride_reach) }

// Only a leap is steady or not. A pause to blink or peer leaves the trust and the streak as they
// were.
pub fn Rapport.after(self, kind: Kind, steadiness: Steadiness?) -> Rapport {
  claim result.trust == terms.trust_after(@trust, kind, steadiness)

  earned = steadiness.map(trust_earned) else 0
  Rapport {
    trust: (@trust + earned - trust_spent(kind)).clamp(0, full_trust),
    streak: match steadiness {
      some(:steady) => @streak + 1
      none if kind != :balk => @streak
      else => 0
    },
  }
}

// A leap onto the head's own pole is a stamp, which marks time.
pub fn leap_kind(from: Pole, to: Pole) -> Kind {
  if from.is_same_as(to) { return :stamp }
  if from.is_within(step_reach, to) { return :step }
  if from.is_within(stride_reach, to) { :stride } else { :great_leap }
}

// The time of the drumbeat that's nearest to that time.
pub fn nearest_beat(time: Int, beat: Int) -> Int {
  proved require time >= 0 and beat > 0
  claim every count: Int {
    if terms.is_on_beat(time, count * beat, beat) { result == count * beat }
  }

  (time + beat / 2) / beat * beat
}

// A leap is steady if it's within a fifth of a beat of the drum, and turns by 60 degrees at most.
// The time and the beat are in milliseconds.
pub fn steadiness_of(stance: Stance, target: Pole, time: Int, beat: Int) -> Steadiness {
  proved require time >= 0 and beat > 0
  spec last_beat = time / beat * beat
  spec is_on_beat = 5 * (time - last_beat) <= beat or 5 * (last_beat + beat - time) <= beat
  claim (result is :early | :late) == not is_on_beat
  claim (result == :steady) == (is_on_beat and terms.is_gentle_turn(stance, target))

  since_beat = time % beat
  if 5 * min(since_beat, beat - since_beat) > beat {
    return if 2 * since_beat < beat { :late } else { :early }
  }

  if stance.is_sharp_turn(target) { :swerved } else { :steady }
}
