// The lion's moves, and where the dancers' feet are at each instant of one.
import ./blend { Blend, offset }
import ./pole { Pole, Stance, widest_stance }
import ./terms { are_different, is_on, is_within_costume }

// Progress through a move is counted in thousandths, and a point in thousandths of a centimeter.
// That keeps every point between two poles exact.
pub const whole = 1000

pub type Share = Int where 0 <= it <= whole

// No hop or lift raises a dancer by more centimeters than this.
pub const highest_rise = 70

pub type Hop = Int where 0 <= it <= highest_rise

// The partner takes off this long after the head, when the costume has the slack for it.
const partner_lag = whole / 4

pub table Kind | milliseconds: Int | hop: Hop {
  step         | 420               | 20
  stride       | 450               | 36
  great_leap   | 720               | 70
  stamp        | 380               | 14
  lift         | 1700              | 0
  balk         | 450               | 0
  blink        | 450               | 0
  peer         | 1050              | 0
  hesitate     | 1050              | 0
}

pub type Move { pub readonly kind: Kind, pub readonly from: Stance, pub readonly to: Stance }
  // The head lands first, so it mustn't land where the partner may still be standing.
  claim are_different(@to.head, @from.tail)
  claim if @kind.hop == 0 { @from == @to }

pub fn Move.in_place(kind: Kind, stance: Stance) -> Move {
  claim result.kind == kind and result.from == stance and result.to == stance

  Move { kind, from: stance, to: stance }
}

pub fn Move.leap(kind: Kind, from: Stance, to: Stance) -> Move {
  proved require kind.hop > 0 and not to.head.is_same_as(from.tail)

  Move { kind, from, to }
}

// Where one dancer's feet are, and the pole that they're on unless they're in the air.
pub data Feet { x: Int, depth: Int, height: Int, footing: Pole? }

pub data Pair { head: Feet, tail: Feet }

pub fn Move.feet_at(self, progress: Share) -> Pair {
  claim is_within_costume(result.head, result.tail)
  claim if (result.head.footing, result.tail.footing) is (some(a), some(b)) { are_different(a, b) }

  claim if result.head.footing is some(held) {
    is_on(result.head, held) and (held == @from.head or held == @to.head)
  }

  claim if result.tail.footing is some(held) {
    is_on(result.tail, held) and (held == @from.tail or held == @to.tail)
  }

  claim if progress == 0 {
    is_on(result.head, @from.head) and is_on(result.tail, @from.tail)
  }

  claim if progress == whole {
    is_on(result.head, @to.head) and is_on(result.tail, @to.tail)
  }

  // Only a leap takes the partner off their pole, and only a leap or a lift takes the head off.
  claim if @kind is :lift | :balk | :blink | :peer | :hesitate {
    is_on(result.tail, @from.tail) and (@kind == :lift or is_on(result.head, @from.head))
  }

  if @kind == :lift { return lifted(@from, lift_share(progress)) }

  (lead, follow) = @shares_at(progress)
  head = flying(@from.head, @to.head, lead, @kind.hop)
  tail = flying(@from.tail, @to.tail, follow, @kind.hop)

  // A leap blends three stances: the first, the one in which only the head has landed, and the
  // last.
  spec first = offset(@from.head, @from.tail)
  spec stretched = if lead == follow { first } else { offset(@to.head, @from.tail) }
  spec last = offset(@to.head, @to.tail)
  spec mix = Blend { a: whole - lead, u: first, b: lead - follow, v: stretched, c: follow, w: last }
  proof blend.fits_costume(head, tail, mix, arc(lead, @kind.hop) - arc(follow, @kind.hop))
  Pair { head, tail }
}

// How far along its own flight each dancer is. If the head's landing is too far from the partner's
// pole for the head to go first, they leap as one.
pub fn Move.shares_at(self, progress: Share) -> (Share, Share) {
  if @kind.hop == 0 { return (0, 0) }
  if not @to.head.is_within(widest_stance, @from.tail) { return (progress, progress) }

  flight = whole - partner_lag
  (min(whole, progress * whole / flight), max(0, (progress - partner_lag) * whole / flight))
}

// A lift rises for a fifth of its time, is held, and comes down in the last fifth.
pub fn lift_share(progress: Share) -> Share { min(whole, 5 * min(progress, whole - progress)) }

fn lifted(stance: Stance, share: Share) -> Pair {
  claim is_within_costume(result.head, result.tail)

  // The head ends up on the partner's thighs, four fifths of the way back to their pole.
  back = share * 4 / 5
  var head = flying(stance.head, stance.tail, back, 0)
  head.height += highest_rise * share
  if share > 0 { head.footing = none }
  tail = flying(stance.tail, stance.tail, 0, 0)

  spec apart = offset(stance.head, stance.tail)
  spec together = offset(stance.tail, stance.tail)
  spec mix = Blend { a: whole - back, u: apart, b: back, v: together, c: 0, w: together }
  proof blend.fits_costume(head, tail, mix, highest_rise * share)
  Pair { head, tail }
}

fn flying(from: Pole, to: Pole, share: Share, hop: Hop) -> Feet {
  rest = whole - share
  Feet {
    x: from.x * rest + to.x * share,
    depth: from.depth * rest + to.depth * share,
    height: from.height * rest + to.height * share + arc(share, hop),
    footing: if share == 0 { from } else if share == whole { to } else { none },
  }
}

fn arc(share: Share, hop: Hop) -> Int {
  claim 0 <= result <= highest_rise * whole

  hop * (4 * share * (whole - share) / whole)
}
