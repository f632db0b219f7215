// One line of advice for wherever the lion has got to.
import ./design { Spot }
import ./gesture
import ./leap
import ./pole { Pole }
import ./rapport { Rapport, full_trust }
import ./show { Show }
import ./terms

// From `stuck` on, it's only given on a built course.
pub type Advice =
  | leap
  | leave_room
  | close_up
  | turn_round
  | earn_leap
  | earn_lift
  | lift
  | blink
  | peer
  | hesitate
  | feast
  | too_far
  | taken
  | blocked
  | stuck
  | rest
  | spend_trust
  | steer(Pole)
  | stamp(Pole)
  | stumble(Pole)

pub fn Advice.text(self) -> Text {
  match self {
    :leap => "Leap on the drumbeat, just as the ring closes."
    :leave_room =>
      "Your partner has no footing! Steer to another pole, and leave one free for them."
    :close_up => "Your partner is too far back. Leap on your own pole, and they'll catch up."
    :turn_round => "There's no way ahead from here. Steer to another pole, and come round again."
    :earn_leap => "It's too far for now. Leap on the spot, on the beat, to earn a longer leap."
    :earn_lift => "The lettuce is out of reach. Leap on the spot, on the beat, to earn a lift."
    :lift => "Ask for a lift, and take the lettuce!"
    :blink => "All eyes are on the lion. Blink for the crowd, and then leap on the beat."
    :peer => "There's a prize nearby. Peer at it before you go on."
    :hesitate => "A gap! Hesitate to build suspense, and then leap."
    :feast => "The lion has the lettuce!"
    :too_far => "That pole is too far. Choose one with a white ring."
    :taken => "That's your partner's pole. Choose a free one."
    :blocked => "Your partner is in the way of that pole."
    :stuck => "The lion is stuck. There's no way to the lettuce from here."
    :rest => "Stand still for a moment, so that your partner feels for your footprints."
    :spend_trust => "Ask for a lift here. With less trust, your partner takes a nearer pole."
    :steer(target) => "Steer to {Spot.of(target).name()}, and leap on the beat."
    :stamp(target) => "Steer to {Spot.of(target).name()}, your own pole, and leap on the beat."
    :stumble(target) => "Steer to {Spot.of(target).name()}, and leap between two beats."
  }
}

// The pole that it names.
pub fn Advice.pole(self) -> Pole? {
  if self is :steer(target) | :stamp(target) | :stumble(target) { target } else { none }
}

// Why the head can't leap to that pole, if it can't.
pub fn objection(show: Show, target: Pole) -> Advice? {
  spec stance = show.stance()
  spec trust = show.rapport().trust
  spec is_free = terms.are_different(target, stance.tail)
  claim (result is none) == terms.is_open_to_head(target, stance, trust)
  claim (result == some(:taken)) == not is_free
  claim (result == some(:too_far))
    == (is_free and not terms.is_near(stance.head, target, terms.head_reach(trust)))

  if leap.can_reach(show.stance(), show.rapport(), target) { return none }
  if target.is_same_as(show.stance().tail) { return :taken }
  if show.stance().head.is_within(show.rapport().head_reach(), target) {
    :blocked
  } else {
    :too_far
  }
}

pub fn advise(show: Show, aim: Pole) -> Advice {
  if show.has_lettuce() { return :feast }
  stance = show.stance()
  if stance.head == show.layout.lettuce {
    return if show.rapport().allows(:lift) { :lift } else { :earn_lift }
  }

  if not can_go_on(show, Rapport { trust: full_trust }) {
    if is_trailing(show) { return :close_up }
    if can_leave_pole(show) { return :turn_round }
  }

  if not can_go_on(show, show.rapport()) { return :earn_leap }
  if show.plan(aim) is :no_footing { return :leave_room }
  wanted_gesture(show) else :leap
}

pub fn wanted_gesture(show: Show) -> Advice? {
  if gesture.is_wanted(show, :hesitate) { return :hesitate }
  if gesture.is_wanted(show, :blink) { return :blink }
  if gesture.is_wanted(show, :peer) { :peer } else { none }
}

fn can_go_on(show: Show, supposed: Rapport) -> Bool {
  (poles, stance) = (show.layout.poles, show.stance())
  poles.any(it => it.x > stance.head.x and leap.plan(poles, stance, supposed, it) is :ready(_))
}

fn is_trailing(show: Show) -> Bool {
  show.plan(show.stance().head) is :ready(stamp) and stamp.to.tail.x > stamp.from.tail.x
}

fn can_leave_pole(show: Show) -> Bool {
  show.layout.poles.any(it => it != show.stance().head and show.plan(it) is :ready(_))
}
