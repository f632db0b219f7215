// Builds both dancers' bodies up from where the rules put their feet.
import math { tau }
import ../rules/move { Feet, Share, whole }
import ../rules/pole { Pole }
import ../rules/show { Show }
import ./expression { Expression }
import ./space { Place, place_of, up }

const hip_height = 68.0
const torso_length = 46.0
const shin_length = 41.0

pub data Leg { hip: Place, knee: Place, foot: Place }

// The leg that's further from the viewer comes first.
pub data Body { hip: Place, shoulders: Place, legs: List<Leg>, footing: Pole? }

// `mask` is the middle of the lion's head, and `facing` is the level direction from tail to head.
pub data Pose { front: Body, back: Body, mask: Place, facing: Place, expression: Expression }

pub fn Pose.at_time(show: Show, time: Int) -> Pose {
  act = show.act_at(time)
  feet = show.feet_at(time)
  (lead, follow) = act.move.shares_at(act.progress(time))
  face = expression.at_time(show, time)
  facing = Place { ..place_of(feet.head) - place_of(feet.tail), height: 0.0 }.direction()

  var front = standing(feet.head, facing, face.crouch + spring(lead), face.paw_out)
  front.lean_toward(front.hip + up * torso_length + facing * (12.0 + face.lean))

  // The partner bends over to hold the head's sash, and so straightens up in a lift.
  var back = standing(feet.tail, facing, face.crouch * 0.4 + spring(follow) - 4.0, 0.0)
  back.lean_toward(front.hip + up * 34.0 - facing * 16.0)

  mask = front.shoulders + up * (26.0 - 0.3 * face.lean) + facing * (10.0 + 0.5 * face.lean)
  Pose { front, back, mask, facing, expression: face }
}

// A dancer stretches on the way up, and tucks in to land.
fn spring(share: Share) -> F64 { -10.0 * (tau * F64(share) / F64(whole)).sin() }

fn standing(feet: Feet, facing: Place, crouch: F64, paw_out: F64) -> Body {
  ground = place_of(feet)
  hip = ground + up * (hip_height - crouch) - facing * 10.0
  side = Place { x: -facing.depth, depth: facing.x }
  apart = side * 7.0 + facing * 5.0
  reach = (facing * 44.0 + up * 20.0) * paw_out
  legs = [
    bend(hip + apart, ground + apart + reach, facing),
    bend(hip - apart, ground - apart, facing),
  ]
  Body {
    hip,
    shoulders: hip + up * torso_length,
    legs: legs.sorted_by(it => -it.hip.depth),
    footing: feet.footing,
  }
}

fn bend(hip: Place, foot: Place, facing: Place) -> Leg {
  half = min((hip - foot).length() / 2.0, shin_length)
  outward = (shin_length * shin_length - half * half).sqrt()
  Leg { hip, knee: (hip + foot) / 2.0 + (facing + up * 0.3) * (0.9 * outward), foot }
}

fn Body.lean_toward(edit self, target: Place) {
  @shoulders = @hip + (target - @hip).direction() * torso_length
}
