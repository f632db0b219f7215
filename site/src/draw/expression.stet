// The lion's acting: what its face and body do during each move.
import math { pi, tau }
import ../rules/move { Kind, whole }
import ../rules/show { Show }
import ./space { ease }

// `crouch` and `lean` are centimeters, and the head's `turn`, `nod` and `tilt` are radians. The
// rest run from 0 to 1. Expressions add up, so a move is played on top of the lion's idle sway.
pub data Expression {
  crouch: F64 = 0.0,
  lean: F64 = 0.0,
  turn: F64 = 0.0,
  nod: F64 = 0.0,
  tilt: F64 = 0.0,
  eyes_shut: F64 = 0.0,
  mouth_open: F64 = 0.0,
  paw_out: F64 = 0.0,
}

pub Expression is vector

pub fn at_time(show: Show, time: Int) -> Expression {
  act = show.act_at(time)
  sway = idle(F64(time) / F64(show.course.beat()))
  feast = F64(time - show.last_act().end()) / 1000.0
  if show.has_lettuce() and feast > 0.0 { return sway + eating(feast) }

  progress = F64(act.progress(time)) / F64(whole)
  sway + acting(act.move.kind, progress) * ease(min(progress, 1.0 - progress), 0.0, 0.18)
}

fn idle(beats: F64) -> Expression {
  Expression {
    crouch: 3.0 * (tau * beats).cos(),
    tilt: 0.05 * (pi * beats).cos(),
    eyes_shut: 0.16,
    mouth_open: 0.2 + 0.08 * (tau * beats).cos(),
  }
}

fn acting(kind: Kind, progress: F64) -> Expression {
  wave = (tau * progress).sin()
  shiver = (5.0 * tau * progress).sin()
  match kind {
    :step | :stride => Expression { lean: 8.0, nod: -0.2 * wave, mouth_open: 0.3 }
    :stamp => Expression { tilt: 0.15 * wave, mouth_open: 0.3 }
    :great_leap => Expression { lean: 18.0, nod: -0.35 * wave, mouth_open: 0.8, eyes_shut: -0.16 }
    :lift => Expression {
      crouch: -10.0,
      lean: 12.0,
      nod: -0.6,
      tilt: 0.08 * shiver,
      mouth_open: 0.8,
      paw_out: 0.8,
    }
    :balk => Expression { crouch: 8.0, lean: 24.0 * wave, tilt: 0.12 * shiver, eyes_shut: -0.16 }
    :blink => Expression { turn: -0.6, tilt: 0.16, eyes_shut: wave.abs() }
    :peer => Expression {
      crouch: 16.0,
      lean: 26.0,
      turn: -0.5 + 0.7 * wave,
      nod: 0.25,
      tilt: 0.2 * wave,
      eyes_shut: 0.25,
    }
    :hesitate => {
      // The lion tries the air with one paw, and then shrinks back, trembling.
      fright = ease(progress, 0.5, 0.62)
      Expression { lean: 14.0, nod: 0.4, paw_out: 0.9 + 0.1 * shiver } * (1.0 - fright)
        + Expression {
          crouch: 16.0,
          lean: -18.0,
          turn: -0.4 + 0.15 * shiver,
          mouth_open: 0.5,
          eyes_shut: -0.16,
        } * fright
    }
  }
}

// The lion chews the lettuce for this many seconds, and then spits the leaves over the crowd for
// luck.
pub const chewing_time = 1.0

fn eating(seconds: F64) -> Expression {
  spitting = ease(seconds, chewing_time - 0.15, chewing_time)
  chew = Expression {
    crouch: 10.0,
    turn: -0.5,
    nod: 0.2,
    eyes_shut: 0.7,
    mouth_open: 0.2 + 0.3 * (seconds * 24.0).sin(),
  }

  spit = Expression { turn: -0.5, nod: -0.4, tilt: 0.2 * (seconds * 8.0).sin(), mouth_open: 0.8 }
  (chew * (1.0 - spitting) + spit * spitting) * ease(seconds, 0.0, 0.2)
}
