import ./course { temple }
import ./design { Lane }
import ./review { Best }
import ./routines { await_beat, dance, pole_at }
import ./show { Show }
import ./steering

fn partner_for(design: Design, lane: Lane, column: Int) -> Text {
  course = course_from(design, Spot { lane, column }) catch refusal { return refusal.text() }
  Spot.of(Show(course).stance().tail).name()
}

const fork = Design { far: "...0", middle: "000.000", near: "...0" }
const dead_end = Design { far: "..4.9.9.9", middle: "0000000..99" }

test partner_for {
  temple.design, :middle, 26                     => "middle 24"
  fork, :middle, 4                               => "far 3"
  fork, :far, 3                                  => "middle 2"
  Design { ..fork, far: "..0" }, :middle, 4      => "near 3"
  Design { far: "...0", middle: "00..0", near: "..0" }, :far, 3 => "near 2"
  Design { middle: "0060" }, :middle, 3          => "middle 2"
  fork, :far, 2                                  => "There's no pole there."
  fork, :middle, 59                              => "There's no pole there."
  Design { far: "0", middle: "000" }, :middle, 0 => "There's no pole in an earlier column for your partner."
  temple.design, :middle, 16                     => "Your partner's pole would be middle 13, which is over 2 m away."
  dead_end, :far, 4                              => "Your partner's pole would be middle 3, which differs by over 0.8 m in height."
}

fn trial_on(design: Design, column: Int) -> Show {
  Show(course_from(design, Spot { lane: :middle, column }))
}

fn four_leaps_and_a_lift(edit show: Show) {
  for _ in 0..4 {
    show.leap_to(steering.aim(show, none))
    await_beat(edit show)
  }

  show.lift()
}

test "a trial earns applause from its own pole on, but not for an envelope there, and is no best" {
  (design, column, earned) = each(
    (temple.design, 26, 610),
    (temple.design, 29, 550),
    (Design { middle: "00000a00" }, 4, 690),
    (Design { middle: "00000a00" }, 5, 580),
  )
  var show = trial_on(design, column)
  expect show.now == 0 and show.rapport().trust == 0 and show.applause() == 0
  four_leaps_and_a_lift(edit show)
  expect show.has_lettuce() and show.applause() == earned and Best.of(show) is none
}

test "going round to the starting pole again earns only the envelope on the partner's" {
  var show = trial_on(Design { far: "....0", middle: "000aa00", near: "...00" }, 4)
  dance(edit show, [4], lane: 1)
  dance(edit show, [3])
  dance(edit show, [4], lane: -1)
  dance(edit show, [4])
  expect show.stance().head == pole_at(show, 4) and show.acts.size == 5
  expect show.crowd.cheers.map(it => it.feat) == [:envelope]
}
