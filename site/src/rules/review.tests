import ./course { Classic }
import ./dancing { at_the_gap, await_beat, follow_coach, under_the_lettuce }
import ./gesture { Gesture }

test "the review lists what was cheered, and leaves out what was stale" {
  var show = at_the_gap()
  for _ in 0..2 {
    show.make_gesture(:hesitate)
    await_beat(edit show)
  }

  expect lines(show.crowd).map(it => "{it.feat} {it.times} {it.applause}")
    == ["Footwork 11 300", "Stride 1 20", "Hesitate 1 60"]
}

test "there's no star without the lettuce, and one for the lettuce alone" {
  var show = under_the_lettuce()
  expect stars(show) == 0
  show.lift()
  expect stars(show) == 1
}

fn show_off(edit show: Show) {
  x = show.stance().head.x
  fresh = Gesture.all.first_where(it => show.crowd.is_fresh(it.feat, x))
  if fresh is some(pause) and show.crowd.suspense < 3 { return show.make_gesture(pause) }
  if show.rapport().trust == 8 and show.crowd.is_fresh(:lift, x) { return show.lift() }
  follow_coach(edit show)
}

test "on every course, following the coach earns two stars, and showing off earns three" {
  var show = Show(each(Classic.all).course())
  is_showy = each(false, true)
  while not show.is_over() {
    await_beat(edit show)
    if is_showy { show_off(edit show) } else { follow_coach(edit show) }
  }

  expect stars(show) == if is_showy { 3 } else { 2 }
}
