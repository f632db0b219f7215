// Helpers for tests that dance a course, or search one.
import ./coach
import ./course { Layout, temple }
import ./leap
import ./pole { Pole, Stance }
import ./rapport { Rapport, Trust }
import ./show { Show }
import ./steering

// Lane 1 is the far one, and lane -1 the near one.
pub fn pole_at(show: Show, column: Int, lane: Int = 0) -> Pole {
  show.layout.poles.first_where(it => it.x == 80 * column and it.depth == 70 * lane)
    else panic("there's no such pole")
}

// Waits for the first beat after the lion has finished its move.
pub fn await_beat(edit show: Show) {
  free = max(show.now, show.last_act().end())
  show.advance((free / show.course.beat() + 1) * show.course.beat() - show.now)
}

// Leaps to each of these columns of a lane in turn, on the beat.
pub fn dance(edit show: Show, columns: [Int], lane: Int = 0) {
  for column in columns {
    await_beat(edit show)
    show.leap_to(pole_at(show, column, lane))
  }

  await_beat(edit show)
}

// The lion at the edge of the wide gap, with full trust.
pub fn at_the_gap() -> Show {
  var show = Show(temple)
  dance(edit show, [2, 3, 4, 5, 7, 8, 9, 10, 11, 12, 13])
  show
}

pub fn under_the_lettuce() -> Show {
  var show = at_the_gap()
  dance(edit show, [17, 18, 19])
  dance(edit show, [20], lane: -1)
  dance(edit show, [22, 23, 24, 26, 27, 28, 29])
  show
}

// The stances that one leap can lead to, with any of these amounts of trust.
pub fn next_stances(
  layout: Layout,
  stance: Stance,
  trusts: [Trust],
  streaks: [Int],
) -> List<Stance> {
  var found = List<Stance>()
  for target in layout.poles.filter(it => (it.x - stance.head.x).abs() < 400) {
    for trust in trusts {
      for streak in streaks {
        plan = leap.plan(layout.poles, stance, Rapport { trust, streak }, target)
        if plan is :ready(move) and not found.has(move.to) { found.push(move.to) }
      }
    }
  }

  found
}

pub fn reachable_stances(layout: Layout, trusts: [Trust]) -> List<Stance> {
  var found: List<Stance> = [layout.start], done = 0
  while done < found.size {
    for next in next_stances(layout, found[done], trusts, [0, 1]) {
      if not found.has(next) { found.push(next) }
    }

    done += 1
  }

  found
}

pub fn follow_advice(edit show: Show) {
  aim = steering.aim(show, none)
  head = show.stance().head
  match coach.advise(show, aim) {
    :leap | :feast => show.leap_to(aim)
    :close_up | :earn_leap | :earn_lift => show.leap_to(head)
    :leave_room | :turn_round => {
      open = steering.choices(show).filter(it => it != head and show.plan(it) is :ready(_))
      show.leap_to(open.max_by(it => it.x) else panic("there's no other pole to steer to"))
    }
    :lift => show.lift()
    :blink => show.make_gesture(:blink)
    :peer => show.make_gesture(:peer)
    :hesitate => show.make_gesture(:hesitate)
    :too_far | :taken | :blocked => panic("that only answers a press")
  }
}
