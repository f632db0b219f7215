// The dances that the game makes on a built course. They're real shows, so every rule applies.
import ./chart { Chart }
import ./coach { Advice }
import ./course { Course, music_length }
import ./crowd { highest_suspense }
import ./gesture { Gesture }
import ./pilot { Pace }
import ./rapport { full_trust }
import ./show { Show }
import ./steering

// This is as slow as following the advice on the beat can be. It begins on the second drumbeat, and
// lets each move end before the next.
pub fn follow_advice(course: Course, chart: Chart, pace: Pace) -> Show {
  claim result.course == course

  var show = Show(course)
  await_beat(edit show)
  while not show.is_over() and not show.has_lettuce() {
    obey(edit show, advice_for(show, chart, pace))
  }

  show
}

// The easiest pace at which that dance wins, if there is one.
pub fn winning_pace(course: Course, chart: Chart) -> Pace? {
  Pace.all.first_where(it => follow_advice(course, chart, it).has_lettuce())
}

// The best of the advised dance and two that show off. Doing so all the way usually earns the most,
// but can leave a gesture stale just when it's wanted, which can't happen under the lettuce.
pub fn best_dance(course: Course, chart: Chart, pace: Pace) -> Show {
  claim result.course == course

  var best = follow_advice(course, chart, pace)
  for from_x in [0, Int(course.layout().lettuce.x)] {
    show = show_off(course, chart, from_x)
    if show.has_lettuce() and show.applause() > best.applause() { best = show }
  }

  best
}

// Adds flourishes to the advice from that far along the course, for as long as the music allows.
fn show_off(course: Course, chart: Chart, from_x: Int) -> Show {
  claim result.course == course

  var show = Show(course)
  await_beat(edit show)
  while not show.is_over() and not show.has_lettuce() {
    var wishes = if show.stance().head.x >= from_x { flourishes(show) } else { [] }
    wishes.push(advice_for(show, chart, :leisurely))
    next =
      wishes.first_where(it => has_time_for(show, chart, it)) else advice_for(show, chart, :hurried)
    obey(edit show, next)
  }

  show
}

fn advice_for(show: Show, chart: Chart, pace: Pace) -> Advice {
  pilot.advise(chart, pace, show, steering.aim(show, none))
}

table asking_for(made: Gesture) -> Advice {
  :blink    => :blink
  :peer     => :peer
  :hesitate => :hesitate
}

// Gestures build the suspense, and a lift cashes it in.
fn flourishes(show: Show) -> List<Advice> {
  x = show.stance().head.x
  var found = Gesture.all
    .filter(it => show.crowd.suspense < highest_suspense and show.crowd.is_fresh(it.feat, x))
    .map(asking_for)
  if show.rapport().trust == full_trust and show.crowd.is_fresh(:lift, x) { found.push(:lift) }

  found
}

fn has_time_for(show: Show, chart: Chart, advice: Advice) -> Bool {
  var supposed = copy show
  obey(edit supposed, advice)
  if supposed.has_lettuce() { return true }
  way = chart.way(supposed.stance(), supposed.rapport()) else return false
  way.is_on_beat and supposed.now + way.beats * supposed.course.beat() < music_length
}

// Does as the advice says, if that can be done on the beat, and waits for the next free beat.
fn obey(edit show: Show, advice: Advice) {
  claim show.course == old show.course

  match advice {
    :leap | :earn_leap | :earn_lift => show.leap_to(steering.aim(show, none))
    :steer(target) | :stamp(target) => show.leap_to(target)
    :lift | :spend_trust => show.lift()
    :blink => show.make_gesture(:blink)
    :peer => show.make_gesture(:peer)
    :hesitate => show.make_gesture(:hesitate)
    else => {}
  }

  await_beat(edit show)
}

fn await_beat(edit show: Show) {
  (beat, free) = (show.course.beat(), max(show.now, show.last_act().end()))
  show.advance((free / beat + 1) * beat - show.now)
}
