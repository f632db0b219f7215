// The advice on a built course, which goes by the course's chart. It never looks at the clock, so
// everyone who follows it on the beat makes the same dance.
import ./chart { Chart, Way }
import ./coach { Advice }
import ./course { Course }
import ./pole { Pole }
import ./rapport
import ./show { Show }
import ./steering

// How much of the music a course can spare. A brisk pace leaves out the gestures, and a hurried one
// also keeps to the quickest way.
pub type Pace = leisurely | brisk | hurried

// All that it takes to dance a built course or a trial of one, and to advise on it.
pub data Charted { course: Course, chart: Chart, pace: Pace }

pub fn Charted.advise(self, show: Show, aim: Pole) -> Advice { advise(@chart, @pace, show, aim) }

pub fn advise(chart: Chart, pace: Pace, show: Show, aim: Pole) -> Advice {
  claim (result == :stuck)
    == (not show.has_lettuce() and chart.way(show.stance(), show.rapport()) is none)

  if show.has_lettuce() { return :feast }
  way = chart.way(show.stance(), show.rapport()) else return :stuck
  if way.beats == 0 { return :lift }

  head = show.stance().head
  unsteered = steering.aim(show, none)
  needs_steering = is_astray(chart, pace, show, way, unsteered)
  if is_astray(chart, pace, show, way, aim) {
    return if needs_steering { first_move(way, head) } else { steer_to(unsteered, head) }
  }

  if head == show.layout.lettuce { return :earn_lift }

  // Someone who has just steered to a named pole leaps there, and wouldn't see any new advice.
  if needs_steering { return :leap }
  if pace == :leisurely and coach.wanted_gesture(show) is some(wanted) { return wanted }
  if unsteered == aim == head and not show.rapport().allows(:great_leap) {
    :earn_leap
  } else {
    :leap
  }
}

// A leap that isn't the quickest will do if it gains ground that the way on never gives up. So the
// advice can't go round in a circle.
fn is_astray(chart: Chart, pace: Pace, show: Show, quickest: Way, target: Pole) -> Bool {
  if quickest.action == :leap and quickest.target == target { return false }
  if pace == :hurried { return true }
  :ready(leap) = show.plan(target) else return true
  steadiness = rapport.steadiness_of(leap.from, target, 0, show.course.beat())
  onward = chart.way(leap.to, show.rapport().after(leap.kind, steadiness)) else return true
  not onward.is_on_beat or onward.rearmost <= leap.from.head.x
}

fn first_move(way: Way, head: Pole) -> Advice {
  match way.action {
    :leap => steer_to(way.target, head)
    :stumble => :stumble(way.target)
    :rest => :rest
    :lift => :spend_trust
  }
}

fn steer_to(target: Pole, head: Pole) -> Advice {
  if target == head { :stamp(target) } else { :steer(target) }
}
