// A dance on a built course that starts from a pole of the player's choosing.
import ./chart { Chart }
import ./course { Course }
import ./design { Design, Spot, column_spacing }
import ./pilot { Charted }
import ./pole { Pole, Stance, widest_stance }
import ./rapport { Rapport }
import ./rehearsal
import ./terms { is_near, is_nearest_behind }

// Why a trial can't start. The pole is the one that the partner would start on.
pub type Refusal = empty_spot | nothing_behind | too_wide(Pole) | too_steep(Pole)

pub fn Refusal.text(self) -> Text {
  match self {
    :empty_spot => "There's no pole there."
    :nothing_behind => "There's no pole in an earlier column for your partner."
    :too_wide(tail) =>
      "Your partner's pole would be {Spot.of(tail).name()}, which is over 2 m away."
    :too_steep(tail) =>
      "Your partner's pole would be {Spot.of(tail).name()}, which differs by over 0.8 m in height."
  }
}

// A ready course, charted for a start on that spot.
pub fn starting_on(ready: Charted, spot: Spot) -> Charted {
  course = course_from(ready.course.design, spot)
  layout = course.layout()

  // The course's chart only has the situations that its own start leads to. If it has a way from
  // this one, it has all that follow too, and the search needn't be made again.
  is_charted = ready.chart.way(layout.start, Rapport {}) is not none
  chart = if is_charted { ready.chart } else { Chart(layout, course.beat()) }
  Charted { course, chart, pace: rehearsal.winning_pace(course, chart) else :hurried }
}

// The course as it's danced from that spot.
fn course_from(design: Design, spot: Spot) -> Course {
  claim if succeeds {
    result.design == design
      and result.trial_start is some(start)
      and stands_on(start.head, spot)
      and is_nearest_behind(start.tail, start.head, design.poles())
  }

  // It's only refused if the spot is empty, or the dancers couldn't stand like that.
  claim if fails {
    (every head in design.poles() { not stands_on(head, spot) })
      or (any head in design.poles() {
        stands_on(head, spot) and has_no_opening(head, design.poles())
      })
  }

  poles = design.poles()
  head = poles.first_where(
    it => it.x == spot.column * column_spacing and it.depth == spot.lane.depth
  ) else fail Refusal.empty_spot
  Course { ..Course.unrated(design), trial_start: opening(poles, head) }
}

spec fn stands_on(pole: Pole, spot: Spot) -> Bool {
  pole.x == 80 * spot.column and pole.depth == spot.lane.depth
}

spec fn has_no_opening(head: Pole, poles: [Pole]) -> Bool {
  (every other in poles { other.x >= head.x })
    or (any tail in poles {
      is_nearest_behind(tail, head, poles) and not is_near(head, tail, 200)
    })
}

fn opening(poles: [Pole], head: Pole) -> Stance {
  claim if succeeds {
    result.head == head and is_nearest_behind(result.tail, head, poles)
  }

  claim if fails { has_no_opening(head, poles) }

  tail = poles.filter(it => it.x < head.x).min_by(it => (head.distance_squared(it), -it.depth))
    else fail Refusal.nothing_behind
  prove is_nearest_behind(tail, head, poles)
  if head.distance_squared(tail) > widest_stance * widest_stance { fail Refusal.too_wide(tail) }
  if not head.is_within(widest_stance, tail) { fail Refusal.too_steep(tail) }
  Stance(head, tail)
}
