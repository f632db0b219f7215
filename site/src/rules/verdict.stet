// Whether a built course is ready to be danced, and if it isn't, why not.
import ./chart { Chart }
import ./course { Course }
import ./design { Design }
import ./pilot { Charted }
import ./pole { Pole, steepest_climb, widest_stance }
import ./rehearsal
import ./review
import ./show { Show }

// In the order that they're looked for.
pub table Fault | text: Str {
  too_few_poles | "The middle lane needs at least three poles: your partner's, yours and the lettuce's."
  wide_start    | "The two starting poles are over 2 m apart. Leave at most one empty spot between them."
  steep_start   | "The two starting poles differ by over 0.8 m in height. Bring them within six heights."
  gift_at_start | "A starting pole can't hold an envelope."
  past_lettuce  | "A side pole can't be in the lettuce's column, or beyond it."
  no_way        | "The rules of the dance leave no way to the lettuce. The head gets no further than the mark."
  too_slow      | "There's a way, but the game can't dance it before the music ends, and only gets to the mark."
}

// The showpiece is the game's own three-star dance.
pub data Ready { charted: Frozen<Charted>, showpiece: Show }

pub type Verdict = ready(Frozen<Ready>) | faulty(Fault, marked: List<Pole>)

// This can take half a second, so a page calls it in a worker.
pub fn judge(design: Design) -> Verdict {
  // A course that's called ready can be won, since here's a show that wins it.
  claim if result is :ready(found) {
    found.charted.course.design == design
      and found.showpiece.course == found.charted.course
      and review.stars(found.showpiece) == 3
  }

  if plain_fault(design) is some((fault, marked)) { return :faulty(fault, marked) }

  // The thresholds come from the dances, and make no difference to them.
  unrated = Course.unrated(design)
  entrance = Show(unrated)
  chart = Chart(entrance.layout, design.drum.beat)
  if chart.way(entrance.stance(), entrance.rapport()) is none {
    return :faulty(:no_way, furthest(chart.landings()))
  }

  pace = rehearsal.winning_pace(unrated, chart) else return :faulty(:too_slow, [
    rehearsal.follow_advice(unrated, chart, :hurried).stance().head,
  ])

  advised = rehearsal.follow_advice(unrated, chart, pace).applause()
  best = rehearsal.best_dance(unrated, chart, pace).applause()
  course = Course { design, thresholds: star_thresholds(advised, best) }
  showpiece = rehearsal.best_dance(course, chart, pace)
  if review.stars(showpiece) < 3 { panic("the same dance earns the same applause") }
  :ready(Frozen.of(Ready { charted: Frozen.of(Charted { course, chart, pace }), showpiece }))
}

// The first of the faults that take no dancing to find.
fn plain_fault(design: Design) -> (Fault, List<Pole>)? {
  middle = design.middle_poles()
  [tail, head, .., lettuce] = middle else return (:too_few_poles, middle)
  if head.x - tail.x > widest_stance { return (:wide_start, [tail, head]) }
  if (head.height - tail.height).abs() > steepest_climb { return (:steep_start, [tail, head]) }
  if design.envelopes().any(it => it == tail or it == head) {
    return (:gift_at_start, [tail, head])
  }

  strays = design.poles().filter(it => it.depth != 0 and it.x >= lettuce.x)
  if strays.is_empty() { none } else { (:past_lettuce, strays) }
}

// Whether the dancers could stand on the starting poles.
pub fn has_room_for_lion(design: Design) -> Bool {
  plain_fault(design)?.0 is not some(:too_few_poles | :wide_start | :steep_start)
}

fn furthest(poles: [Pole]) -> List<Pole> {
  x = poles.map(it => it.x).max()
  poles.filter(it => it.x == x)
}

// Applause comes in tens. The second star's threshold leaves a tenth of the advised dance's to
// spare, and the third's is three quarters of the way from that dance to the best.
fn star_thresholds(advised: Int, best: Int) -> [Int; 2] {
  require 0 < advised <= best
  claim result[0] <= advised and result[0] < result[1] <= best
  claim (result[1] > advised) == (best > advised)

  [advised * 9 / 100 * 10, best - (best - advised) / 40 * 10]
}
