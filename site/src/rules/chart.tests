import ./course { Course }
import ./dancing { await_beat }
import ./design { Design }
import ./sample_courses { dead_end, strewn, takes_a_lift, takes_a_rest }
import ./show { Show }
import ./situations { leap_effect, situation_count, stance_count, stance_in, stance_number }
import ./slow_model { dance_everywhere }
import ./survey { Edge }

fn way_from_start(design: Design) -> Way? {
  layout = Layout.of(design)
  Chart(layout, design.drum.beat).way(layout.start, Rapport {})
}

test "the quickest way over four poles is four leaps, which earn the lift" {
  way = way_from_start(Design { middle: "0000" })
  expect way
    == Way { action: :leap, target: Pole { x: 160 }, beats: 4, is_on_beat: true, rearmost: 80 }
}

// Does the way's first action, and waits until the next is due.
fn follow(edit show: Show, way: Way) {
  match way.action {
    :leap => show.leap_to(way.target)
    :stumble => {
      show.advance(200)
      show.leap_to(way.target)
    }
    :rest => return show.advance(2 * show.course.beat())
    :lift => show.lift()
  }

  await_beat(edit show)
}

// Returns what the quickest ways begin with, where none stands for being stuck.
fn compare_with_dancing(design: Design) -> Set<Action?> {
  chart = Chart(Layout.of(design), design.drum.beat)
  danced = dance_everywhere(Course.unrated(design))
  expect chart.landings().size == Set.of(danced.map(it => it.0.stance().head)).size
  expect danced.all(it => chart.landings().has(it.0.stance().head))

  var firsts = Set<Action?>()
  for (show, can_win) in danced {
    found = chart.way(show.stance(), show.rapport())
    expect (found is not none) == can_win
    way = found else {
      firsts.add(none)
      continue
    }

    // The way's first action leads to the rest of it.
    var later = copy show
    follow(edit later, way)
    expect later.has_lettuce() == (way.beats == 0)
    if later.has_lettuce() { continue }
    firsts.add(way.action)
    rest = chart.way(later.stance(), later.rapport()) else panic("the way has ended")
    expect way.rearmost == min(rest.rearmost, show.stance().head.x) and rest.beats < way.beats
    expect way.is_on_beat == (rest.is_on_beat and way.action != :stumble)
    if way.action != :stumble and show.now > 0 {
      expect (way.beats - rest.beats) * design.drum.beat == later.now - show.now
    }
  }

  firsts
}

test "the chart has a way from just the situations that a dancer could win from" (seed: u64) {
  _ = compare_with_dancing(strewn(seed, 10))
}

test "the chart agrees with the slow model at a dead end, and on ways that take a rest or a lift" {
  (first, design) = each<(Action?, Design)>(
    (none, dead_end),
    (some(:rest), takes_a_rest),
    (some(:lift), takes_a_lift),
    (some(:lift), Design { far: "4..9.0.....90", middle: "004.0...499.90", near: "99....99..4" }),
  )
  expect compare_with_dancing(design).has(first)
}

test "the chart agrees with the slow model on a hundred courses, some of which have no way" {
  set_time_limit(2m)
  ways = List.filled_by(100, seed => compare_with_dancing(strewn(u64(seed), 12)).has(some(:leap)))
  expect ways.count(it => it) > 20 and ways.count(it => not it) > 20
}

// No course has been found that needs one, so this lion can only leave its pole with a trust of 0
// and no rhythm, and can only get to those by stumbling on the spot.
test "a way takes a stumble where nothing else wins" {
  layout = Layout.of(Design { middle: "000" })
  (start, end) = (layout.start, Stance(layout.lettuce, layout.start.head))
  (from, to) = (stance_number(start), stance_number(end))
  var stances: List<Stance?> = List.filled(stance_count, none)
  (stances[from], stances[to]) = (start, end)

  (effect, off_beat) = (leap_effect(:stamp, :steady), leap_effect(:stamp, :late))
  stamp = Edge {
    from,
    to: from,
    allowed: u32.max_value(),
    action: :leap,
    effect,
    off_beat,
    beats: 1,
    is_plain: true,
  }

  edges: List<List<Edge>> = [
    [stamp, Edge { ..stamp, to, allowed: 1 }, Edge { ..stamp, from: to, to }],
  ]
  is_reached = List.filled_by(situation_count, it => [from, to].has(stance_in(it)))
  chart = Chart.of(Survey { stances, edges, is_reached }, layout.lettuce)

  ways = [0, 2].map(trust => chart.way(start, Rapport { trust }) else panic("it isn't stuck"))
  expect ways.map(it => (it.action, it.beats, it.is_on_beat))
    == [(:leap, 4, true), (:stumble, 6, false)]
}
