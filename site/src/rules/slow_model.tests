// Slow, plain searches of where the lion can go, for tests to compare the chart with. They share no
// code with it.
import ./course { Course, Layout }
import ./dancing { await_beat }
import ./leap
import ./pole { Stance }
import ./rapport { Rapport, Trust }
import ./show { Show }
import ./steering

// The stances that one leap can lead to, with any of these amounts of trust.
pub fn next_stances(
  layout: Layout,
  stance: Stance,
  trusts: [Trust],
  streaks: [Int],
) -> List<Stance> {
  var found = List<Stance>()
  for target in layout.poles.filter(it => (it.x - stance.head.x).abs() < 400) {
    for trust in trusts {
      for streak in streaks {
        plan = leap.plan(layout.poles, stance, Rapport { trust, streak }, target)
        if plan is :ready(move) and not found.has(move.to) { found.push(move.to) }
      }
    }
  }

  found
}

pub fn reachable_stances(layout: Layout, trusts: [Trust]) -> List<Stance> {
  var found: List<Stance> = [layout.start], done = 0
  while done < found.size {
    for next in next_stances(layout, found[done], trusts, [0, 1]) {
      if not found.has(next) { found.push(next) }
    }

    done += 1
  }

  found
}

// All that decides where the lion can go next.
pub fn situation(show: Show) -> (Stance, Int, Bool) {
  (show.stance(), show.rapport().trust, show.rapport().streak > 0)
}

// The show after a rest, a lift, and each leap on the beat or off it.
pub fn sequels(show: Show) -> List<Show> {
  var rested = copy show, lifted = copy show
  rested.advance(2 * show.course.beat())
  lifted.lift()
  var found: List<Show> = [rested, lifted]
  for target in steering.choices(show) {
    for delay in [0, 200] {
      var leapt = copy show
      leapt.advance(delay)
      leapt.leap_to(target)
      found.push(leapt)
    }
  }

  for edit next in found { await_beat(edit next) }

  found
}

// A show for each situation that can be danced into, and whether the lettuce can still be won from
// there. This is the slow model of the chart, and only makes a player's moves in a real show.
pub fn dance_everywhere(course: Course) -> List<(Show, Bool)> {
  var shows: List<Show> = [Show(course)], seen = Set.of([situation(Show(course))])
  var links = List<((Stance, Int, Bool), (Stance, Int, Bool))>()
  var can_win = Set<(Stance, Int, Bool)>()
  var done = 0
  while done < shows.size {
    from = situation(shows[done])
    if shows[done].now > 85_000 { panic("the music is too short for this model") }
    for next in sequels(shows[done]) {
      if next.has_lettuce() {
        can_win.add(from)
        continue
      }

      links.push((from, situation(next)))
      if not seen.has(situation(next)) { shows.push(next) }
      seen.add(situation(next))
    }

    done += 1
  }

  loop {
    known = can_win.size
    for (from, to) in reverse links {
      if can_win.has(to) { can_win.add(from) }
    }

    if can_win.size == known { return shows.map(it => (it, can_win.has(situation(it)))) }
  }
}
