// Helpers for tests that dance a course, or search one.
import random
import ./coach
import ./course { Course, Layout, temple }
import ./design { Design, Drum, Lane, Post, Spot }
import ./gesture { Gesture }
import ./leap
import ./pole { Pole, Stance }
import ./rapport { Rapport, Trust }
import ./show { Show }
import ./steering
import ./verdict { Ready }

// Lane 1 is the far one, and lane -1 the near one.
pub fn pole_at(show: Show, column: Int, lane: Int = 0) -> Pole {
  show.layout.poles.first_where(it => it.x == 80 * column and it.depth == 70 * lane)
    else panic("there's no such pole")
}

// Waits for the first beat after the lion has finished its move.
pub fn await_beat(edit show: Show) {
  free = max(show.now, show.last_act().end())
  show.advance((free / show.course.beat() + 1) * show.course.beat() - show.now)
}

// Leaps to each of these columns of a lane in turn, on the beat.
pub fn dance(edit show: Show, columns: [Int], lane: Int = 0) {
  for column in columns {
    await_beat(edit show)
    show.leap_to(pole_at(show, column, lane))
  }

  await_beat(edit show)
}

// The lion at the edge of the wide gap, with full trust.
pub fn at_the_gap() -> Show {
  var show = Show(temple)
  dance(edit show, [2, 3, 4, 5, 7, 8, 9, 10, 11, 12, 13])
  show
}

pub fn under_the_lettuce() -> Show {
  var show = at_the_gap()
  dance(edit show, [17, 18, 19])
  dance(edit show, [20], lane: -1)
  dance(edit show, [22, 23, 24, 26, 27, 28, 29])
  show
}

// The stances that one leap can lead to, with any of these amounts of trust.
pub fn next_stances(
  layout: Layout,
  stance: Stance,
  trusts: [Trust],
  streaks: [Int],
) -> List<Stance> {
  var found = List<Stance>()
  for target in layout.poles.filter(it => (it.x - stance.head.x).abs() < 400) {
    for trust in trusts {
      for streak in streaks {
        plan = leap.plan(layout.poles, stance, Rapport { trust, streak }, target)
        if plan is :ready(move) and not found.has(move.to) { found.push(move.to) }
      }
    }
  }

  found
}

pub fn reachable_stances(layout: Layout, trusts: [Trust]) -> List<Stance> {
  var found: List<Stance> = [layout.start], done = 0
  while done < found.size {
    for next in next_stances(layout, found[done], trusts, [0, 1]) {
      if not found.has(next) { found.push(next) }
    }

    done += 1
  }

  found
}

pub fn follow_advice(edit show: Show) {
  aim = steering.aim(show, none)
  head = show.stance().head
  match coach.advise(show, aim) {
    :leap | :feast => show.leap_to(aim)
    :close_up | :earn_leap | :earn_lift => show.leap_to(head)
    :leave_room | :turn_round => {
      open = steering.choices(show).filter(it => it != head and show.plan(it) is :ready(_))
      show.leap_to(open.max_by(it => it.x) else panic("there's no other pole to steer to"))
    }
    :lift => show.lift()
    :blink => show.make_gesture(:blink)
    :peer => show.make_gesture(:peer)
    :hesitate => show.make_gesture(:hesitate)
    :too_far | :taken | :blocked => panic("that only answers a press")
    else => panic("that's only for a built course")
  }
}

// All that decides where the lion can go next.
pub fn situation(show: Show) -> (Stance, Int, Bool) {
  (show.stance(), show.rapport().trust, show.rapport().streak > 0)
}

// The show after a rest, a lift, and each leap on the beat or off it.
pub fn sequels(show: Show) -> List<Show> {
  var rested = copy show, lifted = copy show
  rested.advance(2 * show.course.beat())
  lifted.lift()
  var found: List<Show> = [rested, lifted]
  for target in steering.choices(show) {
    for delay in [0, 200] {
      var leapt = copy show
      leapt.advance(delay)
      leapt.leap_to(target)
      found.push(leapt)
    }
  }

  for edit next in found { await_beat(edit next) }

  found
}

// A design with a lawful opening, and poles strewn at random. Heights of 0 and 9 are too far apart
// for a leap, so many of these have dead ends, or no way at all.
pub fn strewn(seed: u64, columns: Int) -> Design {
  var dice = random.new(seed)
  var design = Design { drum: Drum.all[dice.below(3)], middle: "33" }
  density = 20 + dice.below(35)
  for column in 0..columns {
    for lane in Lane.all {
      is_last = column == columns - 1
      post = Post {
        level: [0, 0, 4, 9, 9, dice.below(10)][dice.below(6)],
        has_envelope: dice.below(8) == 0,
      }

      has_pole = if is_last { lane == :middle } else { dice.below(100) < density }
      if has_pole and (lane != :middle or column > 1) { design.put(Spot { lane, column }, post) }
    }
  }

  design
}

// The quickest way takes 151 slow beats, and the music has 120.
pub const maze = Design {
  far: ".4.....9.09.0...0..09..0..9..44...0......0..4....9..4..9..4",
  middle: "00...9.9..0.0.9........4..0.......99.0..49..9...4...0..4...0",
  near: ".9...9.....9..9.4..90.90..9.0.9..4...09....4....4..0.9",
}

// The maze with a straight run of poles from that column on.
pub fn eased_maze(from: Int, drum: Drum = :slow) -> Design {
  Design { ..maze, drum, middle: maze.middle[..from] + "4".repeat(60 - from) }
}

pub fn ready(design: Design) -> Ready {
  :ready(found) = verdict.judge(design) else panic("it should be ready")
  found
}

// A show for each situation that can be danced into, and whether the lettuce can still be won from
// there. This is the slow model of the chart, and only makes a player's moves in a real show.
pub fn dance_everywhere(course: Course) -> List<(Show, Bool)> {
  var shows: List<Show> = [Show(course)], seen = Set.of([situation(Show(course))])
  var links = List<((Stance, Int, Bool), (Stance, Int, Bool))>()
  var can_win = Set<(Stance, Int, Bool)>()
  var done = 0
  while done < shows.size {
    from = situation(shows[done])
    if shows[done].now > 85_000 { panic("the music is too short for this model") }
    for next in sequels(shows[done]) {
      if next.has_lettuce() {
        can_win.add(from)
        continue
      }

      links.push((from, situation(next)))
      if not seen.has(situation(next)) { shows.push(next) }
      seen.add(situation(next))
    }

    done += 1
  }

  loop {
    known = can_win.size
    for (from, to) in reverse links {
      if can_win.has(to) { can_win.add(from) }
    }

    if can_win.size == known { return shows.map(it => (it, can_win.has(situation(it)))) }
  }
}

// Does as a built course's advice says, going only by its words.
pub fn follow_words(edit show: Show, words: Str) {
  if words.strip_prefix("Steer to ") is some(rest) {
    (lane, some(column)) = rest.cut(',').0.cut(' ') else panic("that isn't a pole's name")
    target = pole_at(show, column.to_int() else panic("that isn't a column"), match lane {
      "far" => 1
      "middle" => 0
      else => -1
    })

    if words.contains("between two beats") { show.advance(show.course.beat() / 2) }
    show.leap_to(target)
  } else if words.contains("Leap on") {
    show.leap_to(steering.aim(show, none))
  } else if words.contains("Ask for a lift") {
    show.lift()
  } else if Gesture.all.first_where(it => words.lower_ascii().contains(it.name)) is some(made) {
    show.make_gesture(made)
  }
}
