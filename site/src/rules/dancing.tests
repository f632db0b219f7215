// Helpers for tests that dance a show.
import ./coach
import ./course { temple }
import ./gesture { Gesture }
import ./pole { Pole }
import ./show { Show }
import ./steering

// Lane 1 is the far one, and lane -1 the near one.
pub fn pole_at(show: Show, column: Int, lane: Int = 0) -> Pole {
  show.layout.poles.first_where(it => it.x == 80 * column and it.depth == 70 * lane)
    else panic("there's no such pole")
}

// Waits for the first beat after the lion has finished its move.
pub fn await_beat(edit show: Show) {
  free = max(show.now, show.last_act().end())
  show.advance((free / show.course.beat() + 1) * show.course.beat() - show.now)
}

// Leaps to each of these columns of a lane in turn, on the beat.
pub fn dance(edit show: Show, columns: [Int], lane: Int = 0) {
  for column in columns {
    await_beat(edit show)
    show.leap_to(pole_at(show, column, lane))
  }

  await_beat(edit show)
}

// The lion at the edge of the wide gap, with full trust.
pub fn at_the_gap() -> Show {
  var show = Show(temple)
  dance(edit show, [2, 3, 4, 5, 7, 8, 9, 10, 11, 12, 13])
  show
}

pub fn under_the_lettuce() -> Show {
  var show = at_the_gap()
  dance(edit show, [17, 18, 19])
  dance(edit show, [20], lane: -1)
  dance(edit show, [22, 23, 24, 26, 27, 28, 29])
  show
}

// Does as the coach says on a classic course.
pub fn follow_coach(edit show: Show) {
  aim = steering.aim(show, none)
  head = show.stance().head
  match coach.advise(show, aim) {
    :leap | :feast => show.leap_to(aim)
    :close_up | :earn_leap | :earn_lift => show.leap_to(head)
    :leave_room | :turn_round => {
      open = steering.choices(show).filter(it => it != head and show.plan(it) is :ready(_))
      show.leap_to(open.max_by(it => it.x) else panic("there's no other pole to steer to"))
    }
    :lift => show.lift()
    :blink => show.make_gesture(:blink)
    :peer => show.make_gesture(:peer)
    :hesitate => show.make_gesture(:hesitate)
    :too_far | :taken | :blocked => panic("that only answers a press")
    else => panic("that's only for a built course")
  }
}

// Does as a built course's advice says, going only by its words.
pub fn follow_words(edit show: Show, words: Str) {
  if words.strip_prefix("Steer to ") is some(rest) {
    (lane, some(column)) = rest.cut(',').0.cut(' ') else panic("that isn't a pole's name")
    target = pole_at(show, column.to_int() else panic("that isn't a column"), match lane {
      "far" => 1
      "middle" => 0
      else => -1
    })

    if words.contains("between two beats") { show.advance(show.course.beat() / 2) }
    show.leap_to(target)
  } else if words.contains("Leap on") {
    show.leap_to(steering.aim(show, none))
  } else if words.contains("Ask for a lift") {
    show.lift()
  } else if Gesture.all.first_where(it => words.lower_ascii().contains(it.name)) is some(made) {
    show.make_gesture(made)
  }
}

// One thing that a player might do, for a test to generate.
pub type Turn = leap(pick: u8) | gesture(Gesture) | lift | wait(hundredths: u8)

pub fn take_turn(edit show: Show, turn: Turn) {
  choices = steering.choices(show)
  match turn {
    :leap(pick) => show.leap_to(choices[Int(pick) % choices.size])
    :gesture(made) => show.make_gesture(made)
    :lift => show.lift()
    :wait(hundredths) => show.advance(10 * Int(hundredths))
  }
}
