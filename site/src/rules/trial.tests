import ./course { temple }
import ./dancing { await_beat, dance, follow_words, pole_at }
import ./design { Lane }
import ./pilot { Pace }
import ./review { Best }
import ./sample_courses { dead_end, eased_maze, ready, strewn }
import ./show { Show }
import ./slow_model { dance_everywhere }
import ./steering
import ./verdict

fn partner_for(design: Design, lane: Lane, column: Int) -> Text {
  course = course_from(design, Spot { lane, column }) catch refusal { return refusal.text() }
  Spot.of(Show(course).stance().tail).name()
}

const fork = Design { far: "...0", middle: "000.000", near: "...0" }

test partner_for {
  temple.design, :middle, 26                     => "middle 24"
  fork, :middle, 4                               => "far 3"
  fork, :far, 3                                  => "middle 2"
  Design { ..fork, far: "..0" }, :middle, 4      => "near 3"
  Design { far: "...0", middle: "00..0", near: "..0" }, :far, 3 => "near 2"
  Design { middle: "0060" }, :middle, 3          => "middle 2"
  fork, :far, 2                                  => "There's no pole there."
  fork, :middle, 59                              => "There's no pole there."
  Design { far: "0", middle: "000" }, :middle, 0 => "There's no pole in an earlier column for your partner."
  temple.design, :middle, 16                     => "Your partner's pole would be middle 13, which is over 2 m away."
  dead_end, :far, 4                              => "Your partner's pole would be middle 3, which differs by over 0.8 m in height."
}

fn trial_on(design: Design, column: Int) -> Show {
  Show(course_from(design, Spot { lane: :middle, column }))
}

fn four_leaps_and_a_lift(edit show: Show) {
  for _ in 0..4 {
    show.leap_to(steering.aim(show, none))
    await_beat(edit show)
  }

  show.lift()
}

test "a trial earns applause from its own pole on, but not for an envelope there, and is no best" {
  (design, column, earned) = each(
    (temple.design, 26, 610),
    (temple.design, 29, 550),
    (Design { middle: "00000a00" }, 4, 690),
    (Design { middle: "00000a00" }, 5, 580),
  )
  var show = trial_on(design, column)
  expect show.now == 0 and show.rapport().trust == 0 and show.applause() == 0
  four_leaps_and_a_lift(edit show)
  expect show.has_lettuce() and show.applause() == earned and Best.of(show) is none
}

test "going round to the starting pole again earns only the envelope on the partner's" {
  var show = trial_on(Design { far: "....0", middle: "000aa00", near: "...00" }, 4)
  dance(edit show, [4], lane: 1)
  dance(edit show, [3])
  dance(edit show, [4], lane: -1)
  dance(edit show, [4])
  expect show.stance().head == pole_at(show, 4) and show.acts.size == 5
  expect show.crowd.cheers.map(it => it.feat) == [:envelope]
}

fn words(trial: Charted, show: Show) -> Text { trial.advise(show, steering.aim(show, none)).text() }

fn follow(trial: Charted, take show: Show) -> Show {
  while not show.is_over() and not show.has_lettuce() {
    follow_words(edit show, words(trial, show))
    await_beat(edit show)
  }

  show
}

test "the advice wins from before a dead end, and in it says at once that the lion is stuck" {
  (column, can_win) = each((3, true), (5, false))
  trial = starting_on(ready(dead_end).charted, Spot { lane: :middle, column })
  expect follow(trial, Show(trial.course)).has_lettuce() == can_win
  expect words(trial, Show(trial.course)).starts_with("The lion is stuck.") == not can_win
}

// Returns, for each trial that can start, whether it can be won, and whether the course's own chart
// has a way from its start.
fn compare_with_dancing(found: Charted) -> List<(Bool, Bool)> {
  var kinds = List<(Bool, Bool)>()
  for head in found.course.design.poles() {
    trial = starting_on(found, Spot.of(head)) catch _ { continue }
    danced = dance_everywhere(trial.course)
    for (show, can_win) in danced { expect words(trial, show).contains("stuck") == not can_win }

    (entrance, can_win) = danced[0]
    expect follow(trial, entrance).has_lettuce() == can_win
    kinds.push((can_win, found.chart.way(entrance.stance(), Rapport {}) is not none))
  }

  kinds
}

test "from any pole, the lion is called stuck just when it is, and otherwise the advice wins" {
  set_time_limit(2m)
  var kinds = List<(Bool, Bool)>()
  for seed in 0..150 {
    :ready(found) = verdict.judge(strewn(u64(seed), 10)) else continue
    kinds += compare_with_dancing(found.charted)
  }

  for kind in [(true, true), (true, false), (false, false)] {
    expect kinds.count(it => it == kind) >= 5
  }
}

test "on a course that's short of time, a trial near the end has time for the gestures" {
  set_time_limit(2m)
  hurried = List.filled_by(20, it => eased_maze(59 - 3 * it)).first_where(it => {
    verdict.judge(it) is :ready(found) and found.charted.pace == :hurried
  }) else panic("one of them needs that pace")

  (column, pace) = each<(Int, Pace)>((1, :hurried), (56, :leisurely))
  trial = starting_on(ready(hurried).charted, Spot { lane: :middle, column })
  expect trial.pace == pace and follow(trial, Show(trial.course)).has_lettuce()
}
