import ./course { Course, Layout, temple }
import ./dancing { await_beat, dance, follow_words, pole_at }
import ./design { Design }
import ./sample_courses { dead_end, roundabout, strewn, takes_a_lift, takes_a_rest }
import ./slow_model { dance_everywhere }

fn chart_of(design: Design) -> Chart { Chart(Layout.of(design), design.drum.beat) }
fn show_on(design: Design) -> Show { Show(Course.unrated(design)) }

fn words(chart: Chart, show: Show, pace: Pace = :leisurely) -> Text {
  advise(chart, pace, show, steering.aim(show, none)).text()
}

test "before a dead end the advice names another pole, and in it the lion is stuck" {
  chart = chart_of(dead_end)
  var show = show_on(dead_end)
  dance(edit show, [2, 3])
  expect words(chart, show) == "Steer to far 2, and leap on the beat."
  expect advise(chart, :leisurely, show, pole_at(show, 2, lane: 1)) == :leap
  dance(edit show, [4])
  expect words(chart, show).starts_with("The lion is stuck.")
}

test "an aim that would go astray is steered back to where Space would have gone" {
  design = Design { far: ".....0", middle: "0000000" }
  var show = show_on(design)
  dance(edit show, [2, 3, 4])
  expect advise(chart_of(design), :brisk, show, pole_at(show, 4)) == :steer(pole_at(show, 5))
  expect advise(chart_of(design), :brisk, show, pole_at(show, 5, lane: 1)) == :leap
}

test "on Temple Courtyard's plan, the only pole that's named is the one across the gap" {
  chart = chart_of(temple.design)
  var show = Show(temple), named = List<Text>()
  while not show.is_over() {
    await_beat(edit show)
    said = words(chart, show)
    if said.starts_with("Steer") { named.push(said) }
    follow_words(edit show, said)
  }

  expect show.has_lettuce() and named == ["Steer to middle 17, and leap on the beat."]
}

// No course has been found on which the way needs one, but the rules don't exclude it.
test "a way that begins off the beat is described" {
  way = Way { action: :stumble, target: Pole { x: 160 }, beats: 9, is_on_beat: false, rearmost: 0 }
  expect first_move(way, Pole { x: 80 }).text() == "Steer to middle 2, and leap between two beats."
}

fn check_from_everywhere(design: Design, pace: Pace) {
  chart = chart_of(design)
  for (reached, can_win) in dance_everywhere(Course.unrated(design)) {
    var show = copy reached
    expect words(chart, show, pace).contains("stuck") == not can_win
    while can_win and not show.is_over() {
      follow_words(edit show, words(chart, show, pace))
      await_beat(edit show)
    }

    expect show.has_lettuce() == can_win
  }
}

test "wherever the lion has strayed, it's called stuck if it is, and otherwise the advice wins" (
  seed: u64,
  pace: Pace,
) {
  check_from_everywhere(strewn(seed, 11), pace)
}

test "the advice is right from everywhere at a dead end or a roundabout, and on ways that rest or lift" {
  design = each(dead_end, roundabout, takes_a_rest, takes_a_lift)
  check_from_everywhere(design, each(Pace.all))
}
