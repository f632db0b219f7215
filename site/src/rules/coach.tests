import ./course { Classic, temple }
import ./dancing { at_the_gap, await_beat, dance, follow_coach, pole_at, under_the_lettuce }
import ./slow_model { sequels, situation }
import ./steering

test "at the gap the advice follows the aim and the trust" {
  var show = at_the_gap()
  expect advise(show, pole_at(show, 16)) == :leave_room
  expect advise(show, pole_at(show, 17)) == :hesitate
  show.lift()
  expect advise(show, pole_at(show, 13)) == :earn_leap
}

test "the coach says why the head can't leap to a pole, and has nothing against one that it can" {
  show = at_the_gap()
  expect [11, 12, 13, 16, 17, 18].map(it => objection(show, pole_at(show, it)))
    == [some(:blocked), some(:taken), none, none, none, some(:too_far)]
}

test "a partner who was left trailing at the gap is noticed" {
  var show = Show(temple)
  dance(edit show, [2, 3, 4, 5, 7, 8, 9, 10, 11])
  show.advance(3000)
  dance(edit show, [13])
  expect advise(show, pole_at(show, 17)) == :close_up
  dance(edit show, [13])
  expect advise(show, pole_at(show, 17)) == :hesitate
}

test "under the lettuce, the coach only asks for a lift that has been earned" {
  var show = under_the_lettuce()
  lettuce = show.layout.lettuce
  while show.rapport().trust >= 4 {
    expect advise(show, lettuce) == :lift
    show.advance(300)
    show.leap_to(lettuce)
    await_beat(edit show)
  }

  expect advise(show, lettuce) == :earn_lift
}

test "after any fumbling start, doing as the coach says wins the lettuce" (
  classic: Classic,
  fumbles: [(u8, u8); 12],
) {
  var show = Show(classic.course())
  for (pick, delay) in fumbles {
    choices = steering.choices(show)
    show.leap_to(choices[Int(pick) % choices.size])
    await_beat(edit show)
    show.advance(delay)
  }

  while not show.is_over() {
    await_beat(edit show)
    follow_coach(edit show)
  }

  expect show.has_lettuce()
}

// A stamp can move the partner, so this earns its trust by dancing, and doesn't just suppose it.
test "from every stance, trust and rhythm that can be reached, doing as the coach says wins" {
  set_time_limit(2m)
  opening = Show(each(Classic.all).course())
  var seen = Set.of([situation(opening)]), waiting = Deque<Show>()
  waiting.push_back(opening)
  while waiting.pop_front() is some(reached) {
    for next in sequels(reached) {
      if next.has_lettuce() or seen.has(situation(next)) { continue }
      seen.add(situation(next))
      waiting.push_back(next)
    }

    var show = copy reached
    while not show.is_over() {
      follow_coach(edit show)
      await_beat(edit show)
    }

    expect show.has_lettuce()
  }

  expect seen.size > 1000
}
