import ./course { Classic, moon, temple }
import ./crowd { Feat }
import ./dancing { Turn, at_the_gap, await_beat, dance, pole_at, take_turn, under_the_lettuce }
import ./steering

fn Show.points_for(self, feat: Feat) -> List<Int> {
  @crowd.cheers.filter(it => it.feat == feat).map(it => it.points)
}

test "neither a stride nor a lift happens before it's earned" {
  var show = Show(temple)
  show.leap_to(pole_at(show, 3))
  show.lift()
  expect show == Show(temple)
}

test "the lion balks at a leap that leaves the partner no pole, and crosses by the next one" {
  var show = at_the_gap()
  show.make_gesture(:hesitate)
  dance(edit show, [16])
  expect show.last_act().move.kind == :balk and show.crowd.suspense == 0
  expect show.stance() == Stance(pole_at(show, 13), pole_at(show, 12))

  dance(edit show, [17])
  expect show.stance() == Stance(pole_at(show, 17), pole_at(show, 16))
  expect show.points_for(:great_leap) == [60] and show.points_for(:stride) == [20]
}

test "a leap that's asked for just before landing waits, and one in mid-air is dropped" {
  var show = Show(temple)
  show.leap_to(pole_at(show, 2))
  show.advance(239)
  show.leap_to(pole_at(show, 3))
  expect show.stance().head.x == 160
  show.advance(1)
  show.leap_to(pole_at(show, 3))
  expect show.stance().head.x == 240 and show.last_act().start == 420
}

// On Moon Ladder, in the air in a steady great leap that was asked for 100 ms after its beat.
fn in_late_great_leap() -> Show {
  var show = Show(moon)
  for _ in 0..6 {
    show.leap_to(show.stance().head)
    show.advance(600)
  }

  show.advance(100)
  show.leap_to(pole_at(show, 5))
  show
}

test "after a steady great leap that was a little late, a leap on the next beat waits for it" {
  var show = in_late_great_leap()
  flight = show.last_act()
  expect flight.move.kind == :great_leap and flight.steadiness == :steady
  expect flight.end() == 4420 and flight.rapport.trust == 4

  show.advance(each(4200, 4080) - show.now)
  show.leap_to(pole_at(show, 7))
  next = show.last_act()
  expect next.move.kind == :stride and next.steadiness == :steady
  expect next.start == 4420 and next.rapport.trust == 5
}

test "in a late great leap, a leap off the beat is dropped, and so are a lift and a gesture on it" {
  var show = in_late_great_leap()
  show.advance(4079 - show.now)
  show.leap_to(pole_at(show, 7))
  show.advance(121)
  show.lift()
  show.make_gesture(:blink)
  expect show.acts == in_late_great_leap().acts
}

test "standing still loses the rhythm, but a gesture of the same length keeps it" {
  var still = at_the_gap(), peering = at_the_gap()
  peering.make_gesture(:peer)
  still.advance(1500)
  peering.advance(1500)
  expect still.rapport() == Rapport { trust: 8, streak: 0 }
  expect peering.rapport() == Rapport { trust: 8, streak: 11 }
}

test "stamping earns trust but no applause" {
  var show = Show(temple)
  dance(edit show, [1, 1, 1])
  expect show.rapport().trust == 3 and show.crowd.cheers == []
}

test "the rhythm lasts for two beats of standing still, and one steady leap brings it back" {
  var show = Show(temple)
  dance(edit show, [1, 1])
  show.advance(show.last_act().end() + 1500 - show.now)
  expect show.plan(pole_at(show, 3)) is :ready(leap) and leap.to.tail.x == 160
  show.advance(1)
  expect show.plan(pole_at(show, 3)) is :ready(leap) and leap.to.tail.x == 80
  dance(edit show, [1])
  expect show.plan(pole_at(show, 3)) is :ready(leap) and leap.to.tail.x == 160
}

test "a leap that's early or late earns no applause, and loses the suspense" {
  var show = Show(temple)
  show.make_gesture(:blink)
  show.advance(each(599, 901))
  show.leap_to(pole_at(show, 2))
  expect show.stance().head.x == 160
  expect show.points_for(:footwork) == [] and show.crowd.suspense == 0
}

test "going round in a circle keeps the suspense, but only new ground is cheered" {
  var show = Show(temple)
  show.make_gesture(:blink)
  dance(edit show, [2])
  dance(edit show, [1], lane: 1)
  expect show.last_act().steadiness == :swerved
  dance(edit show, [0])
  dance(edit show, [1, 1], lane: -1)
  dance(edit show, [1, 2])
  expect show.last_act().steadiness == :steady and show.stance().head.x == 160
  expect show.points_for(:footwork) == [10] and show.crowd.suspense == 1
}

test "an envelope is taken on landing, and the lettuce at the top of the lift" {
  var show = Show(temple)
  dance(edit show, [2, 3])
  dance(edit show, [4], lane: 1)

  // That step starts on the fourth beat, at 3000, and takes 420.
  expect [3419, 3420].map(time => show.has_visited(pole_at(show, 4, 1), time)) == [false, true]
  expect [3419, 3420].map(time => show.crowd.applause(time)) == [30, 140]

  show = under_the_lettuce()
  before = show.crowd.applause(show.now)
  show.lift()
  expect [849, 850].map(delay => show.crowd.applause(show.now + delay) - before) == [0, 550]
}

test "a leap that outlasts the music lands before the show is over" {
  var show = Show(temple)
  show.advance(89_999)
  show.leap_to(pole_at(show, 2))
  show.advance(5000)
  expect show.now == 90_419 and show.is_over() and show.crowd.applause(show.now) == 10
}

test "each gesture is danced and cheered as itself" {
  var show = Show(temple)
  made = each(Gesture.all)
  show.make_gesture(made)
  expect show.last_act().move.kind.name == made.name and show.crowd.cheers[0].feat.name == made.name
}

test "an envelope is only taken once" {
  var show = Show(temple)
  dance(edit show, [2, 3])
  dance(edit show, [4, 4], lane: 1)
  expect show.points_for(:envelope) == [80]
}

fn Show.wanted(self) -> List<Gesture> { Gesture.all.filter(it => gesture.is_wanted(self, it)) }

test "each gesture has its moment" {
  var show = Show(temple)
  expect show.wanted() == [:blink]
  dance(edit show, [2])
  expect show.wanted() == []
  dance(edit show, [3])
  expect show.wanted() == [:peer]

  show = at_the_gap()
  expect show.wanted() == [:hesitate]
  dance(edit show, [17])
  expect show.wanted() == [:blink]
  expect under_the_lettuce().wanted() == [:peer]
}

test "a lift takes the lettuce only from under it, and only once" {
  var show = at_the_gap()
  show.lift()
  expect not show.has_lettuce()

  show = under_the_lettuce()
  for _ in 0..2 {
    show.lift()
    await_beat(edit show)
  }

  // The lift and the celebration take 4.9 seconds, of which four beats have passed.
  show.advance(1899)
  expect show.points_for(:lettuce) == [500] and not show.is_over()
  show.advance(1)
  expect show.is_over()
}

test "a lift that begins before the music stops counts, and a later one doesn't" {
  var show = under_the_lettuce()
  time = each(89_999, 90_000)
  show.advance(time - show.now)
  show.lift()
  expect show.has_lettuce() == (time == 89_999) and show.is_over() == (time == 90_000)
}

test "on every course, a leap ends in time for another on the next beat" {
  kind = each(Kind.all.filter(it => it.hop > 0))
  expect kind.milliseconds - longest_wait < each(Classic.all).course().beat()
}

test "the dancers wait, fly and rest at the times that their moves give" {
  var show = Show(temple)
  dance(edit show, [2, 3])

  // The steps start at 750 and 1500, and take 420. The head flies in the first three quarters of
  // that, and the partner in the last three.
  feet = [-20_000, 750, 960, 1065, 1170, 1500, 1605, 1920, 200_000].map(time => show.feet_at(time))
  expect feet.map(it => it.head.x / 1000) == [80, 80, 133, 160, 160, 160, 186, 240, 240]
  expect feet.map(it => it.tail.x / 1000) == [0, 0, 26, 53, 80, 80, 80, 160, 160]
}

type Opening = start(Classic) | gap | lettuce

test "whatever the player does, the replay has the feet and the applause that were seen live" (
  opening: Opening,
  turns: [Turn; 30],
) {
  var show = match opening {
    :start(classic) => Show(classic.course())
    :gap => at_the_gap()
    :lettuce => under_the_lettuce()
  }

  var seen = List<(Int, Pair, Int)>()
  for turn in turns {
    seen.push((show.now, show.feet_at(show.now), show.crowd.applause(show.now)))
    take_turn(edit show, turn)
  }

  for (time, feet, applause) in seen {
    expect show.feet_at(time) == feet and show.crowd.applause(time) == applause
  }
}

test "the partner signals while the aim is bad, and for just as long as a balk lasts" {
  var show = at_the_gap()
  start = show.now
  expect show.is_signaling(start, pole_at(show, 16))
  expect not show.is_signaling(start, pole_at(show, 17)) and not show.is_signaling(start, none)

  show.leap_to(pole_at(show, 16))
  dance(edit show, [17])
  signals = [-1, 0, 449, 450, 800].map(delay => show.is_signaling(start + delay, none))
  expect signals == [false, true, true, false, false]
}

// How far from the beat a leap is asked for, in tenths of the most that's still steady.
type Sway = Int where -10 <= it <= 10

test "a player who leaps steadily never has a leap on the next beat ignored" (
  classic: Classic,
  turns: [(u8, Sway); 150],
) {
  course = classic.course()
  var show = Show(course)
  for count, (pick, sway) in turns {
    time = max(count * course.beat() + sway * course.beat() / 50, 0)
    if time >= 90_000 { break }
    show.advance(time - show.now)

    // Half of the leaps go as far as they can, since the long ones outlast a beat.
    steady = steering.choices(show)
      .filter(it => show.plan(it) is :ready(_) and not show.stance().is_sharp_turn(it))
    by_length = steady.sorted_by(it => -it.distance_squared(show.stance().head))
    target = by_length[if pick % 2 == 0 { 0 } else { Int(pick) / 2 % steady.size }]
    landing = show.last_act().end()
    show.leap_to(target)
    expect show.acts.size == count + 2 and show.stance().head == target
    expect show.last_act().steadiness == :steady and show.last_act().start == max(time, landing)
  }
}
