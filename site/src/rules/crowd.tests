fn Crowd.points(self) -> List<Int> { @cheers.map(it => it.points) }

test "a gesture is stale until the lion has gone four poles further, and going back doesn't help" {
  var crowd = Crowd()
  for x in [400, 400, 0, 640, 719, 720] { crowd.see_gesture(:blink, x, false, 0) }
  expect crowd.points() == [20, 0, 0, 0, 0, 20] and crowd.suspense == 2
}

test "a gesture at the right moment is worth three" {
  var crowd = Crowd()
  crowd.see_gesture(:hesitate, 0, true, 0)
  expect crowd.points() == [60]
}

test "suspense multiplies one daring move, by four at most" {
  var crowd = Crowd()
  for i in 0..5 { crowd.see_gesture(:peer, 400 * i, false, 0) }
  crowd.see_daring(:great_leap, 0)
  crowd.see_daring(:great_leap, 0)
  expect crowd.points()[5..] == [240, 60]
}

test "a stumble breaks the suspense, and a repeated lift is stale" {
  var crowd = Crowd()
  crowd.see_gesture(:peer, 0, false, 0)
  crowd.see_stumble()
  crowd.see_lift(0, 0)
  crowd.see_lift(80, 0)
  expect crowd.points() == [20, 50, 0]
}

test "footwork pays more for a streak, and applause counts once it's heard" {
  var crowd = Crowd()
  for streak in 1..=4 { crowd.see_footwork(streak, 1000 * streak) }
  expect [999, 1000, 2000, 4000].map(time => crowd.applause(time)) == [0, 10, 30, 90]
}

test "the lettuce is only cheered the first time" {
  var crowd = Crowd()
  crowd.see_lettuce(0)
  crowd.see_lettuce(0)
  expect crowd.points() == [500]
}
