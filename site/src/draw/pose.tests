import ../rules/dancing { under_the_lettuce }
import ./space { top_of }

test "all through a show, a dancer who has footing is drawn with a foot on that pole's plate" {
  var show = under_the_lettuce()
  show.lift()
  for time in 0..show.length() by 70 {
    pose = Pose.at_time(show, time)
    for body in [pose.front, pose.back] {
      held = body.footing else continue
      expect body.legs.any(it => (it.foot - top_of(held)).length() < 10.0)
    }
  }
}

test "all through a show, each dancer is drawn where the rules have them, in the air too" {
  var show = under_the_lettuce()
  show.lift()
  for time in 0..show.length() by 70 {
    (pose, pair) = (Pose.at_time(show, time), show.feet_at(time))
    for (body, feet) in [(pose.front, pair.head), (pose.back, pair.tail)] {
      place = Place { x: F64(feet.x), depth: F64(feet.depth), height: F64(feet.height) } / 1000.0
      expect body.footing == feet.footing
      expect body.legs.any(it => (it.foot - place).length() < 10.0)
    }
  }
}
