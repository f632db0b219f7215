import ../rules/routines { under_the_lettuce }
import ./space { top_of }

test "all through a show, a dancer who has footing is drawn with a foot on that pole's plate" {
  var show = under_the_lettuce()
  show.lift()
  for time in 0..show.length() by 70 {
    pose = Pose.at_time(show, time)
    for body in [pose.front, pose.back] {
      held = body.footing else continue
      expect body.legs.any(it => (it.foot - top_of(held)).length() < 10.0)
    }
  }
}
