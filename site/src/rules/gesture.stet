// The lion's three ways of pausing, and the moment that suits each.
import ./crowd { Feat }
import ./move { Kind }
import ./rapport { great_reach, step_reach }
import ./show { Show }

pub table Gesture | kind: Kind | feat: Feat {
  blink           | :blink     | :blink
  peer            | :peer      | :peer
  hesitate        | :hesitate  | :hesitate
}

// A lion blinks as it wakes or lands a great leap, peers at a prize, and hesitates at a brink.
pub fn is_apt(show: Show, gesture: Gesture) -> Bool {
  match gesture {
    :blink => has_woken_or_flown(show)
    :peer => is_near_prize(show)
    :hesitate => is_at_brink(show)
  }
}

// Whether the gesture would get its biggest cheer now.
pub fn is_wanted(show: Show, gesture: Gesture) -> Bool {
  not show.has_lettuce()
    and is_apt(show, gesture)
    and show.crowd.is_fresh(gesture.feat, show.stance().head.x)
}

fn has_woken_or_flown(show: Show) -> Bool {
  last_leap = show.acts.last_where(it => it.move.from.head != it.move.to.head) else return true
  last_leap.move.kind == :great_leap
}

fn is_near_prize(show: Show) -> Bool {
  head = show.stance().head
  landed = show.last_act().end()
  head.is_within(great_reach, show.layout.lettuce)
    or show.layout.envelopes.any(
      it => head.is_within(step_reach, it) and not show.has_visited(it, landed)
    )
}

fn is_at_brink(show: Show) -> Bool {
  head = show.stance().head
  head != show.layout.lettuce
    and not show.layout.poles.any(it => it.x > head.x and head.is_within(step_reach, it))
}
