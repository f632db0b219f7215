// How a show may change as it goes on, and why that makes its replay true to what was seen live.
import ./move { Move }
import ./rapport { Steadiness, nearest_beat }
import ./show { Show }

// Just that move has been added, and it starts as soon as the dancers are free.
pub spec fn adds_move(earlier: Show, later: Show, made: Move, steadiness: Steadiness?) -> Bool {
  later.acts.size == earlier.acts.size + 1
    and later.last_act().move == made
    and later.last_act().steadiness == steadiness
    and later.last_act().drumbeat == nearest_beat(earlier.now, earlier.course.beat())
    and later.last_act().start == max(earlier.now, earlier.last_act().end())
}

// The clock never goes back, the acts and cheers so far stay as they were, and none is backdated.
pub spec fn grows_into(earlier: Show, later: Show) -> Bool {
  (acts, cheers) = (earlier.acts, earlier.crowd.cheers)
  later.course == earlier.course
    and later.layout == earlier.layout
    and later.now >= earlier.now
    and later.acts.size >= acts.size
    and (every i, act in later.acts {
      if i < acts.size { act == acts[i] } else { act.start >= earlier.now }
    })
    and later.crowd.cheers.size >= cheers.size
    and (every i, cheer in later.crowd.cheers {
      if i < cheers.size { cheer == cheers[i] } else { cheer.at > earlier.now }
    })
}

// However a show goes on, a time that has passed keeps the same feet, act and applause.
pub proof fn past_stays(earlier: Show, later: Show, time: Int) {
  require grows_into(earlier, later) and time < earlier.now
  claim later.act_at(time) == earlier.act_at(time)
  claim later.feet_at(time) == earlier.feet_at(time)
  claim later.crowd.applause(time) == earlier.crowd.applause(time)

  // None of the cheers that were added since had been heard by that time.
  spec since = later.crowd.cheers[earlier.crowd.cheers.size..]
  prove since.filter(it => it.at <= time).is_empty()
}

// That holds over any number of moves, since it holds for each.
pub proof fn growth_adds_up(first: Show, second: Show, third: Show) {
  require grows_into(first, second) and grows_into(second, third)
  claim grows_into(first, third)
}
