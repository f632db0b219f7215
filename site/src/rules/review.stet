// The judges' review of a finished show.
import fields
import json { Json }
import ./crowd { Crowd, Feat }
import ./show { Show }

pub type Stars = Int where 0 <= it <= 3

pub data Line { feat: Text, times: Int, applause: Int }
pub Line is fields.Fields

// A line for each kind of feat that earned any applause.
pub fn lines(crowd: Crowd) -> List<Line> {
  var found = List<Line>()
  for feat in Feat.all {
    cheers = crowd.cheers.filter(it => it.feat == feat and it.points > 0)
    if cheers.is_empty() { continue }
    found.push(Line { feat: feat.label, times: cheers.size, applause: cheers.sum(it => it.points) })
  }

  found
}

pub fn stars(show: Show) -> Stars {
  spec earned = show.crowd.applause(show.length())
  spec thresholds = show.course.thresholds
  claim (result >= 1) == show.crowd.has_seen_lettuce
  claim (result >= 2) == (show.crowd.has_seen_lettuce and earned >= thresholds[0])
  claim (result == 3) == (show.crowd.has_seen_lettuce and earned >= thresholds[1])

  if not show.has_lettuce() { return 0 }
  applause = show.applause()
  1 + show.course.thresholds.count(it => applause >= it)
}

pub data Best { applause: Int, stars: Stars }
pub Best is Json

// Only a winning show can be a best, and a trial never is.
pub fn Best.of(show: Show) -> Best? {
  claim (result is not none) == (show.crowd.has_seen_lettuce and show.course.trial_start is none)

  if not show.has_lettuce() or show.course.trial_start is not none { return none }
  Best { applause: show.applause(), stars: stars(show) }
}
