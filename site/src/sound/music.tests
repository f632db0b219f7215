import ../rules/course { harbor }
import ../rules/dancing { at_the_gap }

test "the drum is struck once on each beat, however the time is cut into frames" {
  show = Show(harbor)
  frame = each(16, 330, 660)
  var strokes = List<Int>()
  for i in 0..2000 / frame + 1 {
    strokes += notes_between(show, i * frame, (i + 1) * frame)
      .filter(it => it.instrument == :drum)
      .map(it => it.at)
  }

  expect strokes == [0, 660, 1320, 1980]
}

test "the crowd claps for a fresh gesture, and not for a stale one" {
  var show = at_the_gap()
  start = show.now
  for _ in 0..2 {
    show.make_gesture(:blink)
    show.advance(1000)
  }

  claps = notes_between(show, start, show.now).filter(it => it.instrument == :clapping)
  expect claps.map(it => it.at) == [start + 225]
}

test "however far ahead the band looks, it finds no beat after the music's end" {
  expect notes_between(Show(harbor), 89_700, 90_480).all(it => it.at == 89_760)
  expect notes_between(Show(harbor), 89_700, 90_480).any(it => it.instrument == :drum)
}
