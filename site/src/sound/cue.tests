import ../rules/dancing { Turn, at_the_gap, take_turn }

type Lead = Int where 0 <= it <= 480

fn in_order(notes: [Note]) -> List<Note> {
  notes.sorted_by(it => (it.at, Int(it.instrument), (1000.0 * it.volume).to_int_clamped()))
}

test "whatever is danced, and however far ahead the band looks, it sends each note once" (
  frames: [(Turn, u8, Lead); 60],
) {
  var show = at_the_gap(), sent = List<Note>()
  start = show.now
  var cue = Cue(start)
  for (turn, length, lead) in frames {
    take_turn(edit show, turn)
    show.advance(length)
    sent += cue.pick_unsent(music.notes_between(show, cue.from, show.now + lead), show.now)
  }

  expect in_order(sent.filter(it => it.at < show.now))
    == in_order(music.notes_between(show, start, show.now))
}
