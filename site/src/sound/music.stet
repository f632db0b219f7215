// What the band plays. The drum keeps the beat, and the rest follows the lion.
import ../rules/show { Act, Show }

pub type Instrument = drum | rim | cymbals | gong | chime | clapping

// `at` is in milliseconds of the show, and `volume` runs from 0 to 1.
pub data Note { at: Int, instrument: Instrument, volume: F64 = 1.0 }

// The notes from one time up to, but not including, another. There are none after the show.
pub fn notes_between(show: Show, from: Int, to: Int) -> List<Note> {
  beat = show.course.beat()
  var notes = drumbeats_between(beat, from, to)
  for count in from / beat..=to / beat {
    at = count * beat
    notes.push(Note { at, instrument: :cymbals, volume: if count % 2 == 0 { 0.5 } else { 0.2 } })
    if count % 4 == 0 { notes.push(Note { at, instrument: :gong, volume: 0.25 }) }
    if count % 4 == 3 {
      notes.push(Note { at: at + beat / 2, instrument: :rim, volume: 0.4 })
    }
  }

  for act in show.acts {
    if act.start < to and from < act.end() { notes.append(flourish(act)) }
  }

  for cheer in show.crowd.cheers {
    if cheer.points == 0 or cheer.feat == :footwork { continue }
    notes.push(Note {
      at: cheer.at,
      instrument: :clapping,
      volume: min(F64(cheer.points) / 200.0, 1.0),
    })

    notes.push(Note {
      at: cheer.at,
      instrument: if cheer.feat is :great_leap | :lift { :gong } else { :chime },
    })
  }

  notes.filter(it => from <= it.at < to and it.at <= show.length())
}

pub fn drumbeats_between(beat: Int, from: Int, to: Int) -> List<Note> {
  var notes = List<Note>()
  for count in from.ceil_div(beat)..to.ceil_div(beat) {
    notes.push(Note { at: count * beat, instrument: :drum })
  }

  notes
}

// A roll that swells through a tense move.
fn flourish(act: Act) -> List<Note> {
  instrument: Instrument = match act.move.kind {
    :lift | :great_leap | :hesitate => :drum
    :peer | :balk => :rim
    else => return []
  }

  strokes = act.move.kind.milliseconds / 85
  List.filled_by(strokes, i => Note {
    at: act.start + 85 * i,
    instrument,
    volume: 0.12 + 0.25 * F64(i) / F64(strokes),
  })
}
