// The band's place in the music. Notes are sent ahead of their time, and a press can add one among
// those that have gone, so no single time divides the sent from the unsent.
import ./music { Note }

// The notes before `from` are over and done with. `sent` has the later ones that have been sent.
pub type Cue { pub readonly from: Int, sent: List<Note> = [] }

pub fn Cue.new(from: Int) -> Cue { Cue { from } }

pub fn Cue.skip_to(edit self, time: Int) {
  @from = max(@from, time)
  @sent.retain(it => it.at >= time)
}

// Given the notes that are due, counting from `from`, this returns those that have yet to be sent.
pub fn Cue.pick_unsent(edit self, due: [Note], time: Int) -> List<Note> {
  unsent = due.filter(it => not @sent.has(it))
  @sent.extend(unsent)
  @skip_to(time)
  unsent
}
