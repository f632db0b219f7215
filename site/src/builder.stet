// The course that's open in the builder, and all that the player can do to it.
import ./game
import ./library
import ./rules/design { Drum, Level, Post, Spot }
import ./rules/shelf { Draft, Kept, Name }

// What a press on a spot does.
pub type Tool = height(Level) | envelope | erase

pub var id = 0
pub var tool = Tool.height(0)

// The spot that the keys work on.
pub var cursor = Spot { lane: :middle, column: 0 }

// What's in the name's field, while that can't be a name.
pub var bad_name: Text? = none

// It's none if another tab has deleted the course.
pub live kept = library.shelf.courses.get(@id)

pub fn open(chosen: Int) {
  if chosen != @id { @cursor = Spot { lane: :middle, column: 0 } }
  (@id, @bad_name) = (chosen, none)
  game.go_to_builder()
}

pub fn start_from(draft: Draft) {
  if library.add(draft) is some(added) { open(added) }
}

pub fn choose(chosen: Tool) { @tool = chosen }
pub fn move_to(spot: Spot) { @cursor = spot }

pub fn apply(used: Tool, spot: Spot) {
  change(draft => {
    there = draft.design.at(spot)
    draft.design.put(spot, match used {
      :height(level) => Post { level, has_envelope: there?.has_envelope else false }
      :envelope => there.map(it => Post { ..it, has_envelope: not it.has_envelope })
      :erase => none
    })
  })
}

pub fn set_drum(drum: Drum) { change(draft => draft.design.drum = drum) }

pub fn rename(typed: Str) {
  name = Name.of(typed) else {
    @bad_name = typed
    return
  }

  @bad_name = none
  change(draft => draft.name = name)
}

fn change(make_edit: fn(edit Draft)) {
  before = library.newest(@id) else return
  var draft = copy before.draft
  make_edit(edit draft)
  if draft == before.draft { return }
  library.revise(@id, Kept { draft })
}
