// The course that's open in the builder, and all that the player can do to it.
import extra/undo { History }
import ./game
import ./judging
import ./library
import ./rules/design { Design, Drum, Level, Post, Spot }
import ./rules/shelf { Draft, Kept, Name }
import ./rules/trial
import ./rules/verdict { Verdict }

// What a press on a spot does.
pub type Tool = height(Level) | envelope | erase | trial

pub var id = 0
pub var tool = Tool.height(0)

// The spot that the keys work on.
pub var cursor = Spot { lane: :middle, column: 0 }

// What's in the name's field, while that can't be a name.
pub var bad_name: Text? = none

// It's none if another tab has deleted the course.
pub live kept = library.shelf.courses.get(@id)

live design = @kept?.draft.design

var judged: (Design, Verdict)? = none

// It's none until the design as it is now has been judged.
pub live verdict = if @judged is some((of, found)) and of == @design { some(found) } else { none }

pub live ready = if @verdict is some(:ready(found)) { some(found) } else { none }

pub live marked = if @verdict is some(:faulty(_, poles)) {
  poles.map(it => Spot.of(it))
} else {
  []
}

// Why a trial couldn't start on the cursor's spot, and the design that this was said of.
var refused: (Design, Text)? = none

pub live refusal = if @refused is some((of, reason)) and of == @design {
  some(reason)
} else {
  none
}

// Whether the builder was last left for a trial, which started on the cursor's spot.
pub var was_tried = false

task follow_design {
  restart on @design

  judge()
}

// A verdict that's no longer wanted is left to finish. Stopping it would end its worker, and a new
// one takes three times as long.
action judge() {
  skip if running

  while @verdict is none {
    asked = copy @design else return
    found = await judging.verdict_on(asked)
    @judged = (asked, found)
  }
}

// A course's edits, and the draft that they've led to. Each step has the best that it had, so that
// Undo can bring that back.
data Trail { history: History<Kept>, draft: Draft }

var trails = Map<Int, Trail>()

// Whether the last edit was to the name, and its field still has the focus.
var is_typing = false

// If another tab has edited the course, its steps no longer apply.
live is_trail_current = @trails.get(@id)?.draft == @kept?.draft

pub live can_undo = @is_trail_current and (@trails.get(@id)?.history.can_undo() else false)
pub live can_redo = @is_trail_current and (@trails.get(@id)?.history.can_redo() else false)

pub fn open(chosen: Int) {
  if chosen != @id { @cursor = Spot { lane: :middle, column: 0 } }
  (@id, @bad_name, @is_typing) = (chosen, none, false)
  (@refused, @was_tried) = (none, false)
  game.go_to_builder()
}

pub fn dance() {
  (@refused, @was_tried) = (none, false)
  game.begin_built(@id, @ready?.charted else return)
}

pub fn watch() {
  (@refused, @was_tried) = (none, false)
  game.watch_showpiece(@id, @ready else return)
}

// This doesn't wait for a worker, since a Space that was pressed meanwhile would edit the plan.
fn try_from(spot: Spot) {
  move_to(spot)
  tried = copy @design else return
  match @verdict else verdict.judge(tried) {
    :faulty(fault, _) => @refused = (tried, "The course isn't ready. {fault.text}")
    :ready(found) => {
      begun = trial.starting_on(found.charted, spot) catch reason {
        @refused = (tried, reason.text())
        return
      }

      (@refused, @was_tried) = (none, true)
      game.begin_trial(Frozen.of(begun))
    }
  }
}

pub fn choose(chosen: Tool) { @tool = chosen }

pub fn move_to(spot: Spot) {
  if spot != @cursor { @refused = none }
  @cursor = spot
}

pub fn apply(used: Tool, spot: Spot) {
  match used {
    :height(level) =>
      change_post(spot, there => Post { level, has_envelope: there?.has_envelope else false })
    :envelope =>
      change_post(spot, there => there.map(it => Post { ..it, has_envelope: not it.has_envelope }))
    :erase => change_post(spot, _ => none)
    :trial => try_from(spot)
  }
}

fn change_post(spot: Spot, next: fn(Post?) -> Post?) {
  change(draft => draft.design.put(spot, next(draft.design.at(spot))))
}

pub fn set_drum(drum: Drum) { change(draft => draft.design.drum = drum) }

pub fn rename(typed: Str) {
  name = Name.of(typed) else {
    @bad_name = typed
    return
  }

  @bad_name = none
  change(draft => draft.name = name)
}

pub fn stop_typing() { @is_typing = false }

fn change(make_edit: fn(edit Draft)) {
  before = library.newest(@id) else return
  var draft = copy before.draft
  make_edit(edit draft)
  if draft == before.draft { return }

  if not @is_trail_current {
    @trails[@id] = Trail {
      history: History<Kept>.new(max_steps: Size.max_items()),
      draft: before.draft,
    }

    @is_typing = false
  }

  edit trail = @trails.get(@id) else panic("it has a trail by now")
  is_renaming = draft.name != before.draft.name
  if not (is_renaming and @is_typing) { trail.history.record(before) }
  trail.draft = draft
  @is_typing = is_renaming
  library.revise(@id, Kept { draft })
}

pub fn undo() { travel((history, kept) => history.undo(edit kept)) }
pub fn redo() { travel((history, kept) => history.redo(edit kept)) }

fn travel(step: fn(edit History<Kept>, edit Kept) -> Bool) {
  var restored = library.newest(@id) else return
  if not @is_trail_current { return }
  edit trail = @trails.get(@id) else return
  if not step(edit trail.history, edit restored) { return }
  trail.draft = restored.draft
  (@bad_name, @is_typing) = (none, false)
  library.revise(@id, restored)
}
