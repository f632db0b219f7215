// The builder's screen.
import icons { Icon }
import ../builder { Tool }
import ../game
import ../rules/design { Drum, highest_level }
import ../rules/shelf { Draft, longest_name }
import ./plan { Plan }
import ./preview { Preview }
import ./share { Share }

pub view Workshop() {
  var shared: Draft? = none

  task show_cursor {
    if builder.was_tried {
      plan.go_to(builder.cursor)
    } else {
      Window.scroll_into_view(plan.id_of(builder.cursor))
    }
  }

  <section class="workshop">
    <header>
      <button class="ghost" on.click={game.wait_at(game.classic)}>
        <Icon name={icons.arrow_left}/>"Courses"
      </button>
      <h1 tabindex="-1" autofocus={not builder.was_tried}>"Build a course"</h1>
      if builder.kept is some(kept) { <Settings draft={kept.draft}/> }
    </header>
    if builder.kept is some(kept) {
      <Preview design={kept.draft.design} marked={builder.marked}/>
      <Plan
        design={kept.draft.design}
        cursor={builder.cursor}
        marked={builder.marked}
        on.press={builder.apply(builder.tool, value)}
        on.move={builder.move_to(value)}
        on.apply={builder.apply(value, builder.cursor)}
      />
      if builder.refusal is some(reason) {
        <p role="alert" class="refusal">
          "A trial can't start on {builder.cursor.name()}. {reason}"
        </p>
      }
      <Tools/>
      <footer>
        <Ruling/>
        if kept.best is some(best) {
          <p class="best">"Best {best.applause.with_commas()}"</p>
        }
        <div class="row">
          <button class="primary" disabled={builder.ready is none} on.click={builder.dance()}>
            "Dance it"
          </button>
          <button disabled={builder.ready is none} on.click={builder.watch()}>"Watch it"</button>
          <button disabled={builder.ready is none} on.click={@shared = kept.draft}>"Share"</button>
        </div>
      </footer>
    } else {
      <p role="alert">"This course has been deleted in another tab."</p>
    }
    if @shared is some(draft) { <Share draft={draft} on.close={@shared = none}/> }
  </section>
}

view Settings(draft: Draft) {
  <label class="name">
    "Name"
    <input
      value={builder.bad_name else draft.name}
      autocomplete="off"
      aria-invalid={builder.bad_name is not none}
      on.input={builder.rename(value)}
      on.blur={builder.stop_typing()}
    />
  </label>
  <div class="drum" role="group" aria-label="Drum">
    <span aria-hidden="true">"Drum"</span>
    <div class="segmented">
      for drum in Drum.all {
        <button aria-pressed={drum == draft.design.drum} on.click={builder.set_drum(drum)}>
          {drum.label}
        </button>
      }
    </div>
  </div>
  if builder.bad_name is not none {
    <p role="alert">
      "A name has 1 to {longest_name} characters, so it's still called “{draft.name}”."
    </p>
  }
}

view Tools() {
  <div class="tools" role="group" aria-label="Tools">
    for level in 0..=highest_level {
      <ToolButton tool={:height(level)} aria-label="Height {level}">{level}</ToolButton>
    }
    <ToolButton tool={:envelope}><Icon name={icons.mail}/>"Envelope"</ToolButton>
    <ToolButton tool={:erase}><Icon name={icons.eraser}/>"Erase"</ToolButton>
    <ToolButton tool={:trial}><Icon name={icons.play}/>"Try from here"</ToolButton>

    // These aren't `disabled`, since the last Undo would then drop the focus.
    <div class="row">
      <button aria-disabled={not builder.can_undo} on.click={builder.undo()}>
        <Icon name={icons.undo_2}/>"Undo"
      </button>
      <button aria-disabled={not builder.can_redo} on.click={builder.redo()}>
        <Icon name={icons.redo_2}/>"Redo"
      </button>
    </div>
    <small>
      if builder.tool == :trial {
        "Press the pole to start from."
      } else {
        "Choose a height, and press a spot."
      }
      <span class="key-hint">
        " Or in the plan, use the arrows, 0 to 9, E for an envelope, Delete, and T to try from there."
      </span>
    </small>
  </div>
}

view ToolButton(tool: Tool, children: view(), ...button) {
  <button aria-pressed={tool == builder.tool} on.click={builder.choose(tool)} ...>
    children()
  </button>
}

view Ruling() {
  <div class="ruling">
    <p role="status" class="verdict">
      match builder.verdict {
        none => "Checking…"
        some(:ready(_)) => <strong class="is-ready">"Ready"</strong>
        some(:faulty(fault, _)) => <span class="is-faulty">{fault.text}</span>
      }
    </p>
    if builder.ready?.charted.course.thresholds is some([second, third]) {
      <small class="thresholds">
        "Two stars take {second.with_commas()}, and three take {third.with_commas()}."
      </small>
    }
    if builder.marked.first() is some(first) {
      <button on.click={plan.go_to(first)}>"Go to {first.name()}"</button>
    }
  </div>
}
