// The first screen's list of built courses, and the way to start another.
import icons { Icon }
import widgets/dialog { Dialog }
import ../builder
import ../library
import ../rules/course { Classic }
import ../rules/design { Design }
import ../rules/shelf { Draft, Kept, copy_of, most_courses }
import ./scorecard { StarRow }

pub const no_room = "This browser already keeps {most_courses} courses, which is the most that it can. Delete one to make room."

pub view BuiltCourses() {
  var is_choosing = false
  var was_refused = false

  fn ask() {
    (@is_choosing, @was_refused) = (not library.shelf.is_full(), library.shelf.is_full())
  }

  // Another tab may have taken the last place since the question was asked.
  fn start_from(draft: Draft) {
    @is_choosing = false
    if library.add(draft) is some(id) { builder.open(id) } else { @was_refused = true }
  }

  <div class="courses built" role="group" aria-label="Your courses" tabindex="-1">
    <button class="build" on.click={ask()}><Icon name={icons.hammer}/>"Build a course"</button>
    if @was_refused and library.shelf.is_full() { <p role="alert">{no_room}</p> }
    for id, kept in library.shelf.courses key id { <BuiltCourse id={id} kept={kept}/> }
  </div>
  if @is_choosing {
    <Beginnings on.choose={start_from(value)} on.close={@is_choosing = false}/>
  }
}

view Beginnings(on.choose: Draft, on.close) {
  <Dialog class="errand" aria-label="Start a course" on.close={on.close()}>
    <h2>"Start a course"</h2>
    <div class="stack">
      <button class="primary" autofocus on.click={on.choose(Draft { name: "My course" })}>
        "Start afresh"
      </button>
      for classic in Classic.all {
        <button on.click={on.choose(copy_of(classic.title, classic.course().design))}>
          "Copy {classic.title}"
        </button>
      }
      for id, kept in library.shelf.courses key id {
        <button on.click={on.choose(copy_of(kept.draft.name, kept.draft.design))}>
          "Copy {kept.draft.name}"
        </button>
      }
      <button class="ghost" on.click={on.close()}>"Cancel"</button>
    </div>
  </Dialog>
}

pub fn summary(design: Design) -> Text {
  "A {design.drum.name} drum and {design.poles().size.with_noun("pole", "poles")}"
}

view BuiltCourse(id: Int, kept: Kept) {
  fn ask_to_delete() {
    is_sure = await dialog.confirm(
      "Delete “{kept.draft.name}”?",
      detail: "Its plan and its best will be gone for good.",
      accept: "Delete",
      is_destructive: true,
    )
    if is_sure { library.remove(id) }
  }

  <div class="kept">
    <button class="plain" on.click={builder.open(id)}>
      <b>{kept.draft.name}</b>
      <StarRow stars={kept.best?.stars else 0}/>
      <small>{summary(kept.draft.design)}</small>
      if kept.best is some(best) {
        <small class="best">"Best {best.applause.with_commas()}"</small>
      }
    </button>
    <button
      class="icon ghost"
      aria-label="Delete {kept.draft.name}"
      on.click={await ask_to_delete()}
    >
      <Icon name={icons.trash_2}/>
    </button>
  </div>
}
