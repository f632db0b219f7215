// The first screen's list of built courses, and the way to start another.
import icons { Icon }
import ../builder
import ../library
import ../rules/design { Design }
import ../rules/shelf { Draft, Kept }
import ./scorecard { StarRow }

pub view BuiltCourses() {
  <div class="courses built" role="group" aria-label="Your courses" tabindex="-1">
    <button class="build" on.click={builder.start_from(Draft { name: "My course" })}>
      <Icon name={icons.hammer}/>
      "Build a course"
    </button>
    for id, kept in library.shelf.courses key id { <BuiltCourse id={id} kept={kept}/> }
  </div>
}

pub fn summary(design: Design) -> Text {
  "A {design.drum.name} drum and {design.poles().size.with_noun("pole", "poles")}"
}

view BuiltCourse(id: Int, kept: Kept) {
  <div class="kept">
    <button class="plain" on.click={builder.open(id)}>
      <b>{kept.draft.name}</b>
      <StarRow stars={kept.best?.stars else 0}/>
      <small>{summary(kept.draft.design)}</small>
      if kept.best is some(best) {
        <small class="best">"Best {best.applause.with_commas()}"</small>
      }
    </button>
  </div>
}
