// The best winning show on each course, which is kept in the browser.
import json { Json }
import storage
import ./rules/course { Classic }
import ./rules/review { Best }
import ./rules/show { Show }

// The keys are the courses' names.
data Records { best: Map<Text, Best> = Map() }
Records is Json

live saved = storage.slot("records", Records {})

pub fn best_on(classic: Classic) -> Best? { @saved.value.best.get(classic.name) }

pub fn enter(classic: Classic, show: Show) {
  entry = Best.of(show) else return
  name = classic.name
  @saved.change(it => {
    if entry.applause > (it.best.get(name)?.applause else 0) { it.best[name] = entry }
  })
}
