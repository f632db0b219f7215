// The shelf of built courses, which is kept in the browser.
import storage
import ./rules/review { Best }
import ./rules/shelf { Draft, Keeping, Kept, Shelf }
import ./rules/show { Show }

live saved = storage.slot("courses", Shelf())

pub live shelf = @saved.value

pub fn add(draft: Draft) -> Int? { @saved.change(it => it.add(draft)) }
pub fn keep(draft: Draft) -> Keeping { @saved.change(it => it.keep(draft)) }

// The course as it's saved now, even if another tab has only just changed it.
pub fn newest(id: Int) -> Kept? {
  @saved.read_again()
  @saved.value.courses.get(id)
}

pub fn revise(id: Int, next: Kept) { @saved.change(it => it.revise(id, next)) }

pub fn enter(id: Int, show: Show) {
  entry = Best.of(show) else return
  danced = show.course.design
  @saved.change(it => it.enter(id, danced, entry))
}

pub fn remove(id: Int) { @saved.change(it => it.remove(id)) }
