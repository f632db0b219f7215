// The shelf of built courses, which is kept in the browser.
import storage
import ./rules/shelf { Draft, Kept, Shelf }

live saved = storage.slot("courses", Shelf())

pub live shelf = @saved.value

pub fn add(draft: Draft) -> Int? { @saved.change(it => it.add(draft)) }

// The course as it's saved now, even if another tab has only just changed it.
pub fn newest(id: Int) -> Kept? {
  @saved.read_again()
  @saved.value.courses.get(id)
}

pub fn revise(id: Int, next: Kept) { @saved.change(it => it.revise(id, next)) }
