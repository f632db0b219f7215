// The built courses that a browser keeps, and their bests.
import json { Json }
import ./design { Design }
import ./review { Best }

pub const most_courses = 20
pub const longest_name = 24

pub type Name = Text
  where it.char_count() <= longest_name and not it.is_blank(), "must be 1 to 24 characters"

// All that a player edits, which is also all that a link holds.
pub data Draft { name: Name, design: Design = Design {} }
pub Draft is Json

pub fn copy_of(name: Str, design: Design) -> Draft {
  var shortened = ""
  for letter in "Copy of {name}".chars {
    if shortened.char_count() < longest_name { shortened.push_char(letter) }
  }

  Draft { name: shortened, design }
}

pub data Kept { draft: Draft, best: Best? = none }
pub Kept is Json

// The keys are ids, and none is used twice.
pub type Shelf { pub readonly courses: Map<Int, Kept> = Map(), next_id: Int = 1 }
  claim @courses.size <= 20
  claim every id, _ in @courses { id < @next_id }

pub Shelf is Json

pub fn Shelf.new() -> Shelf { Shelf {} }

pub fn Shelf.is_full(self) -> Bool { @courses.size >= most_courses }

// Returns the new course's id, or none if there's no room.
pub fn Shelf.add(edit self, draft: Draft) -> Int? {
  claim (result is none) == (old @courses.size == 20)
  claim if result is some(id) {
    not (old @courses).has(id)
      and @courses.get(id) == Kept { draft, best: none }
      and @courses.size == old @courses.size + 1
  } else {
    identical(self, old self)
  }

  claim every id, kept in old @courses { @courses.get(id) == kept }

  if @is_full() { return none }
  @courses[@next_id] = Kept { draft }
  @next_id += 1
  @next_id - 1
}

pub type Keeping = added(id: Int) | already_kept(id: Int) | no_room

// Adds a course from a link, unless it's here already.
pub fn Shelf.keep(edit self, draft: Draft) -> Keeping {
  spec is_here = any _, kept in old @courses { kept.draft == draft }
  claim (result is :already_kept(_)) == is_here
  claim (result is :no_room) == (not is_here and old @courses.size == 20)
  claim if result is :added(id) {
    @courses.get(id) == Kept { draft, best: none } and @courses.size == old @courses.size + 1
  } else {
    identical(self, old self)
  }

  claim every id, kept in old @courses { @courses.get(id) == kept }

  for id, kept in @courses {
    if kept.draft == draft { return :already_kept(id) }
  }

  :added(@add(draft) else return :no_room)
}

pub fn Shelf.remove(edit self, id: Int) {
  claim not @courses.has(id)
  claim every other, kept in old @courses { other == id or @courses.get(other) == kept }

  @courses.retain((other, _) => other != id)
}

// A best belongs to a design. So the course keeps its best while its design stays the same, and
// otherwise gets the one that comes with the new draft, which is none unless this is an Undo or
// Redo.
pub fn Shelf.revise(edit self, id: Int, next: Kept) {
  claim if (old @courses).get(id) is some(before) {
    @courses.get(id) == Kept {
      draft: next.draft,
      best: if next.draft.design == before.draft.design { before.best } else { next.best },
    }
  } else {
    identical(self, old self)
  }

  claim every other, kept in old @courses { other == id or @courses.get(other) == kept }

  edit kept = @courses.get(id) else return
  if kept.draft.design != next.draft.design { kept.best = next.best }
  kept.draft = next.draft
}

// Another tab may have changed the course during the dance, which then sets no record.
pub fn Shelf.enter(edit self, id: Int, danced: Design, entry: Best) {
  claim every other, kept in old @courses {
    is_record =
      other == id and kept.draft.design == danced and entry.applause > (kept.best?.applause else 0)
    @courses.get(other) == if is_record { Kept { ..kept, best: entry } } else { kept }
  }

  edit kept = @courses.get(id) else return
  if kept.draft.design == danced and entry.applause > (kept.best?.applause else 0) {
    kept.best = entry
  }
}
