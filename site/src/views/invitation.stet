// What a link to a course opens. Nothing is saved until the player keeps it.
import router
import widgets/dialog { AlertDialog }
import ../builder
import ../game
import ../judging
import ../library
import ../rules/design { Spot }
import ../rules/link
import ../rules/shelf { Draft, Keeping }
import ./built_courses { no_room, summary }
import ./plan { Plan }
import ./preview { Preview }

type Offer = checking | refused(reason: Text) | ready(Draft)

fn close() { router.replace("/") }

pub view Invitation(fragment: Text) {
  var offer = Offer.checking

  task check {
    game.wait_at(game.classic)
    draft = link.read(fragment) else {
      @offer = :refused("It's cut short or damaged. Ask for the whole link again.")
      return
    }

    @offer = match await judging.verdict_on(draft.design) {
      :ready(_) => :ready(draft)
      :faulty(fault, _) => :refused("Its course isn't ready. {fault.text}")
    }
  }

  <AlertDialog class="errand invitation" aria-label="A shared course" on.close={close()}>
    match @offer {
      :checking => <p role="status">"Checking the course…"</p>
      :refused(reason) => {
        <h2>"This link can't be opened"</h2>
        <p role="alert">{reason}</p>
        <div class="row"><button class="primary" autofocus on.click={close()}>"Close"</button></div>
      }
      :ready(draft) => <SharedCourse draft={draft}/>
    }
  </AlertDialog>
}

view SharedCourse(draft: Draft) {
  var cursor = Spot { lane: :middle, column: 0 }
  var keeping: Keeping? = none

  fn open(id: Int) {
    close()
    builder.open(id)
  }

  <h2>{draft.name}</h2>
  <p>"{summary(draft.design)}. Someone has shared this course with you."</p>
  <Preview design={draft.design}/>
  <Plan design={draft.design} cursor={@cursor} marked={[]} on.move={@cursor = value}/>
  <div class="row">
    if @keeping is some(:added(id) | :already_kept(id)) {
      <button class="primary" autofocus on.click={open(id)}>"Open it"</button>
    } else {
      <button class="primary" autofocus on.click={@keeping = library.keep(draft)}>"Keep it"</button>
    }
    <button on.click={close()}>"Close"</button>
    <span role="status">
      match @keeping {
        none => {}
        some(:added(_)) => "It's kept with your courses."
        some(:already_kept(_)) => "You already have this course."
        some(:no_room) => "{no_room}"
      }
    </span>
  </div>
}
