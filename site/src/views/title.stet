// The first screen.
import ../game

pub view Title() {
  <section class="panel">
    <h1>"The Lion's Back Legs"</h1>
    <button class="primary" autofocus on.click={game.begin(game.show.course)}>
      "Begin the dance"
    </button>
  </section>
}
