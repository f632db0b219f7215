// The judges' card, beside the replay.
import icons { Icon }
import extra/data_table
import ../game
import ../replay
import ../rules/course { Classic, Course }
import ../rules/design { Spot }
import ../rules/review { Line, Stars }

table headline(stars: Stars) -> Str {
  0    => "The music ran out"
  1    => "The lettuce is won"
  2    => "A spirited lion"
  else => "King of the lions"
}

table trial_headline(is_won: Bool) -> Str {
  true  => "The trial is won"
  false => "The trial ran out of music"
}

fn next_goal(course: Course, stars: Stars) -> Text {
  if stars == 0 {
    return "To take the lettuce, stand on the last pole and ask for a lift."
  }

  needed = course.thresholds.get(stars - 1) else return "The two of you danced as one."
  "The next star takes {needed.with_commas()}. Blink, peer and hesitate before a long leap or a lift."
}

pub view StarRow(stars: Stars) {
  <span class="stars" role="img" aria-label="{stars} of 3 stars">
    for star in 1..=3 {
      <span class.lit={star <= stars}><Icon name={icons.star}/></span>
    }
  </span>
}

pub view Scorecard() {
  live course = game.classic
  live is_trial = game.on_stage is :trial(_)
  live first_spot = Spot.of(game.show.layout.start.head)
  live stars = review.stars(game.show)
  live lines = review.lines(game.show.crowd)

  <section class="panel scorecard" class.away={not replay.shows_card}>
    // The heading takes the focus, since a last press of Space would set off a button.
    <h1 tabindex="-1" autofocus>
      if @is_trial { {trial_headline(game.show.has_lettuce())} } else { {headline(@stars)} }
    </h1>
    <p class="total">
      <strong>"{@lines.sum(it => it.applause).with_commas()} applause"</strong>
      if not @is_trial { <StarRow stars={@stars}/> }
    </p>
    <Feats lines={@lines}/>
    <p class="goal">
      match game.on_stage {
        :showpiece(_, _) => "This is the game's own dance, and sets no record."
        :trial(_) => "This was a trial from {@first_spot.name()}, and sets no record."
        :classic | :built(_, _) => "{next_goal(game.show.course, @stars)}"
      }
    </p>
    <div class="row">
      <button class="primary" on.click={game.start_over()}>
        if game.on_stage is :showpiece(_, _) { "Dance it" } else { "Dance again" }
      </button>
      if game.on_stage is not :classic {
        <button on.click={game.go_to_builder()}>"Back to the builder"</button>
      } else if @stars > 0 and Classic.all.get(Int(@course) + 1) is some(next) {
        <button on.click={game.begin_classic(next)}>"Next course"</button>
      }
      <button class="ghost" on.click={game.wait_at(@course)}>"Courses"</button>
    </div>
  </section>
}

view Feats(lines: List<Line>) {
  live columns = [
    data_table.column("feat", "Feat", sortable: false),
    data_table.column("times", "Times", sortable: false, numeric: true),
    data_table.column("applause", "Applause", sortable: false, numeric: true),
  ]
  live table = data_table.table(lines, line => line.feat, @columns)

  <data_table.Table
    table={@table}
    label="Applause for each feat"
    empty="The crowd had nothing to cheer."
    cards={false}
  />
}
