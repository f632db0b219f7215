// The first screen.
import ../game
import ../records
import ../rules/course { Classic }
import ./built_courses { BuiltCourses }
import ./scorecard { StarRow }

pub view Title() {
  <section class="panel">
    <h1>"The Lion's Back Legs"</h1>
    <p>
      "You are the head. Under the cloth, a partner who can hardly see has to find footing behind you. "
      "Cross the poles together, and take the lettuce before the music ends."
    </p>
    <ul class="tips">
      <li><b>"Leap on the drumbeat"</b> " with Space and the arrows, or by pressing a pole."</li>
      <li><b>"Keep it steady"</b> " to earn lifts and longer leaps."</li>
      <li><b>"Blink, peer and hesitate"</b> " to win the crowd."</li>
    </ul>
    <div class="courses" role="group" aria-label="Course">
      for course in Classic.all { <CourseButton course={course}/> }
    </div>
    <BuiltCourses/>
    <div class="row opening">
      <button class="primary" autofocus on.click={game.begin_classic(game.classic)}>
        "Begin the dance"
      </button>
      <button on.click={game.pause()}>"How to dance"</button>
    </div>
  </section>
}

view CourseButton(course: Classic) {
  live best = records.best_on(course)

  <button class="plain" aria-pressed={course == game.classic} on.click={game.wait_at(course)}>
    <b>{course.title}</b>
    <StarRow stars={@best?.stars else 0}/>
    <small>{course.blurb}</small>
    if @best is some(best) {
      <small class="best">"Best {best.applause.with_commas()}"</small>
    }
  </button>
}
