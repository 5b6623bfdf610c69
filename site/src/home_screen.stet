// The first screen lists the exercises that someone has set.
import ../../src/account
import ../../src/exercises
import ./layout { Shell }
import ./words { StageBadge }

view HomeScreen() at "/" in Shell {
  live is_staff = await Server.account.is_staff()

  <header>
    <h1>"Your exercises"</h1>
    if @is_staff { <a class="button primary" href="/new">"New exercise"</a> }
  </header>
  if @is_staff { <SetExercises/> }
}

view SetExercises() {
  live listed = Server.exercises.list()

  if @listed is some(all) {
    if all.is_empty() { <p class="empty">"You haven't set an exercise yet."</p> }
    <ul class="list">
      for exercise in all {
        <li>
          <a href="/teach/{exercise.id}/edit">{exercise.title}</a>
          <StageBadge stage={exercise.stage}/>
        </li>
      }
    </ul>
  }
}
