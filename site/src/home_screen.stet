// The first screen lists the exercises that someone has set or joined.
import router
import ../../src/account
import ../../src/enrollment
import ../../src/exercises
import ../../src/state { Stage }
import ./layout { Field, Shell }
import ./words { StageBadge }

// An instructor's link fills in `code`.
view HomeScreen(code: Text = "") at "/" in Shell {
  live is_staff = await Server.account.is_staff()
  live joined = await Server.enrollment.list()

  <header>
    <h1>"Your exercises"</h1>
    if @is_staff { <a class="button primary" href="/new">"New exercise"</a> }
  </header>
  if @is_staff {
    <SetExercises/>
    <h2>"Taking part"</h2>
  }
  <JoinForm code={code} is_main={not @is_staff}/>
  <ul class="card-grid">
    for exercise in @joined {
      <li>
        <a class="card exercise-card" href="/exercises/{exercise.id}">
          <Summary
            title={exercise.title}
            stage={exercise.stage}
            detail="Set by {exercise.instructor}"
          />
        </a>
      </li>
    }
  </ul>
}

view SetExercises() {
  live listed = Server.exercises.list()

  all = @listed else return

  if all.is_empty() { <p class="empty">"You haven't set an exercise yet."</p> }
  <ul class="card-grid">
    for exercise in all {
      students = exercise.student_count.with_noun("student", "students")
      <li>
        <a class="card exercise-card" href="/teach/{exercise.id}">
          <Summary title={exercise.title} stage={exercise.stage} detail={students}/>
        </a>
      </li>
    }
  </ul>
}

view Summary(title: Str, stage: Stage, detail: Str) {
  <div><StageBadge stage={stage}/></div>
  <h3>{title}</h3>
  <p class="muted">{detail}</p>
}

view JoinForm(code: Str, is_main: Bool) {
  // allow(unchecked-edit): the code comes from a link, and joining replaces nothing.
  <form
    class="card join-form"
    on.submit={
      id = await Server.enrollment.join(form)
      form.reset()
      router.push("/exercises/{id}")
    }
  >
    <p>
      "Your instructor has a code for each exercise. Enter it here, and they'll put you in a team."
    </p>
    <Field
      label="Exercise code"
      name="code"
      value={code}
      placeholder="XXXX-XXXX"
      autocomplete="off"
      required
    />
    <button class.primary={is_main}>"Join"</button>
  </form>
}
