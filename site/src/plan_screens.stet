// The screens where an instructor sets an exercise, or revises one that hasn't started.
import drafts
import editing { Draft }
import router
import ../../share/grid { Point }
import ../../share/setup { Plan }
import ../../src/account
import ../../src/exercises
import ./layout { Shell }
import ./plan_fields { PlanFields }
import ./scatter

view NewExerciseScreen() at "/new" in Shell {
  live is_staff = await Server.account.is_staff()
  var suggestion: Plan? = none

  task suggest { @suggestion = scatter.first_plan() }

  <title>"New exercise"</title>
  if @is_staff {
    <h1>"New exercise"</h1>
    if @suggestion is some(start) { <NewPlanForm start={start}/> }
  } else {
    <h1>"Only an instructor can set an exercise."</h1>
  }
}

// The last class has seen the old epicenter, so a copy gets a new one.
view CopyScreen(id: Text) at "/teach/{id}/copy" in Shell {
  live original = await Server.exercises.plan(id)
  var suggestion: Plan? = none

  task suggest {
    @suggestion = Plan { ..@original, epicenter: scatter.epicenter_after(@original) }
  }

  <title>"New exercise"</title>
  <header>
    <hgroup>
      <h1>"New exercise"</h1>
      <p>"This has the stations and rule of {@original.setup.title}, and a new epicenter."</p>
    </hgroup>
  </header>
  if @suggestion is some(start) {
    <NewPlanForm start={start} last_epicenter={@original.epicenter}/>
  }
}

view NewPlanForm(start: Plan, last_epicenter: Point? = none) {
  var draft = Draft<Plan>.blank().preset((edit blank) => blank.set(start))

  <form
    edits={edit @draft}
    key={1}
    on.submit={
      id = await Server.exercises.create(form)
      router.push("/teach/{id}")
    }
  >
    <drafts.Autosave name="plan"/>
    <PlanFields plan={edit @draft} last_epicenter={last_epicenter}/>
    <footer>
      <button class="primary">"Create exercise"</button>
      <button
        type="button"
        on.click={
          form.reset()
          router.push("/")
        }
      >
        "Cancel"
      </button>
    </footer>
  </form>
}

view ReviseScreen(id: Text) at "/teach/{id}/edit" in Shell {
  live plan = await Server.exercises.plan(id)
  var draft = Draft.of(@plan)

  <title>"Edit {@plan.setup.title}"</title>
  <h1>"Edit exercise"</h1>
  <form
    edits={edit @draft}
    key={id}
    on.submit={
      await Server.exercises.revise(id, form)
      router.push("/teach/{id}")
    }
  >
    <drafts.Autosave name="plan"/>
    <PlanFields plan={edit @draft}/>
    <footer>
      <button class="primary">"Save changes"</button>
      <button
        type="button"
        on.click={
          form.reset()
          router.push("/teach/{id}")
        }
      >
        "Cancel"
      </button>
    </footer>
  </form>
}
