// The screens where an instructor sets an exercise, or revises one that hasn't started.
import drafts
import editing { Draft }
import router
import ../../share/grid { Point }
import ../../share/setup { Plan }
import ../../src/account
import ../../src/exercises
import ./layout { Shell }
import ./plan_editor { PlanEditor }
import ./scatter
import ./sketch { Sketch }

view NewExerciseScreen() at "/new" in Shell {
  live is_staff = await Server.account.is_staff()
  var suggestion: Plan? = none

  task suggest { @suggestion = scatter.first_plan() }

  <title>"New exercise"</title>
  if @is_staff {
    <h1>"New exercise"</h1>
    if @suggestion is some(start) { <NewPlanForm start={start}/> }
  } else {
    <h1>"Only an instructor can set an exercise."</h1>
  }
}

// The last class has seen the old epicenter, so a copy gets a new one.
view CopyScreen(id: Text) at "/teach/{id}/copy" in Shell {
  live original = await Server.exercises.plan(id)
  var suggestion: Plan? = none

  task suggest {
    @suggestion = Plan { ..@original, epicenter: scatter.epicenter_after(@original) }
  }

  <title>"New exercise"</title>
  <header>
    <hgroup>
      <h1>"New exercise"</h1>
      <p>"This has the stations and rule of {@original.setup.title}, and a new epicenter."</p>
    </hgroup>
  </header>
  if @suggestion is some(start) {
    <NewPlanForm start={start} last_epicenter={@original.epicenter}/>
  }
}

// `last_epicenter` is the epicenter or star of an exercise that's being used again. This can't
// share its <form> with ReviseScreen, since a form's draft has to be declared in the form's own
// view.
view NewPlanForm(start: Plan, last_epicenter: Point? = none) {
  var draft = Draft<Plan>.blank().preset((edit blank) => blank.set(start))

  <form
    edits={edit @draft}
    key={1}
    on.submit={
      id = await Server.exercises.create(form)
      router.push("/teach/{id}")
    }
  >
    <drafts.Autosave name="plan"/>
    <PlanEditor plan={edit @draft} save="Create exercise" on.cancel={router.push("/")}>
      if last_epicenter is some(last) and Sketch.of(@draft).rewards(last) {
        <p class="alert warning" role="status">
          "The epicenter is close to the last class's, so their answer could still earn marks."
        </p>
      }
    </PlanEditor>
  </form>
}

view ReviseScreen(id: Text) at "/teach/{id}/edit" in Shell {
  live plan = await Server.exercises.plan(id)
  var draft = Draft.of(@plan)

  <title>"Edit {@plan.setup.title}"</title>
  <h1>"Edit exercise"</h1>
  <form
    edits={edit @draft}
    key={id}
    on.submit={
      await Server.exercises.revise(id, form)
      router.push("/teach/{id}")
    }
  >
    <drafts.Autosave name="plan"/>
    <PlanEditor plan={edit @draft} save="Save changes" on.cancel={router.push("/teach/{id}")}/>
  </form>
}
