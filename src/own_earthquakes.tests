// Exercises in which each team has its own earthquake. Unless a scene says otherwise, team 1 is
// Ann, Bo and Cy, and team 2 is Di, Ed and Flo, at stations A, B and C.
import calls { Edit }
import sim
import tasks
import server/scenarios
import ../share/grid { at }
import ../share/setup { per_team_plan }
import ./classroom { Class, running_class, six, waiting_class }
import ./drawing { expect_fair }
import ./enrollment
import ./exercises
import ./main { play }
import ./seating

with scenarios

test "a team's delays and marks are for its own epicenter, and another's gets it no marks" {
  play(() => {
    class = running_class(six, plan: per_team_plan())
    [first, second] = class.epicenters() else panic("there are two teams")
    expect_fair([first, second], 60)
    for i, name in six {
      class.expect_delay(name, i % 3, if i < 3 { first } else { second })
    }

    class.send_right_distances(six)
    for name in ["Ann", "Di"] { class.name_location(name, first) }
    class.close()
    for i, name in six {
      outcome = class.outcome(name)
      expect outcome?.calculation?.error == 0 and outcome?.calculation?.mark == :full
      expect outcome?.epicenter == if i < 3 { first } else { second }
      expect outcome?.location?.mark == if i < 3 { :full } else { :zero }
    }

    teams = class.markbook().teams
    expect teams.all(team => team.members.all(it => it.calculation?.mark == :full))
    expect teams.filter_map(team => team.location?.mark) == [:full, :zero]
  })
}

test "a lecture's fifty epicenters are fair, outlast a restart and aren't drawn again" {
  set_time_limit(10m)
  play(() => {
    names = List.filled_by(150, i => "S{i}")
    class = waiting_class(names.map(name => name[..]), plan: per_team_plan(spread: 80))
    next = Class {
      ..class,
      id: class.ines.send(Server.exercises.create(per_team_plan(spread: 80))),
    }

    code = next.roster().code
    for _, student in class.students { _ = student.send(Server.enrollment.join(code)) }
    for exercise in [copy class, copy next] {
      exercise.deal()
      exercise.start()
      expect exercise.epicenters().size == 50
      expect_fair(exercise.epicenters(), 80)
    }

    drawn = class.epicenters()
    expect next.epicenters().count(place => drawn.has(place)) <= 1
    scenarios.kill()
    scenarios.start([])
    expect class.epicenters() == drawn
  })
}

test "a start that finds no room changes nothing, and a wider spread lets it through" {
  play(() => {
    (narrow, wide) = (per_team_plan(spread: 4), per_team_plan(spread: 60.5))
    class = waiting_class(six, plan: narrow)
    class.form_teams(six, 3)
    expect class.start() fails e
      and e.message
        == "There isn't room to give every team its own earthquake. Try a wider spread, a smaller location tolerance or fewer teams."
    expect class.roster().stage == :preparing and class.epicenters() == []
    expect six.all(name => class.assignment(name).delay is none)
    expect class.markbook().teams.all(team => team.members.all(it => it.calculation is none))

    _ = class.ines.send(Server.exercises.revise(class.id, Edit.of(narrow, wide)))
    class.start()
    expect class.epicenters().size == 2
    expect class.ines.send(Server.exercises.revise(class.id, Edit.of(wide, narrow))) fails e
      and e.message == "This exercise has started, so it can't be changed."
    expect class.plan() == wide
  })
}

test "the star is checked as an epicenter" {
  play(() => {
    class = waiting_class([])
    expect class.ines.send(Server.exercises.create(per_team_plan(star: at(50, 150)))) fails e
      and e.message.starts_with("Station A is so near")
  })
}

test "latecomers that there's no room for go on waiting, and can join a team's earthquake" {
  play(() => {
    var class = running_class(plan: per_team_plan(spread: 4))
    (drawn, delay) = (class.epicenters(), class.assignment("Ann").delay)
    for name in six[3..] { _ = class.admit(name) }
    expect class.deal() fails e
      and e.message
        == "There isn't room to give every new team its own earthquake. Try larger teams, or give these students free stations."
    expect class.roster().waiting.map(it => it.name) == ["Di", "Ed", "Flo"]

    class.assign(1, 3, "Di")
    class.expect_delay("Di", 3, drawn[0])
    expect class.assignment("Ann").delay == delay and class.epicenters() == drawn
  })
}

test "a team keeps its earthquake until it's removed, and a new one with its number draws afresh" {
  play(() => {
    class = running_class(six, plan: per_team_plan())
    drawn = class.epicenters()
    for station in 0..2 { class.assign(2, station, none) }
    expect class.epicenters() == drawn

    class.assign(2, 2, none)
    class.deal()
    [first, second] = class.epicenters() else panic("there are two teams")
    expect class.assignment("Di").team == 2 and first == drawn[0] and second != drawn[1]
    expect_fair([first, second], 60)
    class.expect_delay("Di", class.assignment("Di").station, second)
  })
}

test "a removed team's earthquake leaves room for another" {
  play(() => {
    class = running_class(plan: per_team_plan(spread: 4))
    for station in 0..3 { class.assign(1, station, none) }
    class.deal()
    expect class.epicenters().size == 1
  })
}

test "a team that's dealt as the exercise starts twice gets one earthquake" (_order: sim.Seed) {
  set_time_limit(5m)
  play(() => {
    var class = waiting_class(six[..3], plan: per_team_plan(spread: 20))
    class.form_teams(six[..3], 3)
    for name in six[3..] { _ = class.admit(name) }
    simulate(only: [], () => {
      replies = tasks.map_index(4, i => if i % 2 == 0 {
        class.ines.post_call(Server.exercises.start(class.id))
      } else {
        class.ines.post_call(Server.seating.deal(class.id, 3))
      })

      expect replies.count(reply => reply.status() < 300) == 2
      expect replies.count(reply => reply.contains("no need to start it again")) == 1
      expect replies.count(reply => reply.contains("It takes three waiting students")) == 1
      drawn = class.epicenters()
      expect drawn.size == 2
      expect_fair(drawn, 20)
      class.expect_delay("Di", class.assignment("Di").station, drawn[1])
    })
  })
}
