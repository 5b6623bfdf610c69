// Each test plays a scene twice, changing only a secret, and fails if any route then sends an
// outsider something different.
import calls { Edit, Seen }
import server/scenarios { anonymous }
import server/two_worlds
import ../share/grid { at }
import ../share/setup { per_team_plan, sample_plan }
import ./account { signed_in }
import ./classroom { practiced_class, running_class, six, waiting_class }
import ./exercises
import ./main { play }
import ./seating
import ./worksheet

with scenarios

test "a student can't tell two epicenters apart if both give their own delay" {
  set_time_limit(10m)
  two_worlds.run(play, worlds => {
    var class = waiting_class(["Ann", "Bo", "Cy"])
    class.form_teams(["Ann", "Bo", "Cy"], 3)
    waiting = class.admit("Di")

    // Both are 50 km from Ann's station, and only the first fits her team's work.
    (first, second) = (sample_plan(epicenter: at(80, 110)), sample_plan(epicenter: at(10, 180)))
    _ = worlds.secretly_either(
      owner: class.ines,
      outsiders: [class.student("Ann"), waiting, signed_in("admin"), anonymous()],
      () => class.ines.post_call(Server.exercises.revise(class.id, Edit.of(first, first))),
      () => class.ines.post_call(Server.exercises.revise(class.id, Edit.of(first, second))),
    )

    class.start()
    class.send_distances([("Ann", 50), ("Bo", 80), ("Cy", 65)])
    class.ask_redo("Ann", 0)
    class.name_location("Ann", at(80, 110))
  })
}

test "a teammate's distance is hidden while another is still out" {
  set_time_limit(10m)
  two_worlds.run(play, worlds => {
    class = practiced_class(["Bo", "Ann", "Cy"]).next_exercise(["Ann", "Bo", "Cy"])
    class.send_distance("Bo", 100)
    ann = class.student("Ann")
    _ = worlds.secretly_either(
      owner: ann,
      outsiders: [class.student("Bo")],
      () => ann.post_call(Server.worksheet.send_distance(class.id, 0, 6.25, 50)),
      () => ann.post_call(Server.worksheet.send_distance(class.id, 0, 6.25, 70)),
    )

    // A refusal mustn't give it away either.
    bo = class.student("Bo")
    _ = bo.post_call(Server.worksheet.send_distance(class.id, 0, 6.25, 50))
    _ = bo.post_call(Server.worksheet.correct_distance(class.id, 0, 50))
    _ = bo.post_call(Server.worksheet.ask_redo(class.id, 0))
    _ = bo.post_call(Server.worksheet.name_location(class.id, Seen.of(none), at(80, 110)))
  })
}

test "a teammate can't tell that a distance was corrected, or from what" {
  set_time_limit(10m)
  is_closed = each(false, true)
  two_worlds.run(play, worlds => {
    class = practiced_class(["Ann", "Bo", "Cy"]).next_exercise(["Ann", "Bo", "Cy"])
    (ann, bo) = (class.student("Ann"), class.student("Bo"))
    class.send_distance("Ann", 50)
    _ = worlds.secretly_either(
      owner: bo,
      outsiders: [ann],
      () => bo.post_call(Server.worksheet.send_distance(class.id, 1, 12.5, 80)),
      () => {
        class.send_distance("Bo", 17.3)
        class.correct("Bo", 800)
        bo.post_call(Server.worksheet.correct_distance(class.id, 1, 80))
      },
    )

    _ = ann.post_call(Server.worksheet.correct_distance(class.id, 1, 80))
    class.send_distance("Cy", 65)
    class.ask_redo("Ann", 1)
    class.send_redo("Bo", 1, 100)
    if is_closed { class.close() }
  })
}

test "another team's work stays hidden, even after the exercise closes" {
  set_time_limit(10m)
  is_closed = each(false, true)
  two_worlds.run(play, worlds => {
    class = running_class(six)
    class.send_distances([("Bo", 100), ("Cy", 65), ("Di", 500)])
    class.correct("Di", 50)
    class.send_distances([("Ed", 100), ("Flo", 65)])
    ann = class.student("Ann")
    _ = worlds.secretly(owner: ann, outsiders: [class.student("Di")], () => {
      class.send_distance("Ann", 50)
      class.ask_redo("Ann", 1)
      ann.post_call(Server.worksheet.name_location(class.id, Seen.of(none), at(80, 110)))
    })

    class.ask_redo("Di", 0)
    class.send_redo("Di", 0, 51)
    if is_closed { class.close() }
  })
}

test "the star and the spread stay hidden from a student with no station, even after the close" {
  set_time_limit(10m)
  is_closed = each(false, true)
  two_worlds.run(play, worlds => {
    (first, second) = (per_team_plan(), per_team_plan(spread: 30, star: at(100, 90)))
    var class = waiting_class(["Ann", "Bo", "Cy"], plan: first)
    class.form_teams(["Ann", "Bo", "Cy"], 3)
    outsiders = [class.admit("Gus"), signed_in("admin")]
    _ = worlds.secretly_either(
      owner: class.ines,
      outsiders: outsiders,
      () => class.ines.post_call(Server.exercises.revise(class.id, Edit.of(first, first))),
      () => class.ines.post_call(Server.exercises.revise(class.id, Edit.of(first, second))),
    )

    class.start()

    // The test can't make up arguments for these.
    for outsider in outsiders {
      _ = outsider.post_call(Server.worksheet.send_distance(class.id, 0, 6.25, 50))
      _ = outsider.post_call(Server.worksheet.correct_distance(class.id, 0, 50))
      _ = outsider.post_call(Server.worksheet.ask_redo(class.id, 0))
      _ = outsider.post_call(Server.worksheet.send_redo(class.id, 0, 50))
      _ = outsider.post_call(Server.worksheet.name_location(class.id, Seen.of(none), at(80, 110)))
    }

    if is_closed { class.close() }
  })
}

test "another team's own epicenter stays hidden, even after the close" {
  set_time_limit(10m)
  is_closed = each(false, true)
  two_worlds.run(play, worlds => {
    class = running_class(six, plan: per_team_plan())

    // Team 2 draws afresh in one world.
    _ = worlds.secretly(owner: class.ines, outsiders: [class.student("Ann")], () => {
      for station in 0..3 { class.assign(2, station, none) }
      class.ines.post_call(Server.seating.deal(class.id, 3))
    })

    class.send_right_distances(["Ann"])
    class.correct("Ann", 49)
    class.send_right_distances(["Bo", "Cy"])
    class.ask_redo("Ann", 0)
    class.send_redo("Ann", 0, 50)
    class.name_location("Ann", at(80, 110))

    // The test can't make up arguments for these.
    ann = class.student("Ann")
    _ = ann.post_call(Server.seating.clear(class.id))
    _ = ann.post_call(Server.seating.remove(class.id, class.id_of("Di")))
    if is_closed { class.close() }
  })
}
