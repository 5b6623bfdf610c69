import calls { Seen }
import sim
import tasks
import server/scenarios
import ../share/grid { at }
import ./account { joined }
import ./classroom { running_class, six }
import ./enrollment
import ./exercises
import ./main { play }
import ./seating
import ./worksheet

with scenarios

test "a redo can save the team's mark, but not its sender's" {
  play(() => {
    class = running_class()
    class.send_distances([("Ann", 50), ("Bo", 80), ("Cy", 68)])
    class.ask_redo("Ann", 1)
    class.send_redo("Bo", 1, 100)
    class.name_location("Cy", at(83, 114))
    expect class.outcome("Bo") is none

    class.close()
    outcomes = ["Ann", "Bo", "Cy"].filter_map(name => class.outcome(name))
    expect outcomes.map(it => it.calculation?.mark else :missing) == [:full, :zero, :half]
    expect outcomes.all(it => it.location?.mark == :full and it.epicenter == at(80, 110))

    team = copy class.markbook().teams[0]
    expect team.members.map(it => it.calculation?.mark else :missing) == [:full, :zero, :half]
    expect team.location?.error == 5 and team.members[1].redone == 100
  })
}

test "nothing changes in an exercise that has closed" {
  play(() => {
    var class = running_class(six)
    class.send_distances([("Ann", 50), ("Bo", 80), ("Cy", 65)])
    class.ask_redo("Ann", 1)
    for name in ["Gus", "Hal", "Ida"] { _ = class.admit(name) }
    class.close()

    closed = "This exercise has closed."
    expect class.send_distance("Di", 50) fails e and e.message == closed
    expect class.send_redo("Bo", 1, 100) fails e and e.message == closed
    expect class.ask_redo("Di", 1) fails e and e.message == closed
    expect class.name_location("Ann", at(80, 110)) fails e and e.message == closed
    expect class.assign(2, 0, "Gus") fails e and e.message == closed
    expect class.deal() fails e and e.message == closed
    expect class.ines.send(Server.seating.remove(class.id, class.id_of("Gus"))) fails e
      and e.message == closed
    expect class.start() fails e and e.kind is :invalid
    expect class.ines.send(Server.exercises.delete(class.id)) fails e and e.kind is :invalid
    expect joined("Jo").send(Server.enrollment.join(class.roster().code)) fails e
      and e.message == "That exercise has closed."
  })
}

test "only its instructor closes an exercise, and only once it has started" {
  play(() => {
    class = classroom.waiting_class(["Ann"])
    expect class.close() fails e and e.message == "This exercise hasn't started yet."
    expect class.student("Ann").send(Server.exercises.close(class.id)) fails e
      and e.kind is :forbidden
    expect account.signed_in("admin").send(Server.exercises.close(class.id)) fails e
      and e.kind is :not_found
  })
}

test "a location that's sent as the exercise closes is either marked or refused" (
  _order: sim.Seed,
) {
  set_time_limit(2m)
  play(() => {
    class = running_class()
    class.send_distances([("Ann", 50), ("Bo", 100), ("Cy", 65)])
    simulate(only: [], () => {
      (named, _) = tasks.all(
        () => class.student("Ann")
          .post_call(Server.worksheet.name_location(class.id, Seen.of(none), at(80, 110))),
        () => class.close(),
      )

      was_refused = named.contains("This exercise has closed.")
      expect class.outcome("Ann")?.location?.mark == if was_refused { :missing } else { :full }
    })
  })
}
