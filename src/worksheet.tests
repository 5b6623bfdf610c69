import sim
import tasks
import server/scenarios { anonymous, kill, start }
import ../share/grid { at }
import ./account { joined }
import ./classroom { running_class, six, waiting_class }
import ./main { play }

with scenarios

test "each member gets their own station's delay, once the exercise starts" {
  play(() => {
    names = ["Ann", "Bo", "Cy"]
    class = waiting_class(names)
    class.form_teams(names, 3)
    expect class.assignment("Ann").delay is none
    expect class.send_distance("Ann", 50) fails e
      and e.message == "This exercise hasn't started yet."

    class.start()
    expect names.map(name => class.assignment(name).delay else 0) == [6.25, 12.5, 8.13]
  })
}

test "nobody but a station's owner can enter its distance" {
  play(() => {
    var class = running_class()
    for_station_a = Server.worksheet.send_distance(class.id, 0, 6.25, 1)
    expect class.student("Bo").send(for_station_a) fails e and e.kind is :forbidden
    expect class.admit("Di").send(for_station_a) fails e
      and e.message == "You have no station in this exercise, so ask your instructor for one."
    expect class.ines.send(for_station_a) fails e and e.kind is :not_found
    expect joined("Ed").send(for_station_a) fails e and e.kind is :not_found
    expect anonymous().send(for_station_a) fails e and e.kind is :signed_out
    expect class.assignment("Ann").first is none
  })
}

test "a team sees its circles when its own last distance is in, whatever other teams do" {
  play(() => {
    class = running_class(six)
    class.send_distances([("Ann", 50), ("Bo", 80), ("Di", 1)])
    expect class.assignment("Ann").board is none
    expect class.ask_redo("Ann", 1) fails _
    expect class.name_location("Ann", at(80, 110)) fails _

    class.send_distance("Cy", 65)
    expect class.radii("Ann") == [50, 80, 65]
    expect class.assignment("Di").board is none
  })
}

// A scene is long, so `simulate` alone tries few orders. Each seed gives it another.
test "a team gets one redo when all of its members ask at once" (_order: sim.Seed) {
  set_time_limit(2m)
  play(() => {
    class = running_class()
    class.send_distances([("Ann", 50), ("Bo", 80), ("Cy", 65)])
    names = ["Ann", "Bo", "Cy"]
    simulate(only: [], () => {
      replies = tasks.map_index(
        3,
        i => class.student(names[i]).post_call(Server.worksheet.ask_redo(class.id, i)),
      )
      expect replies.count(reply => reply.contains("already used its one redo")) == 2
      winner = replies.find_where(reply => reply.status() < 300) else panic("one is granted")
      redo = class.assignment("Ann").board?.redo
      expect redo?.station == winner and redo?.asked_by == names[winner]
    })
  })
}

test "of two distances that a student sends at once, one is kept and the other is refused" (
  _order: sim.Seed,
) {
  set_time_limit(2m)
  play(() => {
    class = running_class()
    simulate(only: [], () => {
      replies = tasks.map_index(
        2,
        i => class.student("Ann")
          .post_call(Server.worksheet.send_distance(class.id, 0, 6.25, Km(50 + i))),
      )
      expect replies.count(reply => reply.contains("You've already sent")) == 1
      winner = replies.find_where(reply => reply.status() < 300) else panic("one is kept")
      expect class.assignment("Ann").first == Km(50 + winner)
    })
  })
}

test "a redo outlasts a restart, and isn't granted again" {
  play(() => {
    class = running_class()
    class.send_distances([("Ann", 50), ("Bo", 80), ("Cy", 65)])
    retrying = class.student("Ann").with_header("idempotency-key", "k1")
    retrying.send(Server.worksheet.ask_redo(class.id, 1))
    kill()
    start([])
    retrying.send(Server.worksheet.ask_redo(class.id, 1))
    expect class.ask_redo("Cy", 0) fails _

    class.send_redo("Bo", 1, 100)
    expect class.radii("Cy") == [50, 100, 65] and class.assignment("Bo").first == 80
  })
}

test "a location can be moved, but not unseen or off the grid" {
  play(() => {
    class = running_class()
    class.send_distances([("Ann", 50), ("Bo", 100), ("Cy", 65)])
    class.name_location("Ann", at(70, 100))
    unseen = Server.worksheet.name_location(class.id, Seen.of(none), at(1, 1))
    expect class.student("Bo").send(unseen) fails e and e.message.starts_with("A teammate has just")
    expect class.name_location("Bo", at(80, 200.1)) fails e
      and e.message == "That location is off the grid."
    class.name_location("Bo", at(80, 110))
    expect class.assignment("Cy").board?.location
      == board.Location { point: at(80, 110), named_by: "Bo" }
  })
}

test "an absent student's station goes to a latecomer, and a sent one stays put" {
  play(() => {
    var class = running_class()
    class.send_distances([("Ann", 50), ("Bo", 100)])
    for name in ["Di", "Ed"] { _ = class.admit(name) }
    expect class.assign(1, 0, "Di") fails e and e.message.contains("stays with its owner")
    class.assign(1, 2, "Di")
    expect class.assignment("Ann").board is none
    expect class.student("Cy").send(Server.worksheet.send_distance(class.id, 2, 8.13, 65)) fails _

    class.send_distance("Di", 64)
    expect class.radii("Ann") == [50, 100, 64]
    expect class.assign(1, 3, "Ed") fails e and e.message.contains("has seen its circles")
  })
}
