// A student corrects their distance while the team waits. Ann, Bo and Cy have stations A, B and C,
// whose correct distances are 50, 100 and 65 km.
import sim
import tasks
import server/scenarios { anonymous }
import ./classroom { running_class }
import ./main { play }
import ./worksheet

with scenarios

test "nobody can correct someone else's distance, or one that isn't in" {
  play(() => {
    var class = running_class()
    class.send_distance("Ann", 55)
    expect class.correct("Bo", 100) fails e
      and e.message == "You haven't sent a distance yet, so there's nothing to correct."

    for_station_a = Server.worksheet.correct_distance(class.id, 0, 50)
    expect class.student("Bo").send(for_station_a) fails e and e.kind is :forbidden
    expect class.admit("Gus").send(for_station_a) fails e and e.kind is :forbidden
    expect class.ines.send(for_station_a) fails e and e.kind is :not_found
    expect anonymous().send(for_station_a) fails e and e.kind is :signed_out

    class.send_distance("Bo", 100)
    expect class.student("Bo").send(for_station_a) fails e and e.kind is :forbidden
    expect class.assignment("Ann").first == 55 and class.assignment("Ann").correction is none
    class.send_distance("Cy", 65)
    expect class.radii("Ann") == [55, 100, 65]
  })
}

test "a team that's waiting for another member can correct its distances" {
  play(() => {
    var class = running_class()
    _ = class.admit("Gus")
    class.send_distances([("Ann", 50), ("Bo", 90)])
    class.assign(1, 2, none)
    class.correct("Bo", 100)
    expect class.assignment("Ann").board is none

    class.assign(1, 2, "Gus")
    class.send_distance("Gus", 65)
    expect ["Ann", "Bo", "Gus"].all(name => class.radii(name) == [50, 100, 65])
  })
}

test "but not once the exercise has closed" {
  play(() => {
    class = running_class()
    class.send_distances([("Ann", 50), ("Bo", 90)])
    class.assign(1, 2, none)
    class.close()
    expect class.correct("Bo", 100) fails e and e.message == "This exercise has closed."
    expect class.radii("Bo") == [50, 90]
  })
}

test "nor once a freed station has brought up the circles" {
  play(() => {
    class = running_class(["Ann", "Bo", "Cy", "Di"], team_size: 4)
    class.send_distances([("Ann", 50), ("Bo", 90), ("Cy", 650)])
    class.correct("Cy", 65)
    class.assign(1, 3, none)
    expect class.correct("Bo", 100) fails e and e.message.contains("circles have appeared")
    expect class.radii("Ann") == [50, 90, 65]
  })
}

test "a correction neither raises nor lowers a mark, which is for the first distance" {
  play(() => {
    class = running_class()
    class.send_distances([("Ann", 50), ("Cy", 650)])
    class.correct("Ann", 500)
    class.correct("Cy", 65)
    class.close()
    expect class.radii("Bo") == [500, 65]
    expect ["Ann", "Cy"].filter_map(name => class.outcome(name)?.calculation?.mark)
      == [:full, :zero]
    expect class.markbook().teams[0].board.circles.map(it => it.radius) == [500, 65]
    expect class.markbook().teams[0].members.filter_map(it => it.calculation?.first) == [50, 650]
  })
}

test "a correction that races the last distance is in the circles from the first, or is refused" (
  _order: sim.Seed,
) {
  set_time_limit(2m)
  play(() => {
    class = running_class()
    class.send_distances([("Ann", 50), ("Bo", 80)])
    (bo, cy) = (class.student("Bo"), class.student("Cy"))
    simulate(only: [], () => {
      // Each looks at the circles as soon as they have their reply.
      results = tasks.map_index(2, i => {
        reply = if i == 0 {
          bo.post_call(Server.worksheet.correct_distance(class.id, 1, 100))
        } else {
          cy.post_call(Server.worksheet.send_distance(class.id, 2, 8.13, 65))
        }

        (reply, class.radii(["Bo", "Cy"][i]))
      })

      [(correction, shown_to_bo), (last, shown_to_cy)] = results else panic("there are two")
      is_taken = correction.status() < 300
      expect last.status() < 300 and (is_taken or correction.contains("circles have appeared"))
      expect shown_to_cy == [50, if is_taken { 100 } else { 80 }, 65]
      expect shown_to_bo == shown_to_cy or (is_taken and shown_to_bo.is_empty())
      expect class.radii("Ann") == shown_to_cy
    })
  })
}
