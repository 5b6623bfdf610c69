// An instructor frees an absent student's station, which may leave a team too small to fix a point.
import server/scenarios
import ../share/grid { at }
import ./classroom { running_class }
import ./main { play }
import ./worksheet

with scenarios

test "a team that's left with two distances waits for a third member" {
  play(() => {
    var class = running_class()
    class.send_distances([("Ann", 50), ("Bo", 100)])
    class.assign(1, 2, none)
    expect ["Ann", "Bo"].all(name => class.assignment(name).board is none)
    expect class.student("Ann").send(Server.worksheet.ask_redo(class.id, 1)) fails e
      and e.kind is :invalid
    expect class.name_location("Bo", at(64, 198)) fails e and e.kind is :invalid

    _ = class.admit("Di")
    class.assign(1, 3, "Di")
    expect class.assignment("Ann").board is none
    class.send_distance("Di", 75)
    expect ["Ann", "Bo", "Di"].all(name => class.radii(name) == [50, 100, 75])
    class.name_location("Ann", at(80, 110))
    class.close()
    expect class.outcome("Di")?.location?.mark == :full
  })
}
