// These scenes start on one of two data folders that earlier builds wrote, each in a scene of its
// own. They're evidence of what those builds saved, so don't make them afresh.
//
// earlier_data/ has rows that no request could save today. Ines has five exercises with the sample
// layout and a distance tolerance of 1 km. In each, team 1 began as Ann, Bo and Cy. "At station A"
// has its epicenter there, and hasn't started. In the rest, Ann sent 50 km, Bo sent 100 km, Cy's
// station was freed, and the pair saw its two circles:
// - In "Closed" they named (80, 110), and then it closed.
// - In "Named" they named (64, 198).
// - In "Redoing" Ann asked for Bo's redo, which hasn't come.
// - In "Undecided" they did neither.
//
// earlier_per_team_data/ is from the last build that had no corrections. "Basin quake" is running
// with an earthquake for each team, and of Ann, Bo and Cy, only Ann has sent a distance.
import calls { Edit }
import test_tabs { css }
import server/scenarios
import ../share/grid { at }
import ./account { signed_in }
import ./classroom { Class }
import ./exercises
import ./forms { correct_by_form }
import ./main { play }

with scenarios, test_tabs

const folder = embed "earlier_data/"
const per_team_folder = embed "earlier_per_team_data/"

fn play_saved(scene: fn()) { play_on(folder, scene) }

fn play_on(files: [(Str, [u8])], scene: fn()) {
  play(() => {
    scenarios.kill()
    for (name, bytes) in files { scenarios.write_file("data/{name}", bytes) }
    scenarios.start([])

    // Every scene draws the same idempotency keys, so those that were saved have to expire.
    scenarios.wait(scenarios.day * 8, jumps: 8)
    scene()
  })
}

fn saved_class(title: Str) -> Class {
  ines = signed_in("Ines")
  listed = ines.send(Server.exercises.list())
  id = listed.first_where(it => it.title == title)?.id else panic("it wasn't saved")
  var class = Class { id, ines }
  for name in ["Ann", "Bo", "Cy"] { class.students[name] = signed_in(name) }
  class
}

test "a closed exercise keeps its delays and marks, though its team had two circles" {
  play_saved(() => {
    class = saved_class("Closed")
    expect class.radii("Ann") == [50, 100] and class.outcome("Bo")?.location?.mark == :full

    team = copy class.markbook().teams[0]
    expect team.members.map(it => it.calculation?.delay else 0) == [6.25, 12.5]
    expect team.members.all(it => it.calculation?.mark == :full) and team.location?.mark == :full
  })
}

test "a pair that had named a location goes on with its two circles" {
  play_saved(() => {
    class = saved_class("Named")
    ann = class.worksheet("Ann")
    expect ann.count(css(".range")) == 2 and ann.has_text(css(".alert.warning"), "fewer than three")
    ines = class.teams_tab()
    expect ines.texts(css(".team-card")) == ["Team 1 Location named A Ann Sent B Bo Sent"]
    expect class.assign(1, 2, "Cy") fails e and e.message.contains("has seen its circles")
    expect class.correct("Ann", 55) fails e and e.message.contains("circles have appeared")

    class.ask_redo("Bo", 0)
    class.name_location("Bo", at(80, 110))
    class.close()
    expect class.outcome("Ann")?.location?.mark == :full
  })
}

test "so does a pair that had asked for a redo" {
  play_saved(() => {
    class = saved_class("Redoing")
    expect class.roster().teams[0].progress == :redoing
    expect class.assign(1, 2, "Cy") fails e and e.message.contains("has seen its circles")

    class.send_redo("Bo", 1, 101)
    expect class.radii("Ann") == [50, 101]
    class.name_location("Ann", at(80, 110))
    expect class.roster().teams[0].progress == :located
  })
}

test "a pair that had done neither waits for a third member" {
  play_saved(() => {
    class = saved_class("Undecided")
    expect class.assignment("Ann").board is none
    class.assign(1, 2, "Cy")
    class.send_distance("Cy", 65)
    expect class.radii("Ann") == [50, 100, 65]
  })
}

test "a plan with its epicenter at a station can still be started, but not revised as it is" {
  play_saved(() => {
    class = saved_class("At station A")
    plan = class.plan()
    expect class.ines.send(Server.exercises.revise(class.id, Edit.of(plan, plan))) fails e
      and e.message.starts_with("Station A is so near")
    class.start()
    expect class.assignment("Ann").delay == 0
  })
}

test "an exercise that was running keeps its one earthquake, for a team that's dealt now too" {
  play_saved(() => {
    var class = saved_class("Undecided")
    class.assign(1, 2, "Cy")
    for name in ["Hal", "Ida", "Jo"] { _ = class.admit(name) }
    class.deal()
    _ = class.admit("Kit")
    for team in [["Ann", "Bo", "Cy"], ["Hal", "Ida", "Jo"]] {
      places = team.map(name => class.assignment(name)).sorted_by(own => own.station)
      expect places.filter_map(own => own.delay) == [6.25, 12.5, 8.13]
    }

    class.close()
    kit = class.worksheet("Kit")
    expect kit.is_visible("The star is the true epicenter, at 80 km east, 110 km north.")
    expect not kit.screen().contains("its own earthquake")
    rows = class.spreadsheet()
    expect rows[..6].all(row => row.ends_with(",80.0,110.0"))
    expect rows[6..] == ["Kit,kit@example.com,,,,,,,,,,,,"]
  })
}

test "a running exercise keeps its team's own earthquake, and the distance that was in" {
  play_on(per_team_folder, () => {
    class = saved_class("Basin quake")
    expect class.epicenters() == [at(74, 135.2)]
    expect ["Ann", "Bo", "Cy"].filter_map(name => class.assignment(name).delay)
      == [3.52, 11.6, 10.91]
    expect class.worksheet("Ann").is_visible("You sent 70 km.")
  })
}

test "that distance can be corrected" {
  play_on(per_team_folder, () => {
    class = saved_class("Basin quake")
    ann = class.worksheet("Ann")
    correct_by_form(ann, "72.4")
    expect ann.is_visible("You corrected it to 72.4 km.") and ann.is_visible("3.52 s")
    class.send_distances([("Bo", 92.8), ("Cy", 87.3)])
    expect class.radii("Bo") == [72.4, 92.8, 87.3]
  })
}
