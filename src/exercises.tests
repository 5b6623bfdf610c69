import test_tabs
import server/scenarios
import ./account { joined }
import ./main { play }
import ./people { invited }

test "only an instructor has a list of exercises, which starts empty" with scenarios, test_tabs {
  play(() => {
    (ines, _) = invited("Ines", :instructor)
    expect ines.open_tab("/").is_visible("You haven't set an exercise yet.")
    expect joined("Ann").send(Server.exercises.list()) fails e and e.kind is :forbidden
  })
}
