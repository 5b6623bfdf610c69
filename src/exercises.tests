import test_tabs
import server/scenarios
import ../share/grid { at }
import ../share/setup { sample_plan }
import ./account { joined, signed_in }
import ./main { play }
import ./people { invited }

test "only an instructor has a list of exercises, which starts empty" with scenarios, test_tabs {
  play(() => {
    (ines, _) = invited("Ines", :instructor)
    expect ines.open_tab("/").is_visible("You haven't set an exercise yet.")
    expect joined("Ann").send(Server.exercises.list()) fails e and e.kind is :forbidden
  })
}

test "an instructor sets an exercise, revises it and deletes it" with scenarios {
  play(() => {
    (ines, _) = invited("Ines", :instructor)
    id = ines.send(Server.exercises.create(sample_plan()))
    moved = sample_plan(epicenter: at(20, 30))
    _ = ines.send(Server.exercises.revise(id, Edit.of(sample_plan(), moved)))
    expect ines.send(Server.exercises.plan(id)) == moved

    // A form that was opened before that change can't undo it.
    stale = Edit.of(sample_plan(), sample_plan(epicenter: at(90, 90)))
    expect ines.send(Server.exercises.revise(id, stale)) fails _
    expect ines.send(Server.exercises.plan(id)) == moved

    ines.send(Server.exercises.delete(id))
    expect ines.send(Server.exercises.list()).is_empty()
  })
}

test "an exercise that couldn't be solved isn't saved" with scenarios {
  play(() => {
    (ines, _) = invited("Ines", :instructor)
    off_grid = sample_plan(epicenter: at(250, 30))
    expect ines.send(Server.exercises.create(off_grid)) fails e
      and e.message == "The epicenter is off the grid."

    id = ines.send(Server.exercises.create(sample_plan()))
    expect ines.send(Server.exercises.revise(id, Edit.of(sample_plan(), off_grid))) fails e
      and e.message == "The epicenter is off the grid."
  })
}

test "an exercise isn't saved if its delays fit a second place just as well" with scenarios {
  play(() => {
    var plan = sample_plan(epicenter: at(160, 130))
    plan.setup.stations = [at(20, 100), at(60, 100.1), at(180, 100)]
    for epicenter in [at(160, 130), at(160, 70)] {
      expect [0, 1, 2].map(it => plan.setup.delay_at(it, epicenter)) == [17.9, 13.05, 4.51]
    }

    (ines, _) = invited("Ines", :instructor)
    expect ines.send(Server.exercises.create(plan)) fails e and e.message.contains("A, B and C")
    id = ines.send(Server.exercises.create(sample_plan()))
    expect ines.send(Server.exercises.revise(id, Edit.of(sample_plan(), plan))) fails e
      and e.message.contains("A, B and C")
  })
}

test "another instructor, even an admin, can't see or change an exercise" with scenarios {
  play(() => {
    id = invited("Ines", :instructor).0.send(Server.exercises.create(sample_plan()))
    admin = signed_in("admin")
    change = Edit.of(sample_plan(), sample_plan(epicenter: at(20, 30)))
    expect admin.send(Server.exercises.list()).is_empty()
    expect admin.send(Server.exercises.plan(id)) fails e and e.kind is :not_found
    expect admin.send(Server.exercises.revise(id, change)) fails e and e.kind is :not_found
    expect admin.send(Server.exercises.delete(id)) fails e and e.kind is :not_found
  })
}

test "an exercise isn't saved if naming a station would get full marks" with scenarios {
  play(() => {
    (ines, _) = invited("Ines", :instructor)

    // The second is 5.0 km from station A.
    for epicenter in [at(50, 150), at(53, 146)] {
      expect ines.send(Server.exercises.create(sample_plan(epicenter: epicenter))) fails e
        and e.message.starts_with("Station A ")
    }

    plan = sample_plan(epicenter: at(53.1, 146))
    id = ines.send(Server.exercises.create(plan))
    var wider = copy plan
    wider.setup.location_tolerance = 5.1
    expect ines.send(Server.exercises.revise(id, Edit.of(plan, wider))) fails e
      and e.message.starts_with("Station A ")
    expect ines.send(Server.exercises.plan(id)) == plan
    expect ines.send(Server.exercises.list()).size == 1
  })
}
