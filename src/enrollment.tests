import test_tabs { css }
import server/scenarios
import ../share/setup { sample_plan }
import ./account { joined }
import ./exercises
import ./main { play }
import ./people { invited }
import ./roster
import ./seating

test "a student joins by a code, however it's typed, and only once" with scenarios, test_tabs {
  play(() => {
    ((ines, _), ann) = (invited("Ines", :instructor), joined("Ann"))
    id = ines.send(Server.exercises.create(sample_plan()))
    code = ines.send(Server.roster.show(id)).code

    tab = ann.open_tab("/")
    expect tab.count(css(".exercise-card")) == 0
    tab.type("Exercise code", "AAAA-AAAA")
    tab.click("Join")
    expect tab.is_visible("No exercise has that code. Check it with your instructor.")
    tab.type("Exercise code", code.lower_ascii().replace("-", " "))
    tab.click("Join")
    expect ann.send(Server.enrollment.join(code)) == id

    tab.visit("/")
    expect tab.texts(css(".exercise-card")) == ["Not started Basin quake Set by Ines"]
    expect ines.send(Server.roster.show(id)).waiting.map(it => it.email) == ["ann@example.com"]
  })
}

test "an instructor can join a colleague's exercise, but not their own" with scenarios {
  play(() => {
    ((ines, _), (ivan, _)) = (invited("Ines", :instructor), invited("Ivan", :instructor))
    id = ines.send(Server.exercises.create(sample_plan()))
    code = ines.send(Server.roster.show(id)).code
    expect ines.send(Server.enrollment.join(code)) fails e and e.message.starts_with("You set this")
    expect ivan.send(Server.enrollment.join(code)) == id
    expect ivan.send(Server.exercises.plan(id)) fails e and e.kind is :not_found
  })
}

test "an exercise leaves a student's list if they're removed or it's deleted" with scenarios {
  play(() => {
    ((ines, _), (ann, ann_id), bo) = (invited("Ines", :instructor), invited("Ann"), joined("Bo"))
    id = ines.send(Server.exercises.create(sample_plan()))
    code = ines.send(Server.roster.show(id)).code
    for student in [copy ann, copy bo] { _ = student.send(Server.enrollment.join(code)) }

    ines.send(Server.seating.remove(id, ann_id))
    expect ann.send(Server.enrollment.list()).is_empty()
    expect bo.send(Server.enrollment.list()).size == 1
    ines.send(Server.exercises.delete(id))
    expect bo.send(Server.enrollment.list()).is_empty()
  })
}
