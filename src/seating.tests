import calls { Edit }
import server/scenarios
import ../share/setup { sample_plan }
import ./classroom { running_class, six, waiting_class }
import ./exercises
import ./main { play }

with scenarios

test "before the start, students trade stations, move to free ones, and can be dealt again" {
  play(() => {
    class = waiting_class(six)
    class.form_teams(six, 3)
    expect class.lineup() == ["Ann Bo Cy -", "Di Ed Flo -"]
    class.assign(1, 0, "Flo")
    class.assign(1, 3, "Di")
    class.assign(1, 1, "Cy")
    expect class.lineup() == ["Flo Cy Bo Di", "- Ed Ann -"]
    expect class.start() fails e
      and e.message
        == "Team 2 needs at least three members, since it takes three circles to fix a point."

    class.ines.send(Server.seating.clear(class.id))
    expect class.roster().waiting.map(it => it.name).join(" ") == "Ann Bo Cy Di Ed Flo"
    expect class.start() fails e and e.message == "Make at least one team first."
  })
}

test "two students aren't enough to deal" {
  play(() => {
    class = waiting_class(["Ann", "Bo"])
    expect class.deal() fails e and e.message == "It takes three waiting students to make a team."
  })
}

test "a station that's taken off the map sends its owners back to wait" {
  play(() => {
    class = waiting_class(six[..4])
    class.form_teams(six[..4], 4)
    stale = class.place(1, 3)
    var smaller = sample_plan()
    _ = smaller.setup.stations.pop()
    _ = class.ines.send(Server.exercises.revise(class.id, Edit.of(sample_plan(), smaller)))
    expect class.lineup() == ["Ann Bo Cy"] and class.roster().waiting.size == 1
    expect class.ines.send(
      Server.seating.assign(class.id, Seen.of(stale), class.id_of("Di"))
    ) fails e and e.message == "This exercise has no station D."
  })
}

test "a screen that's out of date can't take a station from its new owner" {
  play(() => {
    class = waiting_class(six[..3])
    class.form_teams(six[..3], 3)
    stale = class.place(1, 0)
    class.assign(1, 0, "Bo")
    expect class.ines.send(Server.seating.assign(class.id, Seen.of(stale), none)) fails e
      and e.message.contains("changed since you saw it")
    expect class.ines.send(Server.seating.remove(class.id, class.id_of("Bo"))) fails e
      and e.message == "That student has a station, so free it first."
  })
}

test "after the start, latecomers get free stations or a team of their own, and nobody trades" {
  play(() => {
    var class = running_class()
    for name in ["Di", "Ed", "Flo", "Gus"] { _ = class.admit(name) }
    class.assign(1, 3, "Di")
    class.deal()
    expect class.lineup().size == 2 and class.lineup()[0] == "Ann Bo Cy Di"
    expect class.assign(1, 0, "Ed") fails e and e.message.contains("only a waiting student")
    expect class.ines.send(Server.seating.clear(class.id)) fails e and e.kind is :invalid
  })
}

test "an exercise that has started can't be changed or deleted" {
  play(() => {
    class = running_class()
    change = Edit.of(sample_plan(), sample_plan())
    expect class.ines.send(Server.exercises.revise(class.id, change)) fails e
      and e.message == "This exercise has started, so it can't be changed."
    expect class.ines.send(Server.exercises.delete(class.id)) fails e
      and e.message == "This exercise has started, so it can't be deleted."
  })
}
