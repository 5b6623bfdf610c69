import calls { Edit, Seen }
import server/access_test { Customer }
import server/request_search
import server/scenarios { TestClient, anonymous }
import server/two_worlds
import ../share/grid { at }
import ../share/setup { Plan, sample_plan }
import ../share/waves { WaveSpeeds }
import ./account { joined, signed_in }
import ./classroom { Class, practiced_class }
import ./enrollment
import ./exercises
import ./main { play }
import ./people { invited }
import ./seating

with scenarios

// This fails if a student can see or change another class's data, or use what's only for staff. It
// finds each export by itself.
test "each route keeps users apart" {
  set_time_limit(10m)
  access_test.run(play, set_up_users, [
    :shared("/_calls/account/join"),
    :shared("/_calls/reset/*"),
    :shared_input("/_calls/enrollment/join", "code"),
  ])
}

// The test above lets staff see everything. Here an instructor is kept to their own class.
test "each route keeps instructors apart" {
  set_time_limit(10m)
  access_test.run(play, set_up_instructor, [
    :shared("/_calls/account/join"),
    :shared("/_calls/reset/*"),
    :shared("/_calls/people/*"),
    :shared_input("/_calls/enrollment/join", "code"),
  ])
}

// A search takes about ten seconds, so this has a few fixed seeds.
test "no request breaks a rule or panics" {
  set_time_limit(10m)
  request_search.run(play, request_search.Seed(each(0..3)), set_up_instructor)
}

// This plays a scene twice, changing only a secret, and fails if any route then sends an outsider
// something different. secrets.tests does the same for what an exercise hides.
test "only staff can tell what a member's email address is" {
  set_time_limit(5m)
  two_worlds.run(play, worlds => {
    class = practiced_class(["Bo", "Cy", "Di"])
    (admin, bo) = (signed_in("admin"), class.student("Bo"))
    _ = worlds.secretly_either(
      owner: admin,
      outsiders: [bo, anonymous()],
      () => admin.post_call(Server.people.invite("Ann", "ann@example.com", :student)),
      () => admin.post_call(Server.people.invite("Ann", "amy@example.com", :student)),
    )

    // The test can't make up arguments for these.
    _ = bo.post_call(Server.exercises.create(sample_plan()))
    _ = bo.post_call(Server.exercises.revise(class.id, Edit.of(sample_plan(), sample_plan())))
    _ = bo.post_call(Server.seating.deal(class.id, 3))
    _ = bo.post_call(Server.seating.assign(class.id, Seen.of(class.place(1, 3)), none))
  })
}

const only_for_staff: List<Text> = [
  "/_calls/exercises/*", "/_calls/marks/*", "/_calls/people/*", "/_calls/roster/*",
  "/_calls/seating/*",
]

// List what a lower role may use after `except`, so that a route that's added later is refused too.
const only_for_admins =
  "/_calls/people/* except /_calls/people/list /_calls/people/invite /_calls/people/withdraw"

// This is called for each of two classes, on one server.
fn set_up_users(name: Str) -> Customer {
  (signed_out, admin) = (joined("old-{name}"), signed_in("admin"))
  expect signed_out.post("/_calls/sign_out", "").status() == 204
  ((clerk, _), (leaver, leaver_id)) =
    (invited("clerk-{name}", :instructor), invited("left-{name}", :instructor))
  _ = leaver.send(Server.exercises.create(sample_plan()))
  Customer {
    people: teach(clerk, name),
    staff: [copy admin, copy clerk],
    staff_only: only_for_staff,
    refused: [(signed_out, "/_calls/account/my_name"), (clerk, only_for_admins)],
    leavers: [(leaver, admin.new_call(Server.people.set_disabled(leaver_id, true)))],
  }
}

fn set_up_instructor(name: Str) -> Customer {
  (instructor, _) = invited("teacher-{name}", :instructor)
  Customer { people: [copy instructor] + teach(instructor, name) }
}

// Leaves three exercises unstarted, takes a team through every step of a fourth, and returns the
// students. The tests copy the first request that each route gets, so those are ones that would
// still work afterward. They can make up a factor, but not a pair of speeds.
fn teach(instructor: TestClient, name: Str) -> List<TestClient> {
  var plan = sample_plan()
  plan.setup.title = "{name}'s quake"
  var with_speeds = copy plan
  with_speeds.setup.rule = :speeds(WaveSpeeds { p: 6, s: 3.5 })
  (ann, bo, cy) = ("ann-{name}", "bo-{name}", "cy-{name}")
  students = [joined(ann), joined(bo), joined(cy)]

  // These students are left waiting, so they can be dealt again.
  undealt = set_for(students, instructor, with_speeds)
  _ = instructor.send(Server.exercises.revise(undealt.id, Edit.of(with_speeds, with_speeds)))
  undealt.deal()
  instructor.send(Server.seating.clear(undealt.id))
  instructor.send(Server.seating.remove(undealt.id, undealt.id_of(cy)))
  _ = students[2].send(Server.enrollment.join(undealt.roster().code))

  // A station can be given to its own owner any number of times. Starting this one draws its team's
  // earthquake.
  dealt = set_for(students, instructor, plan)
  dealt.deal()
  dealt.assign(1, 0, dealt.place(1, 0).owner?.name)
  per_team = Plan { ..with_speeds, earthquakes: :per_team(60) }
  _ = instructor.send(Server.exercises.revise(dealt.id, Edit.of(plan, per_team)))
  _ = set_for([], instructor, with_speeds)

  var class = set_for(students, instructor, plan)
  for i, student in [ann, bo, cy] { class.students[student] = copy students[i] }
  class.form_teams([ann, bo, cy], 3)
  class.start()
  class.send_distance(ann, 500)
  class.correct(ann, 50)
  class.send_distances([(bo, 80), (cy, 65)])
  class.ask_redo(ann, 1)
  class.send_redo(bo, 1, 100)
  class.name_location(ann, at(80, 110))
  students
}

// Sets an exercise, which these students join.
fn set_for(students: [TestClient], instructor: TestClient, plan: Plan) -> Class {
  class = Class { id: instructor.send(Server.exercises.create(plan)), ines: copy instructor }
  for student in students {
    _ = student.send(Server.enrollment.join(class.roster().code))
  }

  class
}
