// A team and its instructor all act at once, and the replies have to be those that a plain model
// gives for some order of their requests. The model is written from NOTES.md, and shares no code
// with the server.
import calls { CallError, Seen }
import concurrency_check { Timing }
import sim
import tasks
import server/scenarios
import ../share/grid { Km, at }
import ../share/waves { Seconds }
import ./classroom { Class, running_class }
import ./main { play }
import ./roster { Place }
import ./seating
import ./worksheet

with scenarios

// A member is known by their station.
const names = ["Ann", "Bo", "Cy"]
const delays: List<Seconds> = [6.25, 12.5, 8.13]

// There are few numbers, so that steps often collide. A location is known by how far east it is.
type Step =
  | send(station: Int, km: Km)
  | correct(station: Int, km: Km)
  | ask_redo(station: Int)
  | send_redo(station: Int, km: Km)
  | name(seen: Km?, east: Km)
  | look
  | free_c
  | give_c_back
  | close

data Request { member: Int, step: Step }
data View { first: Km?, correction: Km?, radii: List<Km>?, redo: Int?, east: Km?, is_marked: Bool }
type Answer = accepted | refused | shown(View)

data Model {
  firsts: List<Km?>,
  corrections: List<Km?> = [none, none, none],
  is_c_free: Bool = false,
  redo: Int? = none,
  redone: Km? = none,
  east: Km? = none,
  is_closed: Bool = false,
}

fn Model.answer(edit self, request: Request) -> Answer {
  has_three = @firsts.all(first => first is not none)
  match request.step {
    :look => return :shown(@view(request.member, has_three or @is_closed))
    _ if @is_closed => return :refused
    :free_c if not @is_c_free and @firsts[2] is none => @is_c_free = true
    :give_c_back if @is_c_free => @is_c_free = false
    :send(2, _) if @is_c_free => return :refused
    :send(station, km) if station == request.member and @firsts[station] is none =>
      @firsts[station] = km
    :correct(station, km)
      if station == request.member and @firsts[station] is not none and not has_three =>
        @corrections[station] = km
    :ask_redo(station) if has_three and @redo is none => @redo = station
    :send_redo(station, km) if station == request.member and @redo == station and @redone is none =>
      @redone = km
    :name(seen, east) if has_three and seen == @east => @east = east
    :close => @is_closed = true
    else => return :refused
  }

  :accepted
}

fn Model.view(self, member: Int, has_circles: Bool) -> View {
  radii = [0, 1, 2].filter_map(station => {
    if @redo == station and @redone is not none { return @redone }
    if @corrections[station] is not none { @corrections[station] } else { @firsts[station] }
  })

  View {
    first: @firsts[member],
    correction: @corrections[member],
    radii: if has_circles and not (member == 2 and @is_c_free) { radii } else { none },
    redo: @redo,
    east: @east,
    is_marked: @is_closed,
  }
}

// `cy` is station C as it is before Cy sends a distance.
fn ask_server(class: Class, cy: Place, request: Request) -> Answer {
  (id, student) = (class.id, class.student(names[request.member]))
  _ = match request.step {
    :send(station, km) =>
      student.send(Server.worksheet.send_distance(id, station, delays[station], km))
    :correct(station, km) => student.send(Server.worksheet.correct_distance(id, station, km))
    :ask_redo(station) => student.send(Server.worksheet.ask_redo(id, station))
    :send_redo(station, km) => student.send(Server.worksheet.send_redo(id, station, km))
    :name(seen, east) => student.send(
      Server.worksheet.name_location(id, Seen.of(seen.map(it => at(it, 0))), at(east, 0))
    )
    :free_c => class.ines.send(Server.seating.assign(id, Seen.of(cy), none))
    :give_c_back =>
      class.ines.send(Server.seating.assign(id, Seen.of(Place { ..cy, owner: none }), cy.owner?.id))
    :close => class.close()
    :look => {
      sheet = student.send(Server.worksheet.show(id))
      board = sheet.assignment?.board
      return :shown(View {
        first: sheet.assignment?.first,
        correction: sheet.assignment?.correction,
        radii: board.map(it => it.circles.map(circle => circle.radius)),
        redo: board?.redo?.station,
        east: board?.location?.point.east,
        is_marked: sheet.outcome is not none,
      })
    }
  } catch refusal {
    // A broken rule's 500 isn't a refusal.
    expect refusal.kind is :invalid | :forbidden
    return :refused
  }

  :accepted
}

// A member mostly names their own station, so that most teams get far.
fn any_step(member: Int) -> Step {
  station = if Sim.below(5) == 0 { Sim.below(3) } else { member }
  km = Km(50 + Sim.below(3))
  match Sim.below(7) {
    0 => :send(station, km)
    1 => :ask_redo(Sim.below(3))
    2 | 3 => :send_redo(station, km)
    4 => :name(if Sim.below(2) == 0 { none } else { Km(50 + Sim.below(3)) }, km)
    5 => :correct(station, km)
    else => :look
  }
}

fn requests_of(member: Int) -> List<Request> {
  opening = [Step.send(member, Km(60 + member)), Step.correct(member, Km(70 + member))]
  steps = opening + List.filled_by(6, _ => any_step(member)) + [Step.look]
  steps.map(step => Request { member, step })
}

// Cy begins after `cy_delay`, and Ines leaves `gap` before each of her steps.
fn race(ines_steps: [Step], gap: Duration, cy_delay: Duration = 0ms) {
  class = running_class(names)
  cy = class.place(1, 2)
  history = concurrency_check.merge(tasks.map_index(4, caller => {
    if caller == 2 { scenarios.wait(cy_delay) }
    pace = Timing { gaps: if caller == 3 { [gap] } else { [0ms, 0ms, 1ms, 5ms] } }
    requests = if caller == 3 {
      ines_steps.map(step => Request { member: 0, step })
    } else {
      requests_of(caller)
    }

    requests.map(request => concurrency_check.call(request, pace, it => ask_server(class, cy, it)))
  }))

  expect history.all(call => call.result is not none)
  violation = concurrency_check.find_violation(
    Model { firsts: [none, none, none] },
    history,
    (model, call) => model.answer(call.request) == call.result,
  )
  expect violation?.request is none
}

test "whatever a team and its instructor do at once, they take turns" (_order: sim.Seed) {
  set_time_limit(5m)
  play(() => race([:close], 1ms * Sim.below(100)))
}

test "so they do as a slow member's station is freed and given back" (_order: sim.Seed) {
  set_time_limit(5m)
  play(
    () => race([:free_c, :give_c_back, :close], 1ms * Sim.below(30), cy_delay: 1ms * Sim.below(50))
  )
}
