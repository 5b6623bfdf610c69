// The two marks. They're worked out from the saved work whenever they're shown, and never stored.
import ../share/grid { Km, Point }
import ../share/setup { AnswerKey, Station, Tolerance, earns_marks }
import ../share/waves { Seconds }
import ./team { Distance, Team }

pub type Mark = full | half | zero | missing

// `correct` is what the rule gives for the delay that the student was shown, so they don't pay for
// how that was rounded. `error` is negative if their distance is too short.
pub data CalculationMark { delay: Seconds, correct: Km, first: Km?, error: Km?, mark: Mark }

pub data LocationMark { point: Point?, error: Km?, mark: Mark }

fn mark_for(error: Km?, tolerance: Tolerance) -> Mark {
  claim (result == :missing) == (error is none)
  claim (result == :full) == (error is some(km) and -tolerance <= km <= tolerance)
  claim (result == :zero) == (error is some(km) and (km > tolerance * 2 or km < -tolerance * 2))

  size = error?.abs() else return :missing
  if size <= tolerance { :full } else if size <= tolerance * 2 { :half } else { :zero }
}

pub fn calculation(key: AnswerKey, team: Team, station: Station) -> CalculationMark {
  claim result.is_for(key, station, team.seats.get(station)?.first)

  mark_distance(key, station, team.seats.get(station)?.first)
}

fn mark_distance(key: AnswerKey, station: Station, first: Distance?) -> CalculationMark {
  delay = key.setup.delay_at(station, key.epicenter)
  correct = key.setup.rule.distance(delay)
  error = first.map(distance => distance - correct)
  CalculationMark {
    delay,
    correct,
    first,
    error,
    mark: mark_for(error, key.setup.distance_tolerance),
  }
}

pub fn location(key: AnswerKey, team: Team) -> LocationMark {
  claim result.is_for(key, team.answer?.point)

  point = team.answer?.point
  error = point.map(named => named.distance_to(key.epicenter))
  LocationMark { point, error, mark: mark_for(error, key.setup.location_tolerance) }
}

// ## What the marks have to be
// The worksheet and the markbook claim these of every mark that they send.

// Whether each figure is right for someone who sent `first` from this station.
pub spec fn CalculationMark.is_for(self, key: AnswerKey, station: Int, first: Distance?) -> Bool {
  opaque
  key.setup.stations.get(station) is some(point)
    and key.setup.rule.is_nearest_delay(@delay, key.epicenter, point)
    and key.setup.rule.is_nearest_distance(@correct, @delay)
    and @first == first
    and match first {
      none => @error is none and @mark == :missing
      some(sent) => @error is some(error)
        and error.units == sent.units - @correct.units
        and is_earned(@mark, error.units.abs(), key.setup.distance_tolerance)
    }
}

// Whether each figure is right for a team that named this point.
pub spec fn LocationMark.is_for(self, key: AnswerKey, named: Point?) -> Bool {
  opaque
  @point == named and match named {
    none => @error is none and @mark == :missing
    some(point) => @error is some(error)
      and point.is_nearest_distance(error, key.epicenter)
      and is_earned(@mark, error.units, key.setup.location_tolerance)
  }
}

spec fn is_earned(mark: Mark, tenths_out: Int, tolerance: Tolerance) -> Bool {
  match mark {
    :full => tenths_out <= tolerance.units
    :half => tolerance.units < tenths_out <= 2 * tolerance.units
    :zero => 2 * tolerance.units < tenths_out
    :missing => false
  }
}

// No team gets full marks by naming a station's own position, which takes no working out.
pub spec fn rewards_no_station(key: AnswerKey) -> Bool {
  opaque
  every team: Team {
    if team.answer is some(answer) and key.setup.stations.has(answer.point) {
      location(key, team).mark != :full
    }
  }
}

// The form for a plan can't call `location`, so it goes by `earns_marks`.
pub proof fn form_agrees_with_mark(key: AnswerKey, team: Team) {
  claim (location(key, team).mark is :full | :half)
    == (team.answer is some(answer)
      and earns_marks(answer.point, key.epicenter, key.setup.location_tolerance))
}

// Nobody's own mark is raised or lowered by a correction, a redo, a teammate's distance or the
// team's location.
pub proof fn own_mark_rests_on_first_distance(
  key: AnswerKey,
  team: Team,
  other: Team,
  station: Station,
) {
  require station < key.setup.stations.size
  require team.seats.get(station)?.first == other.seats.get(station)?.first
  claim calculation(key, team, station) == calculation(key, other, station)
}

// A team that finds the earthquake loses nothing for its members' slips.
pub proof fn team_mark_rests_on_location(key: AnswerKey, team: Team, other: Team) {
  require team.answer?.point == other.answer?.point
  claim location(key, team) == location(key, other)
}
