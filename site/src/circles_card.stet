// Each member's distance, how well it fits a point, and the team's one redo.
import widgets/dialog
import ../../share/grid { Km, Point }
import ../../share/setup { Setup, least_stations, letter }
import ../../src/board { Board, Circle }
import ../../src/worksheet { Assignment }
import ./map { StationChip }
import ./words { plain }

pub view CirclesCard(id: Text, setup: Setup, own: Assignment, board: Board, pin: Point?) {
  <section class="card stack">
    <div class="row">
      <h2>"Team {own.team}'s circles"</h2>
      <span class="badge end">
        if board.redo is none { "1 redo left" } else { "Redo used" }
      </span>
    </div>
    <ul class="places circles" tabindex="-1">
      for circle in board.circles {
        <li>
          <StationChip station={circle.station}/>
          <span class="name">
            {circle.owner}
            if circle.station == own.station { <span class="muted">" (you)"</span> }
            if covers_grid(setup, circle) {
              <small class="fit">"Too large to show on the grid"</small>
            } else if pin is some(point) {
              <small class="fit">{fit(setup, circle, point)}</small>
            }
          </span>
          <Radius circle={circle}/>
          if board.redo is none { <RedoButton id={id} circle={circle}/> }
        </li>
      }
    </ul>
    // Only an earlier build let a team get this far with so few.
    if board.circles.size < least_stations {
      <p class="alert warning">
        "With fewer than three circles, more than one point can fit. Pick the likeliest."
      </p>
    }
    <p class="muted redo-news" role="status">{redo_news(board)}</p>
  </section>
}

pub view Radius(circle: Circle) {
  <span class="radius">
    if circle.replaced is some(earlier) { <del>{plain(earlier)}</del>" " }
    "{plain(circle.radius)} km"
  </span>
}

view RedoButton(id: Text, circle: Circle) {
  // Two members may have the same name.
  live request = "Ask {circle.owner} to redo station {letter(circle.station)}"

  action ask() {
    skip if running

    detail = "Your team gets only one redo, so agree on it first."
    if await dialog.confirm("{@request}?", detail: detail, accept: "Use our redo") {
      await Server.worksheet.ask_redo(id, circle.station)
    }
  }

  <button class="small" aria-label={@request} on.click={ask()}>"Redo"</button>
}

fn covers_grid(setup: Setup, circle: Circle) -> Bool {
  (center, size) = (setup.stations[circle.station], Km(setup.grid_size))
  far_corner = Point {
    east: if center.east * 2 < size { size } else { 0 },
    north: if center.north * 2 < size { size } else { 0 },
  }

  circle.radius > center.distance_to(far_corner)
}

fn fit(setup: Setup, circle: Circle, pin: Point) -> Text {
  gap = circle.radius - setup.stations[circle.station].distance_to(pin)
  if gap > 0 { return "{plain(gap)} km past the pin" }
  if gap < 0 { "{plain(-gap)} km short of the pin" } else { "Right on the pin" }
}

fn redo_news(board: Board) -> Text {
  redo =
    board.redo else return "If one circle misses the others, you can ask its owner to try again."
  owner = board.circles.first_where(circle => circle.station == redo.station)?.owner
    else panic("a redo is for one of the team's circles")
  if redo.is_sent {
    "{owner} has redone their distance. The dashed circle is the one that it replaced."
  } else {
    "{redo.asked_by} asked {owner} to redo station {letter(redo.station)}, which hasn't come yet."
  }
}
