// What a correction does to a distance. The server draws a team's circles by this, and the page
// draws a student's own while the team waits.

// A student's latest correction stands in place of their first distance.
pub fn standing<D: Copy>(first: D?, correction: D?) -> D? {
  if correction is none { first } else { correction }
}
