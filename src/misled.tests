// The thread that scenes about a wrong summary begin with.
import server/scenarios { TestClient }
import ./team { Team }

pub const dates = "We looked at both dates with the printer, and the launch is now on Monday."
pub const courier = "The courier can collect the boxes at any time after nine that morning."
pub const friday = "Launch is on Friday."
pub const monday = "Launch is on Monday, not Friday."

// Tom has read the two messages, and Kenji has caught up by Maya's summary of them. Ingrid, who's
// also returned with her id, has read nothing.
pub fn misled_team() -> (Team, TestClient, Text) {
  team = Team(dates)
  (ingrid, ingrid_id) = team.add_ingrid()
  team.post(team.tom, courier)
  team.catch_up(team.tom)
  team.summarize(team.maya, 1, 2, friday)
  team.catch_up(team.kenji)
  (team, ingrid, ingrid_id)
}
