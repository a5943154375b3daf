// Decides where a room stands today. Its card and its page both go by this.
import ../../share/budget { Budget }

// Why a room has to stay shut whatever the day, and by how many lux-hours. One that's `short` can't
// afford the light that it holds.
pub type Excess = overspent(Int) | short(Int)

// The first of these that applies wins. One that's `shut` can't afford a quarter of an hour a day.
pub type Standing =
  | over(Excess, is_resting: Bool)
  | resting(minutes_after: Int?)
  | season_over
  | shut
  | open(minutes: Int)

pub fn Standing.of(budget: Budget, is_resting: Bool) -> Standing {
  (left, shortfall) = (budget.figures().left, budget.shortfall())
  if left < 0 { return :over(:overspent(-left), is_resting) }
  if budget.held > 0 and shortfall > 0 { return :over(:short(shortfall), is_resting) }
  if is_resting { return :resting(budget.daily_minutes()) }
  minutes = budget.daily_minutes() else return :season_over
  if minutes == 0 { :shut } else { :open(minutes) }
}
