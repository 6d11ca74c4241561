// The two ways to the office, and what a run has learned about each.
import ./picture { Outcome }
import ./refusals { Refusals }
import ./suspects { Suspects }

pub type Link = phone | satellite

pub fn Link.other(self) -> Link {
  if self is :phone { :satellite } else { :phone }
}

// How a link's latest try ended. One that's still on its way doesn't count.
pub type LatestTry = untried | answered | unanswered

pub data LinkState {
  latest: LatestTry = :untried,
  has_worked: Bool = false,  // whether any of its tries has been answered
  suspects: Suspects = Suspects(),
  refusals: Refusals = Refusals(),
}

pub fn LinkState.note_try(edit self, outcome: Outcome) {
  // A file that can't be read is never tried.
  if outcome is :unreadable(_) { return }
  @latest = if outcome is :answered(_) { :answered } else { :unanswered }
  if outcome is :answered(_) { @has_worked = true }
}
