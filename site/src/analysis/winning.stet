// Who wins. The one rule decides between two wallers, and between the two futures of one wall.
import ../replay/footage { Footage }
import ../replay/ticks { full_time }
import ./figures { Figures, figures_at }

pub type Outcome = won | drawn | lost

// The wall that has lost fewer stone-years at full time wins. Failing that it's the one with more
// of itself standing, and then the one with the smaller belly.
pub fn outcome_for(wall: Footage, rival: Footage) -> Outcome {
  spec own = figures_at(wall, full_time)
  spec theirs = figures_at(rival, full_time)
  claim result.is_for(own, theirs)
  claim (result == :drawn) == (not beats(own, theirs) and not beats(theirs, own))

  // A wall that has lost more stone-years never wins, or even draws.
  claim if own.stone_years > theirs.stone_years { result == :lost }
  claim if theirs.stone_years > own.stone_years { result == :won }

  (marks, rival_marks) = (final_marks(wall), final_marks(rival))
  if marks == rival_marks { return :drawn }
  if marks > rival_marks { :won } else { :lost }
}

// The figures that decide a match, in order, and signed so that more is better.
fn final_marks(wall: Footage) -> (Int, Int, Int) {
  last = figures_at(wall, full_time)
  (-last.stone_years, last.percent_standing(), -last.belly_mm)
}

pub spec fn Outcome.is_for(self, wall: Figures, rival: Figures) -> Bool {
  (self == :won) == beats(wall, rival) and (self == :lost) == beats(rival, wall)
}

spec fn beats(wall: Figures, other: Figures) -> Bool {
  if wall.stone_years != other.stone_years { return wall.stone_years < other.stone_years }
  if wall.percent_standing() != other.percent_standing() {
    return wall.percent_standing() > other.percent_standing()
  }

  wall.belly_mm < other.belly_mm
}
