// How the real match would have gone, had a waller's wall been the viewer's.
import ../game/fixture { Waller }
import ../replay/footage { Footage }
import ../replay/ticks { full_time }
import ./figures { Figures, figures_at }
import ./winning { Outcome, outcome_for }
import ./wording { deciding_figures }

// Both outcomes are the waller's: `outcome` with the viewer's wall, and `real` as it was built.
pub data Verdict {
  waller: Waller,
  rival: Waller,
  mine: Figures,
  theirs: Figures,
  outcome: Outcome,
  real: Outcome,
}

// `built` has the two wallers' own walls.
pub fn judge(built: [Footage], mine: Footage) -> Verdict {
  require built.size == 2 and built[0].future.waller != built[1].future.waller
  claim result.waller == mine.future.waller and result.mine == figures_at(mine, full_time)
  claim result.outcome.is_for(result.mine, result.theirs)

  // The rival is the other waller, and never the wall that was substituted.
  claim every wall in built {
    if wall.future.waller == result.waller {
      result.real.is_for(figures_at(wall, full_time), result.theirs)
    } else {
      wall.future.waller == result.rival and result.theirs == figures_at(wall, full_time)
    }
  }

  // Nobody is told that they'd have won, or drawn, with more stone-years lost.
  claim if result.mine.stone_years > result.theirs.stone_years { result.outcome == :lost }

  waller = mine.future.waller
  (own, rival) = if built[0].future.waller == waller {
    (built[0], built[1])
  } else {
    (built[1], built[0])
  }

  Verdict {
    waller,
    rival: rival.future.waller,
    mine: figures_at(mine, full_time),
    theirs: figures_at(rival, full_time),
    outcome: outcome_for(mine, rival),
    real: outcome_for(own, rival),
  }
}

pub fn Verdict.overturns(self) -> Bool { @outcome != @real }

pub fn Verdict.winner(self) -> Waller? {
  match @outcome {
    :won => @waller
    :drawn => none
    :lost => @rival
  }
}

pub fn Verdict.announcement(self) -> Text {
  (still, upshot) = if @overturns() {
    ("", "That overturns the real result!")
  } else {
    ("still ", "The real result stands.")
  }

  met = match @outcome {
    :won => "beaten"
    :drawn => "drawn with"
    :lost => "lost to"
  }

  "With your wall, {@waller.first_name} would {still}have {met} {@rival.first_name}, {deciding_figures(@mine, @theirs)}. {upshot}"
}
