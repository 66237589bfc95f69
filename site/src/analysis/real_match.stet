// How the real match would have gone, had a waller's wall been the viewer's.
import ../game/fixture { Waller }
import ../replay/footage { Footage }
import ../replay/ticks { full_time }
import ./figures { Figures, deciding_figures, figures_at, winner }

pub type Outcome = won | drawn | lost

// Both outcomes are the waller's: `outcome` with the viewer's wall, and `real` as it was built.
pub data Verdict {
  waller: Waller,
  rival: Waller,
  mine: Figures,
  theirs: Figures,
  outcome: Outcome,
  real: Outcome,
}

// `built` has the two wallers' own walls.
pub fn judge(built: [Footage], mine: Footage) -> Verdict {
  waller = mine.future.waller
  (own, rival) = if built[0].future.waller == waller {
    (built[0], built[1])
  } else {
    (built[1], built[0])
  }

  Verdict {
    waller,
    rival: rival.future.waller,
    mine: figures_at(mine, full_time),
    theirs: figures_at(rival, full_time),
    outcome: outcome_for(mine, rival),
    real: outcome_for(own, rival),
  }
}

fn outcome_for(wall: Footage, rival: Footage) -> Outcome {
  side = winner([wall, rival]) else return :drawn
  if side == 0 { :won } else { :lost }
}

pub fn Verdict.overturns(self) -> Bool { @outcome != @real }

pub fn Verdict.winner(self) -> Waller? {
  match @outcome {
    :won => @waller
    :drawn => none
    :lost => @rival
  }
}

pub fn Verdict.announcement(self) -> Text {
  (still, upshot) = if @overturns() {
    ("", "That overturns the real result!")
  } else {
    ("still ", "The real result stands.")
  }

  met = match @outcome {
    :won => "beaten"
    :drawn => "drawn with"
    :lost => "lost to"
  }

  "With your wall, {@waller.first_name} would {still}have {met} {@rival.first_name}, {deciding_figures(@mine, @theirs)}. {upshot}"
}
