// The match between the two wallers, and how it would have gone had one's wall been the viewer's.
import ../game/fixture { Fixture, Waller }
import ../replay/footage { Footage }
import ../replay/ticks { full_time }
import ./figures { Figures, figures_at }
import ./winning { Outcome, outcome_for }
import ./wording { deciding_figures }

// The two wallers' own walls.
pub data RealMatch { home: Footage, away: Footage }

pub fn RealMatch.new(game: Fixture) -> RealMatch {
  RealMatch { home: Footage(game.heap, game.home), away: Footage(game.heap, game.away) }
}

pub fn RealMatch.wall_of(self, waller: Waller) -> Footage {
  if waller == @home.future.waller { @home } else { @away }
}

// Both outcomes are the waller's: `outcome` with the viewer's wall, and `real` as it was built.
pub data Verdict {
  waller: Waller,
  rival: Waller,
  yours: Figures,
  theirs: Figures,
  outcome: Outcome,
  real: Outcome,
}

pub fn judge(real: RealMatch, yours: Footage) -> Verdict {
  require real.home.future.waller != real.away.future.waller
  claim result.waller == yours.future.waller and result.yours == figures_at(yours, full_time)
  claim result.outcome.is_for(result.yours, result.theirs)

  // The rival is the other waller, and never the wall that was substituted.
  claim every wall in [real.home, real.away] {
    if wall.future.waller == result.waller {
      result.real.is_for(figures_at(wall, full_time), result.theirs)
    } else {
      wall.future.waller == result.rival and result.theirs == figures_at(wall, full_time)
    }
  }

  // Nobody is told that they'd have won, or drawn, with more stone-years lost.
  claim if result.yours.stone_years > result.theirs.stone_years { result.outcome == :lost }

  waller = yours.future.waller
  (own, rival) = if real.home.future.waller == waller {
    (real.home, real.away)
  } else {
    (real.away, real.home)
  }

  Verdict {
    waller,
    rival: rival.future.waller,
    yours: figures_at(yours, full_time),
    theirs: figures_at(rival, full_time),
    outcome: outcome_for(yours, rival),
    real: outcome_for(own, rival),
  }
}

pub fn Verdict.overturns(self) -> Bool { @outcome != @real }

pub fn Verdict.winner(self) -> Waller? {
  match @outcome {
    :won => @waller
    :drawn => none
    :lost => @rival
  }
}

pub fn Verdict.announcement(self) -> Text {
  (still, upshot) = if @overturns() {
    ("", "That overturns the real result!")
  } else {
    ("still ", "The real result stands.")
  }

  met = match @outcome {
    :won => "beaten"
    :drawn => "drawn with"
    :lost => "lost to"
  }

  "With your wall, {@waller.first_name} would {still}have {met} {@rival.first_name}, {deciding_figures(@yours, @theirs)}. {upshot}"
}
