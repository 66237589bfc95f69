// The score at the top of the page, and the match statistics beneath the screens.
import ../analysis/figures { Figures }
import ../replay/ticks
import ../studio

pub view ScoreBug() {
  live is_building = ticks.is_afternoon(studio.tick)

  <div class="bug" role="group" aria-label="Score">
    for side, counted in studio.counts key side {
      <span class="team side-{side.number}">
        <span class="name">{studio.coverage.on(side).name}</span>
        <b class="score">
          if @is_building { "{counted.standing}" } else { "{counted.percent_standing()}%" }
        </b>
      </span>
    }
    <span class="time">
      <b id="clock">{ticks.label(studio.tick)}</b>
      <small>
        if @is_building { "stones laid" } else { "still standing" }
      </small>
    </span>
  </div>
}

table Statistic | label: Str         | unit: Str {
  standing      | "Stones standing"  | ""
  rejected      | "Stones rejected"  | ""
  wedges        | "Wedges in place"  | ""
  weight        | "Weight standing"  | " kg"
  belly         | "Belly"            | " mm"
  lost          | "Stones lost"      | ""
  stone_years   | "Stone-years lost" | ""
}

fn Statistic.read_from(self, counted: Figures) -> Int {
  match self {
    :standing => counted.standing
    :rejected => counted.rejected
    :wedges => counted.wedges
    :weight => counted.standing_kg
    :belly => counted.belly_mm
    :lost => counted.lost
    :stone_years => counted.stone_years
  }
}

pub view MatchStatistics() {
  <section class="panel" id="statistics">
    <h2>"Match statistics"</h2>
    <dl>
      for statistic in Statistic.all {
        total = studio.counts.values().sum(counted => statistic.read_from(counted))
        <div>
          <dt>{statistic.label}</dt>
          for side, counted in studio.counts key side {
            amount = statistic.read_from(counted)
            <dd class="side-{side.number}">
              <span class="sr-only">"{studio.coverage.on(side).name}: "</span>
              <b>"{amount.with_commas()}{statistic.unit}"</b>
              <i style.width="{amount * 100 / max(1, total)}%"></i>
            </dd>
          }
        </div>
      }
    </dl>
  </section>
}
