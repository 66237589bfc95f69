// Dry Stone Action Replay: an afternoon of walling and a century of winters, covered like a cup
// final.
import ./game/rounds { Round }
import ./panels/scoreboard { MatchStatistics, ScoreBug }
import ./panels/transport { Transport }
import ./picture/masonry { RockPaints }
import ./picture/screen { Screen }
import ./studio

view Page() {
  <main class="dark">
    <RockPaints/>
    <header class="masthead">
      <h1>"Dry Stone " <em>"Action Replay"</em></h1>
      <ScoreBug/>
      <select aria-label="Match" value={studio.round} on.change={studio.choose_round(value)}>
        for round in Round.all { <option value={round.name}>{round.title}</option> }
      </select>
    </header>
    <div class="screens">
      for side in 0..2 { <div class="side-{side}"><Screen side={side}/></div> }
    </div>
    <input
      type="range"
      aria-label="Timeline"
      min="0"
      max={studio.film.last_frame()}
      value={studio.frame}
      on.input={studio.scrub_to(value)}
    />
    <Transport/>
    <MatchStatistics/>
  </main>
}
