// Dry Stone Action Replay: an afternoon of walling and a century of winters, covered like a cup
// final.
import icons { Icon }
import widgets/shortcuts
import widgets/tabs
import ./coverage { Side }
import ./game/rounds { Round }
import ./panels/desk { Desk }
import ./panels/keys { Help }
import ./panels/report { Report }
import ./panels/scoreboard { MatchStatistics, ScoreBug }
import ./panels/sofa { Commentary, PetTheories }
import ./panels/team_sheet { TeamSheet }
import ./panels/timeline { Timeline }
import ./panels/transport { Transport }
import ./panels/try_list { TryList }
import ./picture/masonry { RockPaints }
import ./picture/screen { Screen }
import ./studio

view Page() {
  var listener = shortcuts.Listener()

  <main
    class="dark"
    on.keydown={if @listener.press(event, keys.commands) is some(chosen) { keys.perform(chosen) }}
  >
    <RockPaints/>
    <Masthead/>
    <div class="pair" id="screens">
      for side in Side.all {
        if studio.picked is some(pick) and pick.side != side {
          <div class="analysis"><Desk/></div>
        } else {
          <div class="side-{side.number}"><Screen side={side}/></div>
        }
      }
      if studio.frame == 0 and not studio.is_playing and studio.topic is none { <Welcome/> }
    </div>
    <Timeline/>
    <Transport/>
    <Commentary/>
    <BackPages/>
  </main>
}

view Welcome() {
  <div class="welcome">
    <h2>{studio.round.title}</h2>
    <p>"Two wallers. One afternoon. A hundred winters. Find the stone that lost the match."</p>
    <button class="primary" on.click={studio.play_or_pause()}>
      <Icon name={icons.play}/>"Kick off"
    </button>
    <small>"or drag along the timeline"</small>
  </div>
}

view Masthead() {
  var shows_help = false

  <header class="masthead">
    <h1>"Dry Stone " <em>"Action Replay"</em></h1>
    <ScoreBug/>
    <div class="choices">
      <select aria-label="Match" value={studio.round} on.change={studio.choose_round(value)}>
        for round in Round.all { <option value={round.name}>{round.title}</option> }
      </select>
      <button class="icon" aria-label="Help" on.click={@shows_help = true}>
        <Icon name={icons.info}/>
      </button>
    </div>
  </header>
  if @shows_help { <Help on.close={@shows_help = false}/> }
}

table BackPage | title: Str {
  numbers      | "The numbers"
  team_sheet   | "Team sheet"
  your_doing   | "Your doing"
}

view BackPages() {
  var open = BackPage.numbers

  <tabs.Tabs
    id="back-pages"
    aria-label="More analysis"
    items={BackPage.all}
    selected={@open}
    on.select={@open = value}
  >
    view label(back_page) { {back_page.title} }
  </tabs.Tabs>
  <tabs.Panel id="back-pages">
    match @open {
      :numbers => <div class="pair"><MatchStatistics/><PetTheories/></div>
      :team_sheet => <TeamSheet/>
      :your_doing => <div class="pair your-doing"><Report/><TryList/></div>
    }
  </tabs.Panel>
}
