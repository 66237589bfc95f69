// The analysis desk, which takes over whichever screen isn't being talked about.
import icons { Icon }
import ../studio { Pick }
import ./player_card { PlayerCard }

pub view Desk(pick: Pick) {
  <section class="panel desk" id="desk" aria-label="Analysis" tabindex="-1" autofocus>
    <button class="icon ghost close" aria-label="Close" on.click={studio.clear_desk()}>
      <Icon name={icons.x}/>
    </button>
    <h2>"Player card"</h2>
    <PlayerCard pick={pick}/>
  </section>
}
