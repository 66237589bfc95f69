// The analysis desk, which takes over whichever screen isn't being talked about.
import icons { Icon }
import ../studio
import ./bench { Bench }
import ./player_card { PlayerCard }
import ./review { Review }

pub view Desk() {
  <section class="panel desk" id="desk" aria-label="Analysis" tabindex="-1" autofocus>
    <button class="icon ghost close" aria-label="Close" on.click={studio.clear_desk()}>
      <Icon name={icons.x}/>
    </button>
    match studio.topic {
      some(:card(pick)) => {
        <h2>"Player card"</h2>
        <PlayerCard pick={pick}/>
        <Bench pick={pick}/>
      }
      some(:inquiry(inquiry)) => {
        <h2>"The inquiry"</h2>
        <Review inquiry={inquiry}/>
      }
      none => {}
    }
  </section>
}
