// The keyboard's shortcuts, and the help that lists them.
import widgets/dialog
import widgets/shortcuts { Command }
import ../studio
import ./transport { step_frames }

const leap_frames = 200

pub type Action = play | back | forward | leap_back | leap_forward | pen | close

pub const commands: List<Command<Action>> = [
  Command { id: :play, label: "Play or pause", keys: "k" },
  Command { id: :back, label: "Step back", keys: "left" },
  Command { id: :forward, label: "Step forward", keys: "right" },
  Command { id: :leap_back, label: "Leap back", keys: "j" },
  Command { id: :leap_forward, label: "Leap forward", keys: "l" },
  Command { id: :pen, label: "Pen on or off", keys: "p" },
  Command { id: :close, label: "Put the card away", keys: "escape" },
]

pub fn perform(chosen: Action) {
  match chosen {
    :play => studio.play_or_pause()
    :back => studio.scrub_to(studio.frame - step_frames)
    :forward => studio.scrub_to(studio.frame + step_frames)
    :leap_back => studio.scrub_to(studio.frame - leap_frames)
    :leap_forward => studio.scrub_to(studio.frame + leap_frames)
    :pen => studio.toggle_pen()
    :close => studio.clear_desk()
  }
}

pub view Help(on.close) {
  <dialog.Dialog aria-label="How to watch" on.close={on.close()}>
    <h2>"How to watch"</h2>
    <ol>
      <li>"Drag along the timeline, through the afternoon and a hundred winters."</li>
      <li>"Pause, and the pen draws how the weight runs down to the ground."</li>
      <li>"Pick any stone, in the picture or on the team sheet, for its player card."</li>
      <li>"When a section tumbles, follow the blame."</li>
      <li>"Make your one substitution, and compare the two futures."</li>
    </ol>
    <h3>"How a match is won"</h3>
    <p>
      "A fallen stone costs one stone-year for the year in which it fell, and one for each later year. "
      "Wedges cost nothing. The wall that has lost fewer stone-years at full time wins. "
      "If they're level, it goes to the percentage standing, then to the smaller belly, and then it's a draw. "
      "Your substitution is judged in the same way, against the wall as it was built, and then against the other waller's. "
      "Be warned: not every match can be overturned by mending the loser's wall."
    </p>
    <shortcuts.Sheet commands={commands}/>
    <footer><button class="primary" on.click={on.close()}>"Back to the match"</button></footer>
  </dialog.Dialog>
}
