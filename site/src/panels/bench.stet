// The substitutions that can be made for one stone.
import icons { Icon }
import ../afternoon/moves { Turn }
import ../game/substitution { Change, Substitution, changes_for, refusal }
import ../picture/masonry { Portrait }
import ../studio { Pick }
import ./scrolling { bring_pictures_into_sight, scrolled }

pub view Bench(pick: Pick) {
  live future = studio.coverage.on(pick.side).feed.future

  <div class="bench">
    <h2>"Your one substitution"</h2>
    if studio.rematch is some(made) {
      <p>"You've used it: {made.summary}. " <TakeItBack/></p>
    } else if @future.turn_of(pick.stone) is some(turn) {
      <div class="options">
        for i, change in changes_for(studio.game.heap, pick.stone) key i {
          <Option
            offer={Substitution { waller: @future.waller, stone: pick.stone, change }}
            turn={turn}
          />
        }
      </div>
    } else {
      <p>"{@future.waller.first_name} never lays this stone. Pick one that's in the wall."</p>
    }
  </div>
}

pub view TakeItBack() {
  <button class="small take-back" on.click={studio.take_back()}>
    <Icon name={icons.undo_2}/>"Take it back"
  </button>
}

view Option(offer: Substitution, turn: Turn) {
  live stones = studio.game.heap.stones
  live refused = refusal(studio.game, offer)
  live as_laid = turn.move.outline(@stones)

  <button
    class="plain option"
    disabled={@refused is not none}
    on.click={substitute_in_sight(offer)}
  >
    <span class="sketch" class.wedged={offer.change == :wedge}>
      match offer.change {
        :flip => <Portrait outline={@as_laid.flipped()} stone={@stones[offer.stone]}/>
        :wedge => <Portrait outline={@as_laid} stone={@stones[offer.stone]}/>
        :swap(stone) => <Portrait outline={@stones[stone].shape} stone={@stones[stone]}/>
      }
    </span>
    <b>{label(offer.change)}</b>
    if @refused is some(why) { <small>{why.reason}</small> }
  </button>
}

// The pictures can't be measured until the card has given one of them its place back. The browser
// may scroll a little by itself as that happens, so this starts from where the page was before.
action substitute_in_sight(offer: Substitution) {
  restart if running

  from = scrolled()
  studio.make_substitution(offer)
  await next_draw()
  bring_pictures_into_sight(from)
}

fn label(change: Change) -> Text {
  match change {
    :flip => "Flip it"
    :wedge => "Wedge it"
    :swap(stone) => "Swap for {studio.game.heap.stones[stone].name}"
  }
}
