// The substitutions that can be made for one stone.
import icons { Icon }
import page
import ../afternoon/moves { Turn }
import ../game/substitution { Change, Substitution, changes_for, refusal }
import ../picture/masonry { Portrait }
import ../studio { Pick }
import ./scrolling { Span, scroll_for }

pub view Bench(pick: Pick) {
  live future = studio.feeds[pick.side].future

  <div class="bench">
    <h2>"Your one substitution"</h2>
    if studio.rematch is some(made) {
      <p>"You've used it: {made.summary}. " <TakeItBack/></p>
    } else if @future.turn_of(pick.stone) is some(turn) {
      <div class="options">
        for i, change in changes_for(studio.game.heap, pick.stone) key i {
          <Option
            offer={Substitution { waller: @future.waller, stone: pick.stone, change }}
            turn={turn}
          />
        }
      </div>
    } else {
      <p>"{@future.waller.first_name} never lays this stone. Pick one that's in the wall."</p>
    }
  </div>
}

pub view TakeItBack() {
  <button class="small take-back" on.click={studio.take_back()}>
    <Icon name={icons.undo_2}/>"Take it back"
  </button>
}

view Option(offer: Substitution, turn: Turn) {
  live stones = studio.game.heap.stones
  live refused = refusal(studio.game, offer)
  live as_laid = turn.move.outline(@stones)

  <button
    class="plain option"
    disabled={@refused is not none}
    on.click={substitute_in_sight(offer)}
  >
    <span class="sketch" class.wedged={offer.change == :wedge}>
      match offer.change {
        :flip => <Portrait outline={@as_laid.flipped()} stone={@stones[offer.stone]}/>
        :wedge => <Portrait outline={@as_laid} stone={@stones[offer.stone]}/>
        :swap(stone) => <Portrait outline={@stones[stone].shape} stone={@stones[stone]}/>
      }
    </span>
    <b>{label(offer.change)}</b>
    if @refused is some(why) { <small>{why.reason}</small> }
  </button>
}

// The pictures can't be measured until the card has given one of them its place back. The browser
// may scroll a little by itself as that happens, so this starts from where the page was before.
action substitute_in_sight(offer: Substitution) {
  restart if running

  from = scrolled()
  studio.make_substitution(offer)
  await next_draw()
  (some(built), some(yours)) = (picture_span(0), picture_span(1)) else return
  scroll = scroll_for(built, yours, from.round().to_int_clamped(), Window.size().1)
  Window.scroll("html", 0, scroll)

  // A phone also pans within a page that's zoomed in or too wide for it, which no scroll undoes.
  if scroll <= built.top { Window.scroll_into_view("picture-0") }
  Window.scroll_into_view("picture-1")
}

fn scrolled() -> F64 { -(page.rect("html")?.y else panic("there's a page")) }

fn picture_span(side: Int) -> Span? {
  picture = try page.rect("#picture-{side}")
  top = scrolled() + picture.y
  Span { top: top.floor().to_int_clamped(), bottom: (top + picture.height).ceil().to_int_clamped() }
}

fn label(change: Change) -> Text {
  match change {
    :flip => "Flip it"
    :wedge => "Wedge it"
    :swap(stone) => "Swap for {studio.game.heap.stones[stone].name}"
  }
}
