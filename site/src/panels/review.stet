// The inquiry's panel, which steps back through its exhibits.
import icons { Icon }
import ../game/blame { culprit }
import ../picture/masonry { Portrait }
import ../studio { Inquiry, Pick }

pub view Review(inquiry: Inquiry) {
  live feed = studio.coverage.on(inquiry.side).feed
  live accused = culprit(@feed.future.century.tumbles[inquiry.tumble])
  live shown = studio.evidence[inquiry.step]
  live is_last = inquiry.step + 1 == studio.evidence.size

  <ol class="exhibits">
    for step, exhibit in studio.evidence key step {
      <li>
        <button
          class="plain"
          aria-label={exhibit.heading}
          aria-pressed={step == inquiry.step}
          on.click={studio.inquire(Inquiry { ..inquiry, step })}
        >
          <small>{exhibit.when}</small>
          {exhibit.heading}
        </button>
      </li>
    }
  </ol>
  <p class="finding" role="status">{@shown.finding}</p>
  <button
    class="primary onward"
    on.click={
      if @is_last {
        studio.show_card(Pick { side: inquiry.side, stone: @accused })
      } else {
        studio.inquire(Inquiry { ..inquiry, step: inquiry.step + 1 })
      }
    }
  >
    if @is_last {
      "Deal with {@feed.name_of(@accused)}"
    } else {
      <Icon name={icons.rewind}/>
      "Wind it back"
    }
  </button>
  match @shown.line_up {
    :fallers(stones) => <ul class="line-up" aria-label="The chain of falls">
      for stone in stones { <Mugshot stone={stone}/> }
    </ul>
    :suspects(suspects) => <ul class="line-up suspects" aria-label="Shares of the blame">
      for suspect in suspects {
        <Mugshot stone={suspect.stone} percent={suspect.percent}/>
      }
    </ul>
  }
}

view Mugshot(stone: Int, percent: Int? = none) {
  live player = studio.game.heap.stones[stone]

  <li>
    if percent is some(share) { <b>"{share}%"</b> }
    <Portrait outline={@player.shape} stone={@player}/>
    <span>{@player.name}</span>
  </li>
}
