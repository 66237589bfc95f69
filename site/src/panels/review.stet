// The inquiry's panel, which steps back through its exhibits.
import icons { Icon }
import ../game/blame { culprit, percent_share }
import ../picture/masonry { Portrait }
import ../studio { Inquiry, Pick }

pub view Review(inquiry: Inquiry) {
  live feed = studio.feeds[inquiry.side]
  live tumble = @feed.future.century.tumbles[inquiry.tumble]
  live is_last = inquiry.step + 1 == studio.evidence.size

  <ol class="exhibits">
    for step, exhibit in studio.evidence key step {
      <li>
        <button
          class="plain"
          aria-label={exhibit.heading}
          aria-pressed={step == inquiry.step}
          on.click={studio.inquire(Inquiry { ..inquiry, step })}
        >
          <small>{exhibit.when}</small>
          {exhibit.heading}
        </button>
      </li>
    }
  </ol>
  <p class="finding" role="status">{studio.evidence[inquiry.step].finding}</p>
  <button
    class="primary onward"
    on.click={
      if @is_last {
        studio.show_card(Pick { side: inquiry.side, stone: culprit(@tumble) })
      } else {
        studio.inquire(Inquiry { ..inquiry, step: inquiry.step + 1 })
      }
    }
  >
    if @is_last {
      "Deal with {@feed.name_of(culprit(@tumble))}"
    } else {
      <Icon name={icons.rewind}/>
      "Wind it back"
    }
  </button>
  if inquiry.step < 2 {
    <ul class="line-up" aria-label="The chain of falls">
      for stone in blame.trail(@feed.future.century, @tumble).fallers { <Suspect stone={stone}/> }
    </ul>
  } else {
    <ul class="line-up suspects" aria-label="Shares of the blame">
      for share in @tumble.shares.first_items(5) key share.stone {
        <Suspect stone={share.stone} percent={percent_share(@tumble, share.stone)}/>
      }
    </ul>
  }
}

view Suspect(stone: Int, percent: Int? = none) {
  live player = studio.game.heap.stones[stone]

  <li>
    if percent is some(share) { <b>"{share}%"</b> }
    <Portrait outline={@player.shape} stone={@player}/>
    <span>{@player.name}</span>
  </li>
}
