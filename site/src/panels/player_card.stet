// A stone's player card. Its figures follow the timeline.
import ../analysis/cards { card_at }
import ../analysis/difference { counterpart }
import ../coverage { Channel }
import ../picture/masonry { Portrait }
import ../studio { Pick }
import ../units { kilograms }
import ../wall/outline { column_mm }

pub view PlayerCard(pick: Pick) {
  live channel = studio.coverage.on(pick.side)
  live feed = @channel.feed
  live stone = @feed.heap.stones[pick.stone]
  live turn = @feed.future.turn_of(pick.stone)
  live card = card_at(@feed, pick.stone, studio.tick)

  <div class="player side-{pick.side.number}">
    <div class="sticker">
      <span class="shirt">"No. {@stone.number()}"</span>
      <span class="rating">
        if @card.rating is some(rating) {
          <b>{rating.to_fixed(1)}</b>
          " rating"
        } else {
          <b>"Not"</b>
          " rated"
        }
      </span>
      <div class="photo">
        <Portrait
          outline={@turn?.move.outline(@feed.heap.stones) else @stone.shape}
          stone={@stone}
        />
      </div>
      <span class="rock">{@stone.rock.label}</span>
    </div>
    <div>
      <h3>{@stone.name}</h3>
      <p class="standing">"{@channel.name} · {@card.status}"</p>
      <p class="story">
        "{@card.story} "
        if @turn is some(turn) {
          <button class="link" on.click={studio.show_turn(turn)}>"Watch it being laid"</button>
        }
      </p>
      <dl>
        <Reading label="Weight" amount={kilograms(@stone.shape.grams())} unit="kg"/>
        <Reading label="Length" amount={@stone.shape.width() * column_mm} unit="mm"/>
        <Reading label="Carrying" amount={@card.carrying_kg} unit="kg"/>
        <Reading label="Daylight beneath" amount={@card.daylight_mm} unit="mm"/>
        <Reading label="Crept outward" amount={@card.moved_mm} unit="mm"/>
        <Reading label="Creep caused" amount={@card.caused_mm} unit="mm"/>
      </dl>
    </div>
  </div>
  if studio.coverage.other_future(pick.side) is some(other)
      and counterpart(@feed, other.feed, pick.stone) is some(stone) {
    <OtherFuture channel={other} stone={stone} is_another={stone != pick.stone}/>
  }
}

// The stone that has the card's place in the other future.
view OtherFuture(channel: Channel, stone: Int, is_another: Bool) {
  live card = card_at(channel.feed, stone, studio.tick)
  live name = if is_another { "{channel.feed.name_of(stone)} · " } else { "" }

  <section class="other side-{channel.side.number}" aria-label="The same place in the other future">
    <p>
      <small>"In the other future"</small>
      <b>"{channel.name} · {@name}{@card.status}"</b>
    </p>
    <dl>
      <div><dt>"Rating"</dt><dd>{@card.rating?.to_fixed(1) else "Not rated"}</dd></div>
      <Reading label="Crept outward" amount={@card.moved_mm} unit="mm"/>
      <Reading label="Creep caused" amount={@card.caused_mm} unit="mm"/>
    </dl>
  </section>
}

view Reading(label: Str, amount: Int?, unit: Str) {
  <div>
    <dt>{label}</dt>
    <dd>
      if amount is some(known) { "{known.with_commas()} {unit}" } else { "–" }
    </dd>
  </div>
}
