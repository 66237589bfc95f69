// Every stone in both walls, with how it had done by full time.
import fields
import extra/data_table
import ../analysis/cards { position, rating_at }
import ../coverage { Channel, Side }
import ../replay/ticks { full_time }
import ../studio { Pick }

pub data Player {
  side: Side,
  stone: Int,
  name: Text,
  wall: Text,
  position: Text,
  caused: Int,
  rating: F64?,
}

pub Player is fields.Fields

fn players(channel: Channel) -> List<Player> {
  feed = channel.feed
  feed.heap.stones.map(stone => Player {
    side: channel.side,
    stone: stone.id,
    name: stone.name,
    wall: channel.name,
    position: feed.future.turn_of(stone.id).map(position) else "Unused",
    caused: feed.tally_at(stone.id, full_time).caused_mm(),
    rating: rating_at(feed, stone.id, full_time),
  })
}

pub view TeamSheet() {
  live rows = studio.coverage.channels().flat_map(players)
  live columns = [
    data_table.column("name", "Stone"),
    data_table.column("wall", "Wall"),
    data_table.column("position", "Position"),
    data_table.column("caused", "Creep caused (mm)", numeric: true),
    data_table.column("rating", "Rating", numeric: true),
  ]
  live table = data_table.table(
    @rows,
    player => "{player.side.number}-{player.stone}",
    @columns,
    default_sort: "-caused",
    is_paged: false,
  )

  <section class="panel" id="team-sheet">
    <h2>"Team sheet, at full time"</h2>
    <data_table.Search table={@table} label="Find a stone"/>
    <data_table.Table
      table={@table}
      label="Team sheet"
      style.max-height="22rem"
      style.margin-top="8px"
    >
      view cell(player, field) {
        match field {
          "name" => <button
            class="link"
            aria-label="{player.name}, {player.wall}"
            on.click={
              studio.show_card(Pick { side: player.side, stone: player.stone })
              Window.scroll_into_view("screens")
            }
          >
            {player.name}
          </button>
          "caused" => "{player.caused.with_commas()}"
          "rating" => "{player.rating?.to_fixed(1) else "Not rated"}"
          else => "{@table.cell_text(player, field)}"
        }
      }
    </data_table.Table>
  </section>
}
