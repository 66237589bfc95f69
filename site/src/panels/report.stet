// The report on what the viewer's substitution has changed, up to the moment on the clock.
import fields
import extra/data_table { Query }
import ../analysis/difference { Fate, Occupant, Row, total_gain }
import ../analysis/real_match { judge }
import ../analysis/wording { signed }
import ../coverage { original_side, your_side }
import ../replay/ticks
import ../studio { Pick }

// A row, as it's written in the report.
pub data Line { stone: Int, name: Text, fate: Text, original: Text, yours: Text, gain: Text }

pub Line is fields.Fields

fn line_of(row: Row) -> Line {
  stones = studio.game.heap.stones
  name = stones[row.yours.stone].name
  Line {
    stone: row.yours.stone,
    name: if row.yours.stone == row.original.stone {
      name
    } else {
      "{name}, on for {stones[row.original.stone].name}"
    },
    fate: row.fate.label,
    original: fall_of(row.original),
    yours: fall_of(row.yours),
    gain: signed(row.gain),
  }
}

fn fall_of(occupant: Occupant) -> Text {
  if occupant.fell is some(year) { "Fell in year {year}" } else { "Standing" }
}

pub view Report() {
  <section class="panel" id="report">
    if studio.rematch is some(made) {
      <h2>"{made.summary} · {ticks.label(studio.tick)}"</h2>
      if studio.tick == ticks.full_time {
        verdict = judge(studio.coverage.real, made.yours)
        <p class="verdict" class.overturned={verdict.overturns()}>{verdict.announcement()}</p>
      }
      <dl class="totals">
        for fate in Fate.all {
          <div>
            <dt>{fate.label}</dt><dd>"{studio.differences.count(row => row.fate == fate)}"</dd>
          </div>
        }
        <div class="total">
          <dt>"Stone-years gained"</dt><dd>{signed(total_gain(studio.differences))}</dd>
        </div>
      </dl>
      if studio.differences.is_empty() { <p>"No stone's fate has differed."</p> } else { <Places/> }
    } else {
      <h2>"The report"</h2>
      <p>
        "No substitution is in force. To make one, pick a stone in the picture or on the team sheet, "
        "and then flip it, wedge it or swap it from its card."
      </p>
    }
  </section>
}

view Places() {
  live lines = studio.differences.map(line_of)
  live columns = [
    data_table.column("name", "Stone", sortable: false, cell_class: "wrap"),
    data_table.column("fate", "Fate", sortable: false),
    data_table.column(
      "original",
      studio.coverage.on(original_side).name,
      sortable: false,
      cell_class: "wrap",
    ),
    data_table.column(
      "yours",
      studio.coverage.on(your_side).name,
      sortable: false,
      cell_class: "wrap",
    ),
    data_table.column("gain", "Gain", sortable: false, numeric: true),
  ]

  // One page has room for every stone.
  live table = data_table.table(@lines, line => "{line.stone}", @columns, Query {
    page_size: studio.game.heap.stones.size,
  })

  <data_table.Table
    table={@table}
    label="Stones whose fate has differed"
    cards={false}
    style.max-height="22rem"
  >
    view cell(line, field) {
      if field == "name" {
        <button
          class="link row-link"
          on.click={
            studio.show_card(Pick { side: your_side, stone: line.stone })
            Window.scroll_into_view("screens")
          }
        >
          {line.name}
        </button>
      } else {
        "{@table.cell_text(line, field)}"
      }
    }
  </data_table.Table>
}
