// The viewer's tries in this match, any of which can be played again.
import fields
import extra/data_table { Query }
import ../analysis/tries { Try }
import ../analysis/wording { signed }
import ../studio

// A try, as it's written in the list. `rank` is its position there.
pub data Line { rank: Int, waller: Text, change: Text, gain: Text, winner: Text }

pub Line is fields.Fields

fn line_of(rank: Int, attempt: Try) -> Line {
  Line {
    rank,
    waller: attempt.offer.waller.first_name,
    change: attempt.offer.summary(studio.game.heap),
    gain: signed(attempt.gain),
    winner: attempt.winner?.first_name else "A draw",
  }
}

pub view TryList() {
  <section class="panel" id="tries">
    <h2>"Your tries in this match"</h2>
    if studio.tried.is_empty() {
      <p>"None yet. Each substitution that you make is listed here."</p>
    } else {
      <Lines/>
      <small>
        "A gain is in stone-years at full time. The winner is who would then win the real match."
      </small>
    }
  </section>
}

view Lines() {
  live lines = List.filled_by(studio.tried.size, rank => line_of(rank, studio.tried[rank]))
  live columns = [
    data_table.column("waller", "Waller", sortable: false),
    data_table.column("change", "Change", sortable: false, cell_class: "wrap"),
    data_table.column("gain", "Gain", sortable: false, numeric: true),
    data_table.column("winner", "Winner", sortable: false),
    data_table.actions_column("Play it again", width: 76),
  ]
  live table = data_table.table(@lines, line => "{line.waller}: {line.change}", @columns, Query {
    page_size: @lines.size,
  })

  <data_table.Table table={@table} label="Your tries" cards={false} style.max-height="28rem">
    view cell(line, field) {
      offer = studio.tried.get(line.rank)?.offer else return
      if field == "actions" {
        <button
          class="small"
          aria-label="Play it: {line.change}, in {line.waller}'s wall"
          on.click={studio.play_try(offer)}
        >
          "Play it"
        </button>
      } else {
        "{@table.cell_text(line, field)}"
      }
      if field == "change" and studio.rematch?.offer == offer {
        " " <span class="badge primary">"In force"</span>
      }
    }
  </data_table.Table>
}
