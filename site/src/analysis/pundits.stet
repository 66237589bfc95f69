// The people in the studio. Their opinions are their own, but their numbers come from the walls.
import ../afternoon/stones { Stone }
import ../replay/footage { Footage }
import ../units { millimetres }
import ../winters/century { Tally }

pub table Pundit | full_name: Str   | theory: Str {
  john           | "John Mortless"  | "It's the little ones that cause the trouble."
  alan           | "Alan Handstone" | "You win nothing with ironstone."
  gabby          | "Gabby Lintel"   | "Never mind the frost. It's always the sheep."
}

// What the walls have to say about a pet theory so far.
pub data Evidence { holds: Bool, summary: Text }

// There's no evidence until something has moved.
pub fn evidence(pundit: Pundit, feeds: [Footage], tick: Int) -> Evidence? {
  records = feeds.flat_map(
    feed => feed.future.turns.map(
      turn => (feed.heap.stones[turn.move.stone], feed.tally_at(turn.move.stone, tick))
    )
  )
  moved = records.sum(record => record.1.moved())
  if moved == 0 { return none }

  match pundit {
    :john => compare(records, "Stones under 250 mm long", stone => stone.shape.width() < 25)
    :alan => compare(records, "Ironstones", stone => stone.rock == :iron)
    :gabby => {
      percent = records.sum(record => record.1.by_sheep) * 100 / moved
      Evidence {
        holds: percent > 50,
        summary: "Sheep have set off {percent}% of all the creep, and frost {100 - percent}%.",
      }
    }
  }
}

fn compare(records: [(Stone, Tally)], accused: Str, is_accused: fn(Stone) -> Bool) -> Evidence {
  theirs = average_mm(records.filter(record => is_accused(record.0)))
  others = average_mm(records.filter(record => not is_accused(record.0)))
  Evidence {
    holds: theirs > others,
    summary: "{accused} have caused {theirs} mm of creep apiece, and the others {others} mm.",
  }
}

fn average_mm(records: [(Stone, Tally)]) -> Int {
  millimetres(records.sum(record => record.1.caused) / max(1, records.size))
}
